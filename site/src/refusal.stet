// Why a typed chain can't be followed, and what the page says about it.
import ./punctuation { Separator }

pub const max_name_length = 40

pub type Refusal =
  | unknown_word(text: Text)
  | unknown_name(name: Text)
  | long_name
  | separator_in_name(separator: Separator)
  | relative_in_name(text: Text)
  | removed_in_name(text: Text)

pub fn Refusal.explained(self) -> Text {
  match self {
    :unknown_word(text) => "I don’t know “{text}”. Try words like mother, cousin or stepson. "
      + "Names need a capital, as in “my aunt Rosa”."
    :unknown_name(name) => "Nobody is called {name} yet."
    :long_name => "A name can have {max_name_length} characters at most."
    :separator_in_name(separator) => "A {separator.name} can’t be part of a name. "
      + "Describe one person in one way, as in “my aunt Rosa”."
    :relative_in_name(text) =>
      "“{text}” can’t be part of a name. Use ’s between links, as in “my aunt Rosa’s son”."
    :removed_in_name(text) => "“{text}” can’t be part of a name."
  }
}
