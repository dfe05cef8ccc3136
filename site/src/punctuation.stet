// What punctuation means in a typed chain. There are three kinds of mark, and a comma is all three.
// - A pause comes between the pieces of a chain, and is skipped there, as in "my... aunt, Rosa".
// - A closing mark is dropped from the end of a chain. Each pause is one. So are a few marks that
//   divide nothing elsewhere, such as "!".
// - A separator begins a second description, as in "Rosa; Tom's mother", so a typed name that has
//   one is refused.
import unicode
import ./names

pub fn is_pause(char: Char) -> Bool { char.is_space() or char is '?' | '.' | ',' | '\u{feff}' }

pub fn is_closing(char: Char) -> Bool {
  is_pause(char) or char is ';' | ':' | '!' | '…' | '。' | '！' | '？'
}

pub type Separator = comma | semicolon | colon | dash

pub fn first_separator(name: Str) -> Separator? {
  for (at, char) in unicode.char_indices(name) {
    rest = name[at + "{char}".size..]
    match char {
      ',' | '，' | '、' | '،' if not begins_with_suffix(rest) => return :comma
      ';' | '；' | '؛' => return :semicolon
      ':' | '：' => return :colon
      _ if char.is_space() and begins_with_lone_dash(rest) => return :dash
      else => {}
    }
  }

  none
}

fn begins_with_suffix(text: Str) -> Bool {
  (word, _) = unicode.split_prefix_where(unicode.trim(text), unicode.is_word_char)
  is_suffix(plain_form(word))
}

fn is_suffix(plain: Str) -> Bool { plain is "jr" | "sr" }

fn begins_with_lone_dash(text: Str) -> Bool {
  (dashes, rest) =
    unicode.split_prefix_where(text, char => unicode.category(char) == :dash_punctuation)
  (spaces, _) = unicode.split_prefix_where(rest, char => char.is_space())
  not dashes.is_empty() and not spaces.is_empty()
}

// What's between two pauses, and where that is in the phrase. `plain` is for looking it up.
pub data Piece { text: Text, plain: Text, from: Int, to: Int }

// The closing marks at the end of the phrase are in none of its pieces.
pub fn pieces_of(phrase: Str) -> List<Piece> {
  (body, _) = unicode.split_suffix_where(phrase, is_closing)
  var pieces = List<Piece>()
  var from = 0
  for (to, char) in unicode.char_indices("{body} ") {
    if not is_pause(char) { continue }
    text = phrase[from..to]
    if not text.is_empty() {
      pieces.push(Piece { text, plain: plain_form(text), from, to })
    }

    from = to + "{char}".size
  }

  pieces
}

pub fn plain_form(text: Str) -> Text { unicode.lower(text).replace("’", "'") }

// If the text ends with a possessive, as "Rosa's" and "James'" do, this is the rest of it.
pub fn before_possessive(text: Str) -> Str? {
  for ending in ["'s", "'S", "’s", "’S"] {
    if text.strip_suffix(ending) is some(rest) { return rest }
  }

  rest = try (text.strip_suffix("'") else text.strip_suffix("’"))
  if rest.ends_with("s") or rest.ends_with("S") { rest } else { none }
}

pub fn Piece.is_initial(self) -> Bool {
  (capitals, _) = unicode.split_prefix_where(@text, unicode.is_upper)
  not capitals.is_empty() and (before_possessive(@plain) else @plain).char_count() == 1
}

// What there is to go by, in deciding how a name ends.
pub type Spelling = on_card(card: Text) | typed(last: Piece)

// A stop after a name belongs to the sentence, unless the name is spelled with one.
pub fn Spelling.has_final_stop(self) -> Bool {
  match self {
    :on_card(card) => names.each_of(card).any(name => name.ends_with("."))
    :typed(last) => is_suffix(last.plain) or last.is_initial()
  }
}
