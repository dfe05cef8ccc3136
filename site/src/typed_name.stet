// A name that's typed in a chain and needn't be on any card, such as the one in "my aunt Rosa".
import unicode
import ./punctuation { Piece, Spelling, before_possessive, first_separator, plain_form }
import ./refusal { Refusal, max_name_length }
import ./vocabulary

// Unicode counts Georgian letters as lower case, though no name there has a capital.
pub fn can_begin_with(piece: Piece) -> Bool {
  for first in piece.text.chars {
    return unicode.is_letter(first)
      and (not unicode.is_lower(first) or unicode.script(first) == :georgian)
  }

  false
}

// The text up to the next possessive or the end, and how many pieces that takes.
pub fn read(phrase: Str, pieces: [Piece]) -> (Text, Int) {
  from = pieces[0].from
  for at, piece in pieces {
    if before_possessive(phrase[from..piece.to]) is some(name) {
      return (unicode.trim(name), at + 1)
    }
  }

  last = pieces[pieces.size - 1]
  name = phrase[from..last.to]
  keeps_stop = phrase[last.to..].starts_with(".") and Spelling.typed(last).has_final_stop()
  (if keeps_stop { "{name}." } else { name }, pieces.size)
}

// A name runs on to the next possessive, so it takes in any link that was joined in another way.
pub fn check(name: Str) {
  if first_separator(name) is some(separator) { fail Refusal.separator_in_name(separator) }
  for text in separate_words(name) {
    if text == unicode.lower(text) and vocabulary.word_for(plain_form(text)) is not none {
      fail Refusal.relative_in_name(text)
    }

    for part in text.split('-') {
      if unicode.lower(part) == "removed" { fail Refusal.removed_in_name(part) }
    }
  }

  if unicode.grapheme_count(name) > max_name_length { fail Refusal.long_name }
}

// A hyphen or an apostrophe inside a word doesn't divide it, so "Ji-son" has no "son" in it.
fn separate_words(name: Str) -> List<Str> {
  unicode
    .split_where(name, char => not (unicode.is_word_char(char) or char is '-' | '\'' | '’'))
    .map(text => unicode.trim_where(text, char => not unicode.is_word_char(char)))
}
