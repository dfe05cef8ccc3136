// Reads a chain that someone has typed, such as "my mom's step-brother Al".
import ./card_name
import ./family { Family }
import ./punctuation { Piece, pieces_of }
import ./refusal { Refusal }
import ./typed_name
import ./vocabulary { is_possessive_word, longest_word }
import ./words { Word }

// A chain that begins with "my" starts from the user, wherever the last one had got to.
pub fn starts_from_me(phrase: Str) -> Bool { pieces_of(phrase).first()?.plain == "my" }

pub fn read(phrase: Str) -> List<Word> {
  words_in(phrase, pieces_of(phrase)[if starts_from_me(phrase) { 1 } else { 0 }..])
}

// The name that the phrase begins with, if any, and then its words. A name that's on a card comes
// before any other reading.
pub fn read_in(family: Family, phrase: Str) -> (Text?, List<Word>) {
  claim if succeeds and result.0 is some(name) { not family.called(name).is_empty() }

  if card_name.at_start(family, phrase) is some((name, rest)) {
    return (name, words_in(phrase, rest))
  }

  pieces = pieces_of(phrase)
  if pieces.first() is some(first)
      and typed_name.can_begin_with(first)
      and not starts_from_me(phrase)
      and longest_word(pieces) is none {
    fail Refusal.unknown_name(typed_name.read(phrase, pieces).0)
  }

  (none, read(phrase))
}

fn words_in(phrase: Str, pieces: [Piece]) -> List<Word> {
  var found = List<Word>()
  var at = 0
  while at < pieces.size {
    (word, length) = longest_word(pieces[at..]) else fail Refusal.unknown_word(pieces[at].text)
    at += length

    is_named = at < pieces.size
      and not is_possessive_word(pieces[at - 1])
      and typed_name.can_begin_with(pieces[at])
    (name, name_length) = if is_named {
      typed_name.read(phrase, pieces[at..])
    } else {
      (Text(""), 0)
    }

    typed_name.check(name)
    found.push(Word { ..word, name })
    at += name_length
  }

  found
}
