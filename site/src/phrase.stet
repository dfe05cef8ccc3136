// Reads a chain that someone has typed, such as "my mom's step-brother Al".
import ./card_name
import ./family { Family }
import ./punctuation { Piece, pieces_of }
import ./refusal { Refusal }
import ./typed_name
import ./vocabulary { is_possessive_word, longest_word }
import ./words { Word }

// A chain starts from a name that's on a card, from you if it begins with "my", and otherwise from
// wherever the last one had got to.
pub type Start = name(Text) | you | current

pub data Chain { start: Start, words: List<Word> = [] }

// A name that's on a card comes before any other reading.
pub fn read_in(family: Family, phrase: Str) -> Chain {
  claim if succeeds and result.start is :name(name) { not family.called(name).is_empty() }

  if card_name.at_start(family, phrase) is some((name, rest)) {
    return Chain { start: :name(name), words: words_in(phrase, rest) }
  }

  pieces = pieces_of(phrase)
  first = pieces.first() else return Chain { start: :current }
  if first.plain == "my" {
    return Chain { start: :you, words: words_in(phrase, pieces[1..]) }
  }

  if typed_name.can_begin_with(first) and longest_word(pieces) is none {
    fail Refusal.unknown_name(typed_name.read(phrase, pieces).0)
  }

  Chain { start: :current, words: words_in(phrase, pieces) }
}

// The words of a chain on an empty page, where there's only you to start from.
pub fn read(phrase: Str) -> List<Word> { read_in(Family(), phrase).words }

fn words_in(phrase: Str, pieces: [Piece]) -> List<Word> {
  var found = List<Word>()
  var at = 0
  while at < pieces.size {
    (word, length) = longest_word(pieces[at..]) else fail Refusal.unknown_word(pieces[at].text)
    at += length

    is_named = at < pieces.size
      and not is_possessive_word(pieces[at - 1])
      and typed_name.can_begin_with(pieces[at])
    (name, name_length) = if is_named {
      typed_name.read(phrase, pieces[at..])
    } else {
      (Text(""), 0)
    }

    typed_name.check(name)
    found.push(Word { ..word, name })
    at += name_length
  }

  found
}
