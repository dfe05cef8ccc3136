// Finds the card's name that a chain begins with, as "Rosa's son" does. One that was given under
// Edit may have any punctuation in it, so it's cut from the phrase as that was typed.
import unicode
import ./family { Family }
import ./punctuation { Piece, Spelling, before_possessive, is_closing, is_pause, pieces_of }

// The name, and the pieces of the phrase that come after it.
pub fn at_start(family: Family, phrase: Str) -> (Text, List<Piece>)? {
  claim if result is some((name, _)) { not family.called(name).is_empty() }

  pieces = pieces_of(phrase)
  if longest(family, phrase, 0, pieces) is some(found) { return found }

  // Only then are the pauses in front left out.
  (pauses, _) = unicode.split_prefix_where(phrase, is_pause)
  if pauses.is_empty() { none } else { longest(family, phrase, pauses.size, pieces) }
}

// The longest name that begins at `from`, and has only closing marks or a possessive next.
fn longest(family: Family, phrase: Str, from: Int, pieces: [Piece]) -> (Text, List<Piece>)? {
  (body, marks) = unicode.split_suffix_where(phrase[from..], is_closing)
  for kept in reverse 0..=unicode.grapheme_count(marks) {
    name = Text(unicode.trim("{body}{unicode.first_graphemes(marks, kept)}"))
    if is_whole_name(family, name) { return (name, []) }
  }

  for at, piece in reverse pieces {
    name = unicode.trim(before_possessive(phrase[from..piece.to]) else continue)
    if not family.called(name).is_empty() { return (name, pieces[at + 1..]) }
  }

  none
}

fn is_whole_name(family: Family, text: Str) -> Bool {
  family.called(text)
    .any(id => not text.ends_with(".") or Spelling.on_card(family.people[id].name).has_final_stop())
}
