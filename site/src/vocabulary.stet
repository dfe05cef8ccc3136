// The ways in which a word for a relative may be typed, such as "mom" and "step brother's".
import ./punctuation { Piece, before_possessive }
import ./words { Kin, Sex, Word }

// "Great aunt or uncle" is the longest word, in pieces between spaces.
const most_pieces = 4

// The word that the pieces start with and how many it takes, so that "son in law" isn't a "son".
pub fn longest_word(pieces: [Piece]) -> (Word, Int)? {
  for length in reverse 1..=min(most_pieces, pieces.size) {
    // "Aunt Y. Chen" isn't "aunty Chen".
    if pieces[..length].any(piece => piece.is_initial()) { continue }
    joined = pieces[..length].map(piece => piece.plain).join("")
    if word_for(joined) is some(word) { return (word, length) }
  }

  none
}

// No word ends in "s", so a word's possessive can do without its apostrophe, as in "moms sister".
pub fn word_for(plain: Str) -> Word? {
  text = squeezed(plain)
  look_up(formal(before_possessive(text) else text.strip_suffix("s") else text))
}

// Whether a word that ends with this piece is a possessive, with or without its apostrophe.
pub fn is_possessive_word(last: Piece) -> Bool { last.plain.ends_with("s") }

fn look_up(text: Str) -> Word? {
  for kin in Kin.all {
    // Unstated comes first, since "cousin" is spelled the same for everyone.
    for sex in [Sex.unstated, :female, :male] {
      word = Word { kin, sex }
      if squeezed(word.text()) == text { return word }
    }
  }

  none
}

fn squeezed(text: Str) -> Text { text.replace("-", "").replace(" ", "") }

fn formal(text: Str) -> Text {
  if text.strip_prefix("step") is some(rest) { return "step{formal(rest)}" }
  if text.strip_prefix("great") is some(rest) { return "great{formal(rest)}" }
  match text {
    "mom" | "mum" | "mam" | "mama" => "mother"
    "dad" => "father"
    "grandma" | "granny" | "gran" | "nana" | "nan" => "grandmother"
    "grandpa" | "granddad" | "grandad" => "grandfather"
    "auntie" | "aunty" => "aunt"
    "grandaunt" => "greataunt"
    "granduncle" => "greatuncle"
    "firstcousin" => "cousin"
    "kid" => "child"
    "kidsister" => "sister"
    "kidbrother" => "brother"
    "kidsibling" => "sibling"
    else => text
  }
}
