// Reads a chain that someone has typed, such as "my mom's step-brother".
import unicode
import ./words { Kin, Sex, Word }

pub data UnknownWord { text: Text }

// "Great aunt or uncle" is the longest word, in pieces between spaces.
const most_pieces = 4

// A chain that begins with "my" starts from the user, wherever the last one had got to.
pub fn starts_from_me(phrase: Str) -> Bool { plain(phrase).words().list().first() == "my" }

pub fn read(phrase: Str) -> List<Word> {
  text = plain(phrase)
  pieces = text.words().list()
  var chain = List<Word>()
  var at = if starts_from_me(phrase) { 1 } else { 0 }
  while at < pieces.size {
    (word, length) = longest_word(pieces[at..]) else fail UnknownWord { text: pieces[at] }
    chain.push(word)
    at += length
  }

  chain
}

fn plain(phrase: Str) -> Text {
  unicode.lower(unicode.trim(phrase))
    .replace("’", "'")
    .replace("?", " ")
    .replace(".", " ")
    .replace(",", " ")
}

// The word that the pieces start with and how many it takes, so that "son in law" isn't a "son".
fn longest_word(pieces: [Str]) -> (Word, Int)? {
  for length in reverse 1..=min(most_pieces, pieces.size) {
    joined = squeezed(pieces[..length].join(""))
    bare = joined.strip_suffix("'s") else joined.strip_suffix("s") else joined
    if look_up(formal(bare)) is some(word) { return (word, length) }
  }

  none
}

fn look_up(text: Str) -> Word? {
  for kin in Kin.all {
    // Unstated comes first, since "cousin" is spelled the same for everyone.
    for sex in [Sex.unstated, :female, :male] {
      word = Word { kin, sex }
      if squeezed(word.text()) == text { return word }
    }
  }

  none
}

fn squeezed(text: Str) -> Text { text.replace("-", "").replace(" ", "") }

fn formal(text: Str) -> Text {
  if text.strip_prefix("step") is some(rest) { return "step{formal(rest)}" }
  if text.strip_prefix("great") is some(rest) { return "great{formal(rest)}" }
  match text {
    "mom" | "mum" | "mam" | "mama" => "mother"
    "dad" => "father"
    "grandma" | "granny" | "gran" | "nana" | "nan" => "grandmother"
    "grandpa" | "granddad" | "grandad" => "grandfather"
    "auntie" | "aunty" => "aunt"
    "grandaunt" => "greataunt"
    "granduncle" => "greatuncle"
    "firstcousin" => "cousin"
    "kid" => "child"
    "kidsister" => "sister"
    "kidbrother" => "brother"
    "kidsibling" => "sibling"
    else => text
  }
}
