// Reads a chain that someone has typed, such as "my mom's step-brother Al".
import unicode
import ./family { Family }
import ./names
import ./words { Kin, Sex, Word }

pub type Refusal =
  | unknown_word(text: Text)
  | unknown_name(name: Text)
  | long_name
  | mark_in_name(mark: Mark)
  | relative_in_name(text: Text)
  | removed_in_name(text: Text)

// The marks that end one description and begin another.
pub type Mark = comma | semicolon | colon | dash

pub const max_name_length = 40

// "Great aunt or uncle" is the longest word, in pieces between spaces.
const most_pieces = 4

// What's between two pauses, and where that is in the phrase. `plain` is for looking it up.
data Piece { from: Int, to: Int, plain: Text }

// Whether it ends a name, as "Rosa's" and "James'" do.
fn Piece.is_possessive(self) -> Bool { @plain.ends_with("'s") or @plain.ends_with("s'") }

// A chain that begins with "my" starts from the user, wherever the last one had got to.
pub fn starts_from_me(phrase: Str) -> Bool { pieces_of(phrase).first()?.plain == "my" }

pub fn read(phrase: Str) -> List<Word> {
  words_in(phrase, pieces_of(phrase)[if starts_from_me(phrase) { 1 } else { 0 }..])
}

// The name that the phrase begins with, if any, and then its words. A name that's on a card comes
// before any other reading, and one that was given under Edit may have any punctuation in it.
pub fn read_in(family: Family, phrase: Str) -> (Text?, List<Word>) {
  claim if succeeds and result.0 is some(name) { not family.called(name).is_empty() }

  if read_from_card(family, phrase) is some((name, chain)) { return (name, chain) }

  // Only then are the pauses in front left out.
  (pauses, rest) = unicode.split_prefix_where(phrase, is_pause)
  if not pauses.is_empty() and read_from_card(family, rest) is some((name, chain)) {
    return (name, chain)
  }

  pieces = pieces_of(phrase)
  if pieces.first() is some(first)
      and begins_a_name(phrase[first.from..])
      and not starts_from_me(phrase)
      and longest_word(phrase, pieces) is none {
    fail Refusal.unknown_name(read_name(phrase, pieces).0)
  }

  (none, read(phrase))
}

// The longest start of the phrase that's a card's name, with only closing marks or a possessive
// next, and the words after that.
fn read_from_card(family: Family, phrase: Str) -> (Text, List<Word>)? {
  (body, marks) = unicode.split_suffix_where(phrase, is_closing)
  for kept in reverse 0..=unicode.grapheme_count(marks) {
    name = Text(unicode.trim("{body}{unicode.first_graphemes(marks, kept)}"))
    if is_whole_name(family, name) { return (name, []) }
  }

  pieces = pieces_of(phrase)
  for at, piece in reverse pieces {
    if not piece.is_possessive() { continue }
    name = without_possessive(phrase[..piece.to])
    if not family.called(name).is_empty() { return (name, words_in(phrase, pieces[at + 1..])) }
  }

  none
}

// A stop at the end belongs to the sentence, unless the card has one too.
fn is_whole_name(family: Family, text: Str) -> Bool {
  family.called(text).any(id => {
    not text.ends_with(".") or names.each_of(family.people[id].name).any(own => own.ends_with("."))
  })
}

fn words_in(phrase: Str, pieces: [Piece]) -> List<Word> {
  var chain = List<Word>()
  var at = 0
  while at < pieces.size {
    (word, length) = longest_word(phrase, pieces[at..])
      else fail Refusal.unknown_word(phrase[pieces[at].from..pieces[at].to])
    at += length

    // No word ends in "s" unless it's a possessive, with or without its apostrophe.
    may_be_named = at < pieces.size and not pieces[at - 1].plain.ends_with("s")
    (name, name_length) = if may_be_named and begins_a_name(phrase[pieces[at].from..]) {
      read_name(phrase, pieces[at..])
    } else {
      (Text(""), 0)
    }

    check_name(name)
    chain.push(Word { ..word, name })
    at += name_length
  }

  chain
}

// A name runs on to the next possessive, so it takes in any link that was joined in another way.
fn check_name(name: Str) {
  if first_mark(name) is some(mark) { fail Refusal.mark_in_name(mark) }
  for text in separate_words(name) {
    if text == unicode.lower(text) and word_for(plain_form(text)) is not none {
      fail Refusal.relative_in_name(text)
    }

    for part in text.split('-') {
      if unicode.lower(part) == "removed" { fail Refusal.removed_in_name(part) }
    }
  }

  if unicode.grapheme_count(name) > max_name_length { fail Refusal.long_name }
}

fn first_mark(name: Str) -> Mark? {
  for (at, char) in unicode.char_indices(name) {
    rest = name[at + "{char}".size..]
    match char {
      ',' | '，' | '、' | '،' if not begins_with_suffix(rest) => return :comma
      ';' | '；' | '؛' => return :semicolon
      ':' | '：' => return :colon
      _ if char.is_space() and begins_with_lone_dash(rest) => return :dash
      else => {}
    }
  }

  none
}

fn begins_with_suffix(text: Str) -> Bool {
  (word, _) = unicode.split_prefix_where(unicode.trim(text), unicode.is_word_char)
  is_suffix(plain_form(word))
}

fn is_suffix(plain: Str) -> Bool { plain is "jr" | "sr" }

fn begins_with_lone_dash(text: Str) -> Bool {
  (dashes, rest) =
    unicode.split_prefix_where(text, char => unicode.category(char) == :dash_punctuation)
  (spaces, _) = unicode.split_prefix_where(rest, char => char.is_space())
  not dashes.is_empty() and not spaces.is_empty()
}

// A hyphen or an apostrophe inside a word doesn't divide it, so "Ji-son" has no "son" in it.
fn separate_words(name: Str) -> List<Str> {
  unicode
    .split_where(name, char => not (unicode.is_word_char(char) or char is '-' | '\'' | '’'))
    .map(text => unicode.trim_where(text, char => not unicode.is_word_char(char)))
}

fn plain_form(text: Str) -> Text { unicode.lower(text).replace("’", "'") }

fn is_closing(char: Char) -> Bool {
  is_pause(char) or char is ';' | ':' | '!' | '…' | '。' | '！' | '？'
}

fn is_pause(char: Char) -> Bool { char.is_space() or char is '?' | '.' | ',' | '\u{feff}' }

// The marks that end the phrase are in none of its pieces.
fn pieces_of(phrase: Str) -> List<Piece> {
  (body, _) = unicode.split_suffix_where(phrase, is_closing)
  var pieces = List<Piece>()
  var from = 0
  for (to, char) in unicode.char_indices("{body} ") {
    if not is_pause(char) { continue }
    plain = plain_form(phrase[from..to])
    if not plain.is_empty() { pieces.push(Piece { from, to, plain }) }
    from = to + "{char}".size
  }

  pieces
}

// Unicode counts Georgian letters as lower case, though no name there has a capital.
fn begins_a_name(text: Str) -> Bool {
  for first in text.chars {
    return unicode.is_letter(first)
      and (not unicode.is_lower(first) or unicode.script(first) == :georgian)
  }

  false
}

// The text up to the next possessive or the end, and how many pieces that takes.
fn read_name(phrase: Str, pieces: [Piece]) -> (Text, Int) {
  last = pieces.find_where(piece => piece.is_possessive()) else (pieces.size - 1)
  (as_typed(phrase, pieces[..last + 1]), last + 1)
}

// A stop at the end belongs to the sentence, unless it follows an abbreviation.
fn as_typed(phrase: Str, pieces: [Piece]) -> Text {
  last = pieces[pieces.size - 1]
  text = phrase[pieces[0].from..last.to]
  if last.is_possessive() { return without_possessive(text) }
  is_abbreviation = is_suffix(last.plain) or is_initial(phrase, last)
  if is_abbreviation and phrase[last.to..].starts_with(".") { "{text}." } else { text }
}

fn without_possessive(text: Str) -> Text {
  for ending in ["'s", "'S", "’s", "’S", "'", "’"] {
    if text.strip_suffix(ending) is some(name) { return unicode.trim(name) }
  }

  text
}

fn is_initial(phrase: Str, piece: Piece) -> Bool {
  (capitals, _) = unicode.split_prefix_where(phrase[piece.from..], unicode.is_upper)
  not capitals.is_empty() and (piece.plain.strip_suffix("'s") else piece.plain).char_count() == 1
}

// The word that the pieces start with and how many it takes, so that "son in law" isn't a "son".
fn longest_word(phrase: Str, pieces: [Piece]) -> (Word, Int)? {
  for length in reverse 1..=min(most_pieces, pieces.size) {
    // "Aunt Y. Chen" isn't "aunty Chen".
    if pieces[..length].any(piece => is_initial(phrase, piece)) { continue }
    joined = pieces[..length].map(piece => piece.plain).join("")
    if word_for(joined) is some(word) { return (word, length) }
  }

  none
}

fn word_for(plain: Str) -> Word? {
  text = squeezed(plain)
  look_up(formal(text.strip_suffix("'s") else text.strip_suffix("s") else text))
}

fn look_up(text: Str) -> Word? {
  for kin in Kin.all {
    // Unstated comes first, since "cousin" is spelled the same for everyone.
    for sex in [Sex.unstated, :female, :male] {
      word = Word { kin, sex }
      if squeezed(word.text()) == text { return word }
    }
  }

  none
}

fn squeezed(text: Str) -> Text { text.replace("-", "").replace(" ", "") }

fn formal(text: Str) -> Text {
  if text.strip_prefix("step") is some(rest) { return "step{formal(rest)}" }
  if text.strip_prefix("great") is some(rest) { return "great{formal(rest)}" }
  match text {
    "mom" | "mum" | "mam" | "mama" => "mother"
    "dad" => "father"
    "grandma" | "granny" | "gran" | "nana" | "nan" => "grandmother"
    "grandpa" | "granddad" | "grandad" => "grandfather"
    "auntie" | "aunty" => "aunt"
    "grandaunt" => "greataunt"
    "granduncle" => "greatuncle"
    "firstcousin" => "cousin"
    "kid" => "child"
    "kidsister" => "sister"
    "kidbrother" => "brother"
    "kidsibling" => "sibling"
    else => text
  }
}
