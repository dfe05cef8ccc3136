import unicode
import ./family { Person }
import ./wording { capitalized }
import ./words { spoken }

expect spoken(read("My grandmother's brother’s stepdaughter"))
  == "grandmother’s brother’s stepdaughter"

expect spoken(read("  moms step dad's SON IN LAW? ")) == "mother’s stepfather’s son-in-law"
expect spoken(read("my kid sister's kid's brother")) == "sister’s child’s brother"
expect read("cousin") == [Word { kin: :cousin, sex: :unstated }]
expect read(each("", "  ", "my")).is_empty()
expect read("my mother's dentist's son") fails Refusal.unknown_word("dentist's")
expect read("my half") fails Refusal.unknown_word("half")

test "whatever the page writes, it can read" (chain: List<Word>) {
  expect spoken(read("my {spoken(chain)}")) == spoken(chain)
}

test "however it's punctuated, a phrase starts from me just if it begins with 'my'" (word: Word) {
  (lead, pause) = (each("", " ", "...", "? "), each(" ", ", ", ",", "... ", ".", "? "))
  for owner in ["", "my", "My"] {
    typed = "{lead}{owner}{pause}{word.text()}"
    expect spoken(read(typed)) == word.text()
    expect read_in(Family(), typed).start == if owner == "" { :current } else { :you }
  }
}

test "a word that describes a sibling is never read as a link of its own" {
  sibling = each("sister", "brother", "sibling")
  chain = read("{each("kid", "baby", "little", "big", "twin")} {sibling}") catch _ { return }
  expect spoken(chain) == sibling
}

fn with_names(phrase: Str) -> Text {
  read(phrase).map(word => "{word.text()}={word.name}").join("|")
}

expect with_names("my aunt Rosa's son Tom") == "aunt=Rosa|son=Tom"
expect with_names("MY AUNT ROSA’S SON IN LAW") == "aunt=ROSA|son-in-law="

expect with_names(each("My Mother's Sister", "My Moms Sister", "mother sister"))
  == "mother=|sister="

expect with_names("my aunt, Rosa{each(".", "?", "... ", "'s", " 's")}") == "aunt=Rosa"
expect read("my aunt rosa") fails Refusal.unknown_word("rosa")
expect read("my aunt's Rosa") fails Refusal.unknown_word("Rosa")
expect read("my parents' son") fails Refusal.unknown_word("parents'")
expect read("my aunt 2") fails Refusal.unknown_word("2")
expect read("my cousin once removed") fails Refusal.unknown_word("once")

test "a name is kept as it was typed, in the middle of a chain or at its end" {
  name = each(
    "Nan",
    "James",
    "Mary Ann O'Neil",
    "O’Shea",
    "D'souza",
    "Lil' Joe",
    "Niccolo’",
    "Des'ree",
    "Maria de la Cruz",
    "Jean-Luc",
    "Élise",
    "John Smith, Jr.",
    "J.R.",
    "S. Kumar",
    "Y",
    "李娜",
    "مريم",
    "ნინო",
  )
  expect with_names("my aunt {name}'s son {name}") == "aunt={name}|son={name}"
}

expect with_names("my gran D. Ma") == "grandmother=D. Ma"
expect read("my sister S -son") fails Refusal.relative_in_name("son")
expect read("my sister S - son") fails Refusal.separator_in_name(:dash)

test "a name can begin with any initial, whatever comes before and after it" {
  for word in ["gran", "aunt", "sister", "kid", "mam", "son"] {
    for letter in "ABCDEFGHIJKLMNOPQRSTUVWXYZ".chars {
      for rest in ["", ".", ". Ma", " Pa", " Aunt", " -Chen", " N Law"] {
        expect read("my {word} {letter}{rest}").map(link => link.name) == ["{letter}{rest}"]
      }

      expect read("my {word} {letter} - Chen") fails Refusal.separator_in_name(:dash)
    }
  }
}

test "the first word that can't be part of a name is quoted as it was typed" {
  text = each("son", "mom", "kid", "nan", "stepdad", "half-sister", "son-in-law", "sons")
  expect read("my aunt Rosas {text} and his wife") fails Refusal.relative_in_name(text)
}

expect read("my aunt Rosas cousin once removed") fails Refusal.relative_in_name("cousin")
expect read("my cousin Tom once-REMOVED and son") fails Refusal.removed_in_name("REMOVED")

expect read(
  "my sister Elizabeth and her second husband Robert Smith"
) fails Refusal.relative_in_name("husband")

test "a name has 40 characters at most" {
  letter = each("A", "É", "E\u{301}", "𠮷")
  expect read("aunt {letter.repeat(40)}'s son")[0].name == letter.repeat(40)
  expect read("aunt {letter.repeat(41)}") fails Refusal.long_name
}

test "whatever is typed after a word, a name is only ever a part of it" (text: Text) {
  phrase = "my aunt {each("", "A")}{text}"
  chain = read(phrase) catch _ { return }
  expect chain.all(word => phrase.contains(word.name))
}

fn with_card(card: Str, phrase: Str) -> Text {
  var family = Family()
  _ = family.add(Person { name: card })
  chain = read_in(family, phrase)
  "{if chain.start is :name(name) { name } else { "-" }}: {spoken(chain.words)}"
}

fn from_name(name: Str, chain: [Word]) -> Chain { Chain { start: :name(name), words: chain } }

expect with_card("Rosa", each("rosa", "rosa's?")) == "rosa: "
expect with_card("Rosa", "Nan's son") == "-: grandmother’s son"
expect with_card("Nan", "My Nan's son") == "-: grandmother’s son"
expect with_card("Mary Ann", "Mary's son") fails Refusal.unknown_name("Mary")
expect with_card("Mary", "Mary Ann's son") fails Refusal.unknown_name("Mary Ann")
expect with_card("Rosa", "zed's son") fails Refusal.unknown_word("zed's")
expect with_card("Rosa", "Rosas son") fails Refusal.unknown_name("Rosas son")
expect with_card("Rosa", "Rosa's son Toms wife") fails Refusal.relative_in_name("wife")
expect with_card("Rosas son", "Rosas son's wife") == "Rosas son: wife"
expect with_card("Tom once removed", "Tom once removed") == "Tom once removed: "
expect with_card("Rosa", "Rosa's my son") fails Refusal.unknown_word("my")

test "a chain can begin with any name that's on a card" {
  name =
    each("Nan", "My Linh", "O'Shea", "John Jr.", "Margaret / Peggy", "Bob's girl", "mom", "李娜")
  expect with_card(name, "{name}’s son") == "{name}: son"
}

table NamePart | text: Str {
  james        | "James"
  shouted      | "AGNES"
  initial      | "S"
  ann          | "Ann"
  irish        | "O'Shea"
  curly        | "D’souza"
  nickname     | "Lil' Joe"
  particles    | "Eva dos Reis"
  uncased      | "李娜"
}

type NameParts = List<NamePart> where it.size <= 3

// A link as someone means it, and which way of writing its possessive they choose.
data Meant { word: Word, parts: NameParts, spelling: u8 }

fn Meant.name(self) -> Text { @parts.map(part => part.text).join(" ") }

fn possessives(name: Str) -> List<Text> {
  var endings: List<Text> = ["'s", "’s", "'S", "’S"]
  if name.ends_with("s") or name.ends_with("S") { endings.extend(["'", "’"]) }
  endings.map(ending => "{name}{ending}")
}

fn Meant.typed(self) -> Text {
  if @parts.is_empty() { return "{@word.text()}'s" }
  spellings = possessives(@name())
  "{@word.text()} {spellings[Int(@spelling) % spellings.size]}"
}

test "however its possessives are written, a chain is read as it was meant" (chain: List<Meant>) {
  (pause, end) = (each(" ", "  ", "\u{a0}", ", "), each("", " ", "?", "."))
  expect with_names("my {chain.map(link => link.typed()).join(pause)}{end}")
    == chain.map(link => "{link.word.text()}={link.name()}").join("|")
}

test "any possessive of a card's name begins a chain" (first: NamePart, rest: NameParts) {
  name = ([first] + rest).map(part => part.text).join(" ")
  for owner in possessives(name) {
    expect with_card(name, owner) == "{name}: "
    expect with_card(name, "{owner} son's wife") == "{name}: son’s wife"
    expect with_card("Zed", "{owner} son's wife") fails Refusal.unknown_name(name)
  }
}

test "a card's whole name comes before any possessive that's in it" {
  card = "James{each("'", "’", "'s")}{each("", " son", " son Otis'")}"
  var family = Family()
  for name in ["James", card] { _ = family.add(Person { name }) }
  expect read_in(family, card) == from_name(card, [])
  expect read_in(family, "{card}'s wife") == from_name(card, [Word { kin: :spouse, sex: :female }])
}

// Ways to go on from a name that aren't a possessive.
const slips: List<Text> = ["s ", " ", ", ", " and her ", " (", " - ", "—", "/", "‘s ", " '"]

test "a link is never lost in the name before it" (lead: List<Meant>, name: NamePart, lost: Word) {
  start = "my {lead.map(link => link.typed()).join(" ")} sister {name.text}"
  for slip in slips {
    for end in ["", " Bob", "'s wife", "s wife", ")", "!"] {
      expect read("{start}{slip}{lost.text()}{end}") fails _
    }
  }
}

test "a removal is never lost in a name" (word: Word, name: NameParts) {
  start = "my {word.text()} {name.map(part => part.text).join(" ")}"
  for removal in ["once removed", "Twice Removed", "REMOVED", "(once removed)", "once-removed"] {
    expect read("{start} {removal}{each("", "'s wife")}") fails _
  }
}

test "a relative with a capital, or inside a longer word, can be part of a name" (word: Word) {
  relative = word.text().replace(" ", "-")
  for name in [
    "Al {capitalized(relative)}",
    "Al ander{relative}",
    "Ji-{relative}",
    "Ja'{relative}",
  ] {
    expect with_names("my aunt {name}'s son") == "aunt={name}|son="
  }
}

// Ways to go on from a name to another description, or to another person.
const breaks: List<Text> = [
  ", ", ",", " , ", "; ", ";", ": ", " - ", " – ", " — ", " -- ", "\u{a0}-\u{a0}", "，", "、", "، ",
  "；", "：", ", Jr., ", "'s; ",
]

test "two people's names are never read as one" (
  lead: List<Meant>,
  one: NamePart,
  other: NamePart,
) {
  start = "my {lead.map(link => link.typed()).join(" ")} aunt {one.text}"
  for between in breaks {
    for end in ["", "'s mother", " and Bea", ", Jr."] {
      expect read("{start}{between}{other.text}{end}") fails _
    }
  }
}

expect read("my aunt Rosa; Tom, Al") fails Refusal.separator_in_name(:semicolon)
expect read("my aunt Rosa, my mother's sister") fails Refusal.separator_in_name(:comma)
expect read("my son Al{each(", Sri", ",, Jr", ", Jr, Bo")}") fails Refusal.separator_in_name(:comma)
expect with_card("Rosa", "Rosa's son Tom: Al") fails Refusal.separator_in_name(:colon)

test "a name may have a comma before it, a comma before Jr or Sr, or a hyphen" (first: NamePart) {
  for rest in [", Jr.", ",Jr", ", SR.", ", jr", "-Lee", "–Lee", " Jr."] {
    name = "{first.text}{rest}"
    expect with_names("my aunt, {name}'s son, {name}") == "aunt={name}|son={name}"
  }
}

type Closing = List<u8> where 1 <= it.size <= 4

fn marks_of(closing: Closing) -> Text {
  marks = [".", ",", ";", ":", "!", "?", "…", "。", "！", "？", " "]
  closing.map(pick => marks[Int(pick) % marks.size]).join("")
}

test "whatever marks end a chain, it's read as it would be without them" (
  lead: List<Meant>,
  last: Meant,
  closing: Closing,
) {
  start = "{each("my", "Rosa's")} {lead.map(link => link.typed()).join(" ")}"
  var family = Family()
  _ = family.add(Person { name: "Rosa" })
  for phrase in ["{start} {last.typed()}", "{start} {last.word.text()} {last.name()}"] {
    // An initial's stop is part of the name.
    stop = if phrase.ends_with(" S") and marks_of(closing).starts_with(".") { "." } else { "" }
    expect read_in(family, phrase + marks_of(closing)) == read_in(family, phrase + stop)
  }

  expect read_in(family, "Rosa{marks_of(closing)}") == from_name("Rosa", [])
}

test "an abbreviation keeps its stop, whatever marks follow it" (closing: Closing) {
  name = each("Tom Jr.", "Tom, Sr.", "Tom B.", "J.R.")
  expect with_names("my son {name}{marks_of(closing)}") == "son={name}"
}

// What a name that's given under Edit may be made of.
const scraps: List<Text> = [
  "Al", "Ross", "Jr", "my", "aunt", "李", " ", "?", ".", ",", ";", ":", "!", "…", "。", "？", " - ",
  "'", "'s", "’s ", "(", " / ",
]

type Scraps = List<u8> where 1 <= it.size <= 5

test "any card's name, as it's written, begins a chain or is one" (picks: Scraps) {
  parts = picks.map(pick => scraps[Int(pick) % scraps.size])

  // Every run of the parts is on a card, so a reading that leaves some out finds the wrong one.
  var family = Family()
  for from in 0..parts.size {
    for to in from..parts.size {
      _ = family.add(Person { name: unicode.trim(parts[from..to + 1].join("")) })
    }
  }

  son = Word { kin: :child, sex: :male, name: "Tom" }
  for name in family.people.map(card => card.name).filter(name => not name.is_empty()) {
    expect read_in(family, " {name} ") == from_name(name, [])
    for owner in possessives(name) {
      expect read_in(family, "{owner} son Tom!") == from_name(name, [son])
    }
  }
}

expect with_card("Rosa, Tom", "Rosa, Tom's son") == "Rosa, Tom: son"
expect with_card("Smith", each("? Smith's son", "... Smith's son?")) == "Smith: son"
expect with_card("Wm.", "Wm.?") == "Wm.: "
expect with_card("?", "my son?") == "-: son"
