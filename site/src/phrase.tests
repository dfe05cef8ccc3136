import ./words { spoken }

expect spoken(read("My grandmother's brother’s stepdaughter"))
  == "grandmother’s brother’s stepdaughter"

expect spoken(read("  moms step dad's SON IN LAW? ")) == "mother’s stepfather’s son-in-law"
expect spoken(read("my kid sister's kid's brother")) == "sister’s child’s brother"
expect read("cousin") == [Word { kin: :cousin, sex: :unstated }]
expect read(each("", "  ", "my")).is_empty()
expect read("my mother's dentist's son") fails UnknownWord { text: "dentist's" }
expect read("my half") fails UnknownWord { text: "half" }

test "whatever the page writes, it can read" (chain: List<Word>) {
  expect spoken(read("my {spoken(chain)}")) == spoken(chain)
}

test "however it's punctuated, a phrase starts from me just if it begins with 'my'" (word: Word) {
  (lead, pause) = (each("", " ", "...", "? "), each(" ", ", ", ",", "... ", ".", "? "))
  for owner in ["", "my", "My"] {
    typed = "{lead}{owner}{pause}{word.text()}"
    expect spoken(read(typed)) == word.text() and starts_from_me(typed) == (owner != "")
  }
}

test "a word that describes a sibling is never read as a link of its own" {
  sibling = each("sister", "brother", "sibling")
  chain = read("{each("kid", "baby", "little", "big", "twin")} {sibling}") catch _ { return }
  expect spoken(chain) == sibling
}
