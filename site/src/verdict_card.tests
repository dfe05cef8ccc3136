import test_tabs { css, open_tab }
import ./visitor { cards, choose, follow, headline, opened_with, pick_name, text_of }

with test_tabs

test "a grandmother's brother's stepdaughter" {
  tab = opened_with("my grandmother's brother's stepdaughter", ["I’m not sure", "Both parents"])
  expect tab.count(css(".verdict")) == 0
  choose(tab, "Your grandmother’s brother’s wife’s daughter")
  expect headline(tab) == "She is your step-first cousin once removed"
  expect tab.is_focused(css(".verdict h2"))
  expect text_of(tab, ".in-return") == "You are her step-first cousin once removed."
  expect text_of(tab, ".reasons").starts_with(
    "No blood tie has come up. The link is the marriage of your grandmother’s brother and his wife."
  )
  expect text_of(tab, ".ribbon") == "linking ancestor | linking ancestor"
  expect tab.count(css(".marriage.on-route")) == 1
}

test "the arithmetic for a mother's second cousin's great-grandson" {
  tab = opened_with("mother's second cousin's great-grandson", [
    "I’m not sure", "Both parents", "I’m not sure",
  ])
  expect headline(tab) == "He is your third cousin twice removed"
  expect text_of(tab, "dt")
    == "Up from you | Down to him | Fewer, less one: 4 − 1 | Difference: 6 − 4"
  expect text_of(tab, "dd") == "4 generations | 6 generations | third cousins | twice removed"
  expect text_of(tab, ".ancestor .term") == "great-great-grandmother | great-great-grandfather"
}

test "a half-aunt shares one ancestor, and has no cousin arithmetic" {
  tab = opened_with("father's half-sister", ["Only your father’s mother"])
  expect headline(tab) == "She is your half-aunt" and text_of(tab, "dd") == ""
  expect text_of(tab, ".in-return") == "You are her half-niece or nephew."
  expect text_of(tab, ".reasons")
    .starts_with("The nearest shared ancestor is your father’s mother. It’s “half”")
}

test "where English has no word, the page says so" {
  tab = opened_with("brother's wife's mother", ["Both parents"])
  expect headline(tab) == "She is your sister-in-law’s mother"
  expect text_of(tab, ".reasons")
    == "English has no everyday word for this. No blood tie has come up."
}

test "from someone else's side, a term may wait on a marriage that hasn't come up" {
  tab = opened_with("father", [])
  follow(tab, "my mother's brother", ["Both parents"])
  tab.type("Seen from", "your father")
  expect headline(tab) == "He is your father’s child’s uncle"
  expect text_of(tab, ".reasons")
    == "There’s a word for this if your father and your mother married, which hasn’t come up. "
      + "No blood tie has come up."
}

test "a chain can lead back to you" {
  tab = opened_with("my father's daughter", ["You"])
  expect headline(tab) == "That’s you"
  follow(tab, "son", [])
  expect text_of(tab, ".in-return") == "You are his mother."
  expect text_of(tab, ".reasons") == "It’s a direct line of 1 generation."
}

test "a cousin counts the same degree and removal from her side" {
  tab = opened_with("mother's mother's brother's daughter", ["Both parents"])
  expect text_of(tab, "dd") == "3 generations | 2 generations | first cousins | once removed"
  tab.type("Seen from", "your mother’s mother’s brother’s daughter")
  pick_name(tab, "You")
  expect text_of(tab, "dd") == "2 generations | 3 generations | first cousins | once removed"
  expect cards(tab)
    == "first cousin once removed | first cousin | aunt | grandmother | grandfather | father | seen from here"
}

test "undoing the person that the family is seen from goes back to you" {
  tab = opened_with("mother", [])
  tab.click("father")
  tab.type("Seen from", "your mother’s father")
  expect cards(tab) == "grandchild | daughter | seen from here"
  tab.click("Undo")
  expect headline(tab) == "She is your mother"
}

test "double cousins share four grandparents, and no marriage is on their route" {
  tab = opened_with("mother's sister's son's wife", ["Both parents"])
  follow(tab, "my father's brother's son", [
    "Both parents",
    "Yes, that’s your mother’s sister’s son",
  ])
  expect headline(tab) == "He is your double first cousin"
  expect text_of(tab, ".reasons")
    == "The nearest shared ancestors are your mother’s mother, "
      + "your mother’s father, your father’s mother and your father’s father. "
      + "The tie runs through 2 pairs of siblings."
  expect tab.count(css(".ancestor")) == 4
  expect tab.count(css(".marriage")) == 1 and tab.count(css(".marriage.on-route")) == 0
}

test "a suggestion is followed as a typed chain is" {
  tab = open_tab("/")
  tab.click("my mother’s cousin’s granddaughter")
  for answer in ["I’m not sure", "Both parents", "I’m not sure"] { choose(tab, answer) }
  expect headline(tab) == "She is your second cousin once removed"
  expect text_of(tab, "dd") == "3 generations | 4 generations | second cousins | once removed"
  expect text_of(tab, ".ancestor .term") == "great-grandmother | great-grandfather"
}
