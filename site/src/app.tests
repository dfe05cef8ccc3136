import test_tabs { css, open_blank_tab, open_tab, wait }
import ./visitor {
  cards, choices, choose, follow, headline, opened_with, pick_card, question, text_of,
}

with test_tabs

test "the first screen draws a sample family" {
  tab = open_tab("/")
  expect tab.texts(css(".person.route-end button")) == ["You", "step-first cousin once removed"]
  expect tab.texts(css(".person.ancestor button")) == ["great-grandmother", "great-grandfather"]
}

test "README.md's example runs as it's shown" {
  tab = opened_with("my grandmother's brother's stepdaughter", [])
  for (asked, answer) in [
    ("Who do you mean by your grandmother?", "Your mother’s mother"),
    ("Do your grandmother and her brother share one parent or both?", "Both parents"),
    (
      "Who do you mean by your grandmother’s brother’s stepdaughter?",
      "Your grandmother’s brother’s wife’s daughter",
    ),
  ] {
    expect question(tab) == asked
    choose(tab, answer)
  }

  expect headline(tab) == "She is your step-first cousin once removed"
  expect text_of(tab, "dd") == "3 generations | 2 generations | first cousins | once removed"
  expect text_of(tab, ".ancestor .term") == "great-grandmother | great-grandfather"
}

test "the family grows one link at a time" {
  tab = open_tab("/")
  tab.click(css("summary"))
  tab.click("grandmother")
  expect question(tab) == "Who do you mean by your grandmother?"
  choose(tab, "Your father’s mother")
  expect cards(tab) == "father | grandmother"

  tab.click("brother")
  expect question(tab) == "Do your grandmother and her brother share one parent or both?"
  choose(tab, "Only your grandmother’s father")
  expect text_of(tab, ".chain p") == "My grandmother’s brother"
  expect cards(tab)
    == "father | grandmother | great-grandmother | great-grandfather | half-great-uncle"
  expect text_of(tab, ".ancestor .term") == "great-grandfather"
  expect text_of(tab, ".ribbon") == "shared ancestor"
  expect tab.count(css(".branch")) == 5 and tab.count(css(".branch.on-route")) == 4
}

test "a question's letters are on the cards that its choices mean" {
  tab = opened_with("mother's sister's son", [])
  expect text_of(tab, ".choice:has(.letter) .choice-label")
    == "Only your mother’s mother | Only your mother’s father"
  expect text_of(tab, ".marked .term") == "mother | grandmother | grandfather"
  expect text_of(tab, ".mark") == "? | A | B"
  expect text_of(tab, ".waiting") == "sister’s | son"
}

test "two ways of being the same person share that person's letter" {
  tab = opened_with("wife's brother", ["Both parents"])
  follow(tab, "my stepbrother", ["Your mother’s spouse’s son"])
  expect text_of(tab, ".letter") == "A | A" and text_of(tab, ".mark") == "A | ?"
  tab.click(css(".choice:nth-of-type(2)"))
  expect cards(tab) == "wife | mother-in-law | father-in-law | brother-in-law | mother"
  expect tab.count(css(".marriage")) == 2
}

test "two people stay apart until the visitor says that they're one" {
  tab = opened_with("my brother's father's wife", ["Both parents"])
  expect question(tab) == "Is your father’s wife the same person as your mother?"
  wait(1m)
  tab.reload()
  pick_card(tab, "brother")
  expect cards(tab) == "mother | father | brother | your father’s wife"
  choose(tab, "Yes, that’s your mother")
  expect cards(tab) == "mother | father | brother"
}

test "a word waits for the visitor to pick among those who fit" {
  tab = opened_with("my brother's father's son", ["Both parents"])
  wait(1m)
  tab.reload()
  pick_card(tab, "brother")
  expect question(tab) == "Who is your father’s son?"
  expect choices(tab) == "You | Your brother | Someone else"
  choose(tab, "Your brother")
  expect headline(tab) == "He is your brother"
  expect cards(tab) == "mother | father | brother"
}

test "a chain can go on from any card, but not while a question is open" {
  tab = opened_with("wife's mother", [])
  pick_card(tab, "wife")
  expect text_of(tab, ".chain p") == "My wife"
  tab.click("sister")
  pick_card(tab, "mother-in-law")
  expect tab.is_visible("Answer the open question first.")
  choose(tab, "Both parents")
  expect text_of(tab, ".route-end .term") == "sister-in-law"
}

test "a double click answers just one question" {
  tab = opened_with("my aunt", [])
  tab.double_click(css(".choice-label", text: "Your mother’s sister"))
  expect question(tab) == "Do your mother and her sister share one parent or both?"
}

test "typed words carry on the chain, unless they begin with 'my'" {
  tab = opened_with("my wife", [])
  follow(tab, "father", [])
  follow(tab, "My mother", [])
  expect cards(tab) == "wife | father-in-law | mother" and text_of(tab, ".chain p") == "My mother"
}

test "'my' starts a new chain even with a pause after it" {
  tab = opened_with("my wife", [])
  follow(tab, "my... mother", [])
  expect headline(tab) == "She is your mother"
}

test "on a phone, the page fits and a card can be tapped" {
  tab = open_blank_tab()
  tab.add_touch_screen()
  tab.resize(360, 740)
  tab.visit("/")
  follow(tab, "mother's sister's son", ["Both parents"])
  wait(1s)
  expect not tab.overflows_horizontally(css("html"))
  expect not tab.overflows_horizontally(css(".interview"))
  tab.tap(css(".person .term", text: "aunt"))
  expect headline(tab) == "She is your aunt"
}

test "clicking and typing at random never breaks the page" {
  set_time_limit(120s)
  tab = opened_with(each("my cousin's stepbrother", "my brother's mother's son"), [])
  tab.run_random_steps(150)
}

test "lines join the cards of the people that they're about" {
  // The drawing is 600 by 520. You're centered at (204, 190), your wife at (396, 190) and her son
  // at (396, 330), on cards that are 156 by 72.
  tab = opened_with("stepson", ["Your wife’s son"])
  expect tab.attribute(css(".person.female"), "transform") == "translate(318 154)"
  expect tab.attribute(css(".person.male"), "transform") == "translate(318 294)"
  branch = tab.attribute(css(".branch"), "d") else ""
  expect branch.starts_with("M 396 226 ") and branch.ends_with(" 396 294")
  marriage = tab.attribute(css(".marriage path"), "d") else ""
  expect marriage.starts_with("M 282 190 ") and marriage.ends_with(" 318 190")
}
