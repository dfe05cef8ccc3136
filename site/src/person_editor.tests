import test_tabs { BrowserTab, css, wait }
import ./visitor {
  card_names, cards, complaint, edit_named, follow, give_name, headline, opened_with, pick_card,
  pick_name, pick_same_person, propose_merge, question, remove_current, text_of,
}

with test_tabs

test "a name shows on the card, in the answer and in later questions" {
  tab = opened_with("parent", [])
  tab.click("Edit")
  tab.type("Name", " Ines ")
  tab.type("Words to use", "she, sister, aunt")
  tab.click("Save")
  expect headline(tab) == "Ines is your mother"
  expect card_names(tab) == "You | Ines"
  tab.click("brother")
  expect question(tab) == "Do Ines and her brother share one parent or both?"
}

test "your own card takes the words to use, but no name" {
  tab = opened_with("my mother Ines's sister Rosa", ["Both parents"])
  expect text_of(tab, ".in-return") == "You are her niece or nephew."
  edit_named(tab, "You")
  expect tab.count(css("dialog input")) == 0
  tab.type("Words to use", "he, brother, uncle")
  tab.click("Save")
  follow(tab, "Rosa", [])
  expect text_of(tab, ".in-return") == "You are her nephew."
}

test "canceling keeps neither a name nor a merge" {
  tab = opened_with("wife's sister", ["Both parents"])
  expect propose_merge(tab, "you") == "" and not tab.is_disabled("Make them one person")
  tab.type("Name", "Bea")
  tab.click("Cancel")
  expect headline(tab) == "She is your sister-in-law"
  tab.click("Edit")
  expect tab.value("Name") == "" and tab.is_disabled("Make them one person")
}

test "picking someone and saving a name merges nobody" {
  tab = opened_with("wife's sister", ["Both parents"])
  expect propose_merge(tab, "you") == ""
  wait(1m)
  tab.type("Name", "Bea")
  if each(true, false) { tab.click("Save") } else { tab.press_in("Name", "enter") }
  expect headline(tab) == "Bea is your sister-in-law"
}

test "you can't be your own grandfather" {
  tab = opened_with("father's father", [])
  expect propose_merge(tab, "you") == "That would make someone their own ancestor."
  expect tab.is_disabled("Make them one person")
}

test "you can't be your own brother" {
  tab = opened_with("brother", ["Both parents"])
  expect propose_merge(tab, "you") == "That goes against something you’ve already said."
}

test "a wife can turn out to be a second cousin" {
  tab = opened_with("wife", [])
  tab.click("New chain")
  follow(tab, "second cousin", ["I’m not sure", "Both parents"])
  expect propose_merge(tab, "your wife") == ""
  tab.click("Make them one person")
  expect headline(tab) == "She is your wife"
  expect tab.has_text(css(".reasons"), "A second tie gives the term “second cousin” as well.")
  expect text_of(tab, ".ancestor .term") == "great-grandmother | great-grandfather"
}

test "a cousin on two sides has one term, whichever side was entered first" {
  maternal = "mother’s mother’s mother’s son’s son’s daughter"
  paternal = "father’s father’s daughter’s daughter’s daughter’s daughter"
  (first, second) = each((maternal, paternal), (paternal, maternal))
  tab = opened_with("my {first}", ["Both parents"])
  follow(tab, "my {second}", ["Both parents", "No, someone else"])
  expect propose_merge(tab, "your {first}") == ""
  tab.click("Make them one person")
  reason = "The nearest shared ancestors are your father’s father and your father’s mother."
  expect headline(tab) == "She is your first cousin twice removed"
  expect text_of(tab, "dd") == "2 generations | 4 generations | first cousins | twice removed"
  expect text_of(tab, ".ancestor .term") == "grandfather | grandmother"
  expect text_of(tab, ".reasons") == reason

  tab.type("Seen from", "your {first}")
  pick_name(tab, "You")
  expect text_of(tab, ".verdict h2 strong") == "first cousin twice removed"
  expect text_of(tab, "dd") == "4 generations | 2 generations | first cousins | twice removed"
  expect text_of(tab, ".ancestor .term") == "great-great-grandfather | great-great-grandmother"
  expect text_of(tab, ".reasons") == reason
}

test "a merge by hand says which parents it merges too" {
  tab = opened_with("mother's brother's wife's sister", ["Both parents", "Both parents"])
  note = propose_merge(tab, "your mother")
  for parent in ["mother", "father"] {
    expect note.contains(
      "Then your mother’s {parent} and your mother’s brother’s wife’s {parent} are one person too."
    )
  }

  expect tab.count(css(".person")) == 9
  tab.click("Make them one person")
  expect tab.count(css(".person")) == 6
}

test "a merge by hand has a button for each way that the parents could pair up" {
  tab = opened_with("wife's parent", [])
  follow(tab, "my mother's brother's son's sister", ["Both parents", "Both parents"])
  expect propose_merge(tab, "your wife")
    == "Then your wife’s parent and your mother’s brother are one person too. | "
      + "Then your wife’s parent and your mother’s brother’s son’s mother are one person too."
  (at, chain) = each((0, "My wife’s father"), (1, "My mother’s brother"))
  tab.click(css("#offer-{at} + footer button"))
  pick_card(tab, "uncle")
  expect text_of(tab, ".chain p") == chain
}

test "two people with one name can be told apart when picking whom to merge" {
  tab = opened_with("father", [])
  give_name(tab, "John")
  follow(tab, "brother", ["Both parents"])
  give_name(tab, "John")
  follow(tab, "my wife's father", [])
  tab.click("Edit")
  expect tab.texts(css(".merge-form option")).filter(label => label.ends_with(")"))
    == ["John (your father)", "John (your father’s brother)"]
}

test "a merge keeps both cards' names" {
  tab = opened_with("wife", [])
  give_name(tab, "Peggy")
  follow(tab, "my cousin", ["I’m not sure", "Both parents"])
  give_name(tab, "Margaret Hale")
  expect propose_merge(tab, "Peggy") == ""
  tab.click("Make them one person")
  expect headline(tab) == "Peggy / Margaret Hale is your wife"
}

test "a merge keeps the details that were just entered above it" {
  tab = opened_with("spouse", [])
  follow(tab, "my cousin", ["I’m not sure", "Both parents"])
  expect propose_merge(tab, "your spouse") == ""
  tab.type("Name", "Peggy")
  tab.type("Words to use", "she, sister, aunt")
  tab.click("Make them one person")
  expect headline(tab) == "Peggy is your wife"
}

const no = "No, someone else"
const refused = "That goes against something you’ve already said."

const about_brothers =
  "You said earlier that your brother and your mother’s son are different people."

test "the button is enabled only for a possible merge, and a removal takes both names" {
  tab = opened_with("my sister Liz", ["Both parents"])
  follow(tab, "my sister Lizz", ["Both parents"])
  tab.click("Edit")
  for (other, note, is_possible) in [
    ("your mother", "That would make someone their own ancestor.", false),
    ("you", refused, false),
    ("nobody else in the drawing", "", false),
    ("Liz", "", true),
  ] {
    expect pick_same_person(tab, other) == note
    expect tab.is_enabled("Make them one person") == is_possible
  }

  tab.click("Make them one person")
  expect headline(tab) == "Liz / Lizz is your sister"
  remove_current(tab)
  follow(tab, "Lizz", [])
  expect complaint(tab) == "Nobody is called Lizz yet."
  tab.click("Undo")
  expect headline(tab) == "Liz / Lizz is your sister"
}

fn with_brother_drawn_twice() -> BrowserTab {
  tab = opened_with("my brother", ["Both parents"])
  follow(tab, "my mother's son", ["Someone else", "Your father"])
  tab.reload()
  tab
}

test "a No is taken back after a warning, and one Undo brings it back with the cards" {
  tab = with_brother_drawn_twice()
  expect propose_merge(tab, "your brother") == about_brothers
  tab.click("Cancel")
  expect cards(tab) == "mother | father | brother | brother"
  expect propose_merge(tab, "your brother") == about_brothers
  tab.click("Make them one person")
  expect cards(tab) == "mother | father | brother"
  tab.click("Undo")
  expect cards(tab) == "mother | father | brother | brother" and question(tab) == ""
  expect propose_merge(tab, "your brother") == about_brothers
}

test "you still can't be your own brother, once he has a No about you as well" {
  tab = with_brother_drawn_twice()
  _ = propose_merge(tab, "your brother")
  tab.click("Make them one person")
  expect propose_merge(tab, "you") == refused and tab.is_disabled("Make them one person")
}

test "your father's son can be you after all, but your father can't" {
  tab = opened_with("my father's son", ["Someone else", "Both parents"])
  expect propose_merge(tab, "you")
    == "You said earlier that you and your father’s son are different people."
  tab.click("Make them one person")
  expect cards(tab) == "father | mother" and headline(tab) == "That’s you"
  pick_card(tab, "father")
  expect propose_merge(tab, "you") == "That would make someone their own ancestor."
}

test "a merge warns of a No about the parents that it takes with it" {
  tab = opened_with("my wife's sister's mother", ["Both parents"])
  follow(tab, "my brother's wife's mother's daughter", [
    "Both parents",
    no,
    no,
    "Your brother’s wife",
  ])
  expect propose_merge(tab, "your wife")
    == [
      "You said earlier that your wife and your brother’s wife are different people.",
      "You said earlier that your wife’s mother and your brother’s wife’s mother are different people.",
      "Then your wife’s mother and your brother’s wife’s mother are one person too.",
    ].join(" ")
  expect tab.count(css(".person")) == 10
  tab.click("Make them one person")
  expect tab.count(css(".person")) == 8 and question(tab) == ""
}

test "the Someone else that added a second parent can be taken back, until they're a couple" {
  tab = opened_with("my parent", [])
  follow(tab, "my mother", ["Someone else"])
  expect propose_merge(tab, "your parent")
    == "You said earlier that your parent and your mother are different people."
  tab.click("Make them one person")
  expect cards(tab) == "mother"
  tab.click("Undo")
  follow(tab, "my brother", ["Both parents"])
  pick_card(tab, "mother")
  expect propose_merge(tab, "your parent") == refused
}
