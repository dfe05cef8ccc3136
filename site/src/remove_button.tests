// "Remove this person", on the page. The rules behind it are tested in removal.tests.
import test_tabs { BrowserTab, css }
import ./visitor {
  choices, choose, clear_family, complaint, edit_named, follow, headline, opened_with, pick_card,
  question, remove_current, remove_named, text_of,
}

with test_tabs

const button = "Remove this person"
const both = "Both parents"
const welcome = "So what does that make her?"

fn everyone(tab: BrowserTab) -> Text { text_of(tab, ".person strong, .person .term") }

fn without_lizz() -> BrowserTab {
  tab = opened_with("my sister Liz", [both])
  for chain in ["my sister Lizz", "my brother Ben"] { follow(tab, chain, [both]) }
  remove_named(tab, "Lizz")
  tab
}

test "a removed sister is gone from the drawing, the lists and the questions" {
  tab = without_lizz()
  expect headline(tab) == "That’s you" and text_of(tab, ".chain p") == "Me"
  expect not tab.is_visible(button) and tab.is_focused(css(".verdict h2"))
  expect everyone(tab) == "You | mother | father | Liz | sister | Ben | brother"
  expect text_of(tab, ".viewer option") == "you | your mother | your father | Liz | Ben"
  tab.click("Who’s who")
  expect tab.texts(css(".whos-who td")).chunks(3).map(cells => cells[0]) == ["Liz", "Ben"]
  tab.click("Close")
  tab.click("Edit")
  expect tab.texts(css(".merge-form option"))[1..] == ["your mother", "your father", "Liz", "Ben"]
  tab.click("Cancel")
  follow(tab, "Lizz's son", [])
  expect complaint(tab) == "Nobody is called Lizz yet."
  follow(tab, "my sister", [])
  expect choices(tab) == "Liz | Someone else"
}

test "a removal outlasts a reload, and so does the one Undo that takes it back" {
  tab = without_lizz()
  tab.reload()
  expect everyone(tab) == "You | mother | father | Liz | sister | Ben | brother"
  tab.click("Undo")
  expect headline(tab) == "Lizz is your sister"
  tab.click("Redo")
  expect everyone(tab) == "You | mother | father | Liz | sister | Ben | brother"
}

test "a removed wife takes her marriage with her, and Seen from goes back to you" {
  tab = opened_with("my aunt Rosa's son Tom's wife Ann", ["Your mother’s sister", both])
  tab.type("Seen from", "Rosa")
  remove_named(tab, "Ann")
  expect tab.value("Seen from") == "0" and tab.count(css(".marriage")) == 0
  expect everyone(tab).ends_with("Tom | first cousin")
  follow(tab, "Tom's wife Bea", [])
  expect headline(tab) == "Bea is your first cousin-in-law" and tab.count(css(".marriage")) == 1
}

test "the words that led to a removed father can add someone new" {
  tab = opened_with("my mother Ines' father Otto", [])
  remove_named(tab, "Otto")
  follow(tab, "Ines' father Karl", [])
  expect headline(tab) == "Karl is your grandfather"
  expect everyone(tab) == "You | Ines | mother | Karl | grandfather"
}

test "a name that wasn't saved is dropped, and Undo restores just what was stored" {
  tab = opened_with("my brother Ben", [both])
  follow(tab, "my brother", ["Someone else", both])
  before = tab.stored(:local, "interview")
  tab.click("Edit")
  tab.type("Name", "Sam")
  tab.click(button)
  expect everyone(tab) == "You | mother | father | Ben | brother"
  tab.click("Undo")
  expect everyone(tab) == "You | mother | father | Ben | brother | brother"
  expect tab.stored(:local, "interview") == before
}

test "you can't be removed, and once you're alone the page opens afresh, with an Undo" {
  tab = opened_with("my daughter Eva", [])
  edit_named(tab, "You")
  expect tab.is_visible("Save") and not tab.is_visible(button)
  tab.click("Cancel")
  remove_named(tab, "Eva")
  expect tab.is_visible(welcome) and tab.has_text(css(".stage header"), "An example:")
  expect tab.is_focused(css(".welcome h2"))
  tab.reload()
  expect tab.is_visible(welcome) and text_of(tab, ".alert") == ""
  tab.click("Undo")
  expect headline(tab) == "Eva is your daughter"
}

test "Start over clears the steps that still have the last person to be removed" {
  tab = opened_with("my daughter Eva", [])
  remove_named(tab, "Eva")
  clear_family(tab)
  expect tab.stored(:local, "steps") is none and tab.is_disabled("Start over")
}

test "someone's only link to you can't be removed until they have been" {
  tab = opened_with("my sister Lizz's son Tom's wife Ann", [both])
  for (name, first) in [("Lizz", "Tom and Ann"), ("Tom", "Ann")] {
    edit_named(tab, name)
    expect tab.is_disabled(button)
    expect text_of(tab, ".removal p")
      == "First remove {first}, whose only link to you is through this person."
    tab.click("Cancel")
  }

  for name in ["Ann", "Tom", "Lizz"] { remove_named(tab, name) }
  expect everyone(tab) == "You | mother | father"
}

test "a long branch isn't named in full" {
  tab = opened_with("my son Al's son Bo's son Cy's son Ed's son Gus's son Hal", [])
  for (name, first) in [("Al", "Bo, Cy, Ed and 2 others"), ("Bo", "Cy, Ed, Gus and Hal")] {
    edit_named(tab, name)
    expect text_of(tab, ".removal p").starts_with("First remove {first}, whose")
    tab.click("Cancel")
  }
}

test "a removed wife's son stays, if he's yours too" {
  tab = opened_with("my wife Ann's son", ["You"])
  remove_named(tab, "Ann")
  tab.reload()
  pick_card(tab, "son")
  expect text_of(tab, ".chain p") == "My son" and everyone(tab) == "You | son"
}

test "a brother isn't made a half-brother by removing a parent" {
  tab = opened_with("my father Otto", [])
  follow(tab, "my brother Ben", [both])
  remove_named(tab, "Otto")
  expect question(tab) == "Do you and Ben share one parent or both?"
  choose(tab, both)
  expect everyone(tab) == "You | mother | Ben | brother | father"
}

test "Enter in the name saves it, and removes nobody" {
  tab = opened_with("my daughter Eva", [])
  tab.click("Edit")
  tab.type("Name", "Eve")
  tab.press_in("Name", "enter")
  expect headline(tab) == "Eve is your daughter"
}

test "a removed namesake isn't asked about" {
  tab = opened_with("my father John's father John", [])
  remove_current(tab)
  follow(tab, "John's sister", [both])
  expect headline(tab) == "She is your aunt"
}
