// Undo, Redo, Start over and reloading, in one tab.
import test_tabs { open_tab }
import ./visitor {
  cards, choose, clear_family, follow, give_name, headline, is_stored, opened_with, question,
}

with test_tabs

test "undo takes back a merge, and redo makes it again" {
  tab = opened_with("son's mother's husband", ["Someone else", "Yes, that’s you"])
  expect cards(tab) == "son | wife"
  tab.click("Undo")
  expect question(tab) == "Is your son’s mother’s husband the same person as you?"
  tab.click("Redo")
  expect cards(tab) == "son | wife"
  tab.click("Undo")
  choose(tab, "No, someone else")
  expect tab.is_disabled("Redo")
}

test "a reload in the middle of a chain loses nothing" {
  tab = opened_with("aunt's son", ["Your father’s sister"])
  tab.reload()
  choose(tab, "Both parents")
  expect headline(tab) == "He is your first cousin"
}

test "starting over asks first, and can be undone" {
  tab = opened_with("mother", [])
  tab.click("Start over")
  tab.press("escape")
  expect cards(tab) == "mother"
  tab.click("Start over")
  tab.click("Clear it")
  expect tab.is_visible("So what does that make her?")
  tab.click("Undo")
  expect cards(tab) == "mother"
}

test "a cleared family can be brought back at once, but not after a reload" {
  tab = opened_with("my mother", [])
  clear_family(tab)
  tab.click("Undo")
  give_name(tab, "Ines")
  clear_family(tab)
  expect not is_stored(tab, "Ines")
  tab.reload()
  expect tab.is_visible("So what does that make her?") and not is_stored(tab, "Ines")
  expect tab.is_disabled("Undo") and tab.is_disabled("Redo")
}

test "a cleared family is stored again only while the clearing is undone" {
  tab = opened_with("my mother", [])
  give_name(tab, "Ines")
  clear_family(tab)
  tab.click("wife")
  expect not is_stored(tab, "Ines")
  for (button, is_back) in [("Undo", false), ("Undo", true), ("Redo", false), ("Redo", false)] {
    tab.click(button)
    expect is_stored(tab, "Ines") == is_back
    if is_back { tab.reload() }
  }

  tab.reload()
  expect cards(tab) == "wife"
  tab.click("Undo")
  expect tab.is_disabled("Undo")
}

test "a family that's been undone to the start can still be cleared" {
  tab = opened_with("my mother", [])
  give_name(tab, "Ines")
  for _ in 0..2 { tab.click("Undo") }
  tab.reload()
  expect tab.is_visible("So what does that make her?") and tab.is_enabled("Redo")
  clear_family(tab)
  expect not is_stored(tab, "Ines") and tab.is_disabled("Redo") and tab.is_disabled("Start over")
}

test "undo and redo outlast a reload" {
  tab = opened_with("my brother", ["Only your mother"])
  tab.reload()
  tab.click("Undo")
  expect question(tab) == "Do you and your brother share one parent or both?"
  tab.reload()
  expect tab.is_enabled("Redo")
  choose(tab, "Both parents")
  expect headline(tab) == "He is your brother" and tab.is_disabled("Redo")
}

test "a later visit can undo the latest 50 steps, and another can redo them" {
  set_time_limit(120s)
  first = opened_with("my mother", [])
  for number in 0..=50 { give_name(first, "No. {number}") }
  first.close()
  for (button, name) in [("Undo", "No. 0"), ("Redo", "No. 50")] {
    tab = open_tab("/")
    for _ in 0..50 { tab.click(button) }
    expect headline(tab) == "{name} is your mother"
    tab.close()
  }
}

test "a word gives its term from your side, even if it changes nothing" {
  tab = opened_with("my mother's father", [])
  tab.click("New chain")
  tab.type("Seen from", "your mother’s father")
  follow(tab, "mother", [])
  expect headline(tab) == "She is your mother"
}
