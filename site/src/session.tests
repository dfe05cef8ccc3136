import test_tabs { css, open_tab }
import ./visitor { cards, choose, clear_family, follow, give_name, headline, is_stored, opened_with, question, text_of }

with test_tabs

test "undo takes back a merge, and redo makes it again" {
  tab = opened_with("son's mother's husband", ["Someone else", "Yes, that’s you"])
  expect cards(tab) == "son | wife"
  tab.click("Undo")
  expect question(tab) == "Is your son’s mother’s husband the same person as you?"
  tab.click("Redo")
  expect cards(tab) == "son | wife"
  tab.click("Undo")
  choose(tab, "No, someone else")
  expect tab.is_disabled("Redo")
}

test "a reload in the middle of a chain loses nothing" {
  tab = opened_with("aunt's son", ["Your father’s sister"])
  tab.reload()
  choose(tab, "Both parents")
  expect headline(tab) == "He is your first cousin"
}

test "starting over asks first, and can be undone" {
  tab = opened_with("mother", [])
  tab.click("Start over")
  tab.press("escape")
  expect cards(tab) == "mother"
  tab.click("Start over")
  tab.click("Clear it")
  expect tab.is_visible("So what does that make her?")
  tab.click("Undo")
  expect cards(tab) == "mother"
}

test "starting over erases the copies that were set aside" {
  tab = opened_with("mother", [])
  give_name(tab, "Ines")
  text = tab.stored(:local, "interview") else ""
  tab.store(
    :local,
    "interview",
    each("{text} and damage", text.replace(`"chain"`, `"unknown":1,"chain"`)),
  )
  tab.reload()
  tab.click(css(".words button", text: "father"))
  expect tab.stored_keys(:local).any(key => key.starts_with("interview."))
  clear_family(tab)
  expect not is_stored(tab, "Ines")
}

test "starting over erases the family even if nothing more can be saved" {
  tab = opened_with("mother", [])
  give_name(tab, "Ines")
  tab.set_storage_full(true)
  expect is_stored(tab, "Ines")
  clear_family(tab)
  expect not is_stored(tab, "Ines")
  tab.click("Undo")
  expect cards(tab) == "mother"
}

test "a cleared family can be brought back at once, but not after a reload" {
  tab = opened_with("my mother", [])
  clear_family(tab)
  tab.click("Undo")
  give_name(tab, "Ines")
  clear_family(tab)
  expect not is_stored(tab, "Ines")
  tab.reload()
  expect tab.is_visible("So what does that make her?") and not is_stored(tab, "Ines")
  expect tab.is_disabled("Undo") and tab.is_disabled("Redo")
}

test "a cleared family is stored again only while the clearing is undone" {
  tab = opened_with("my mother", [])
  give_name(tab, "Ines")
  clear_family(tab)
  tab.click("wife")
  expect not is_stored(tab, "Ines")
  for (button, is_back) in [("Undo", false), ("Undo", true), ("Redo", false), ("Redo", false)] {
    tab.click(button)
    expect is_stored(tab, "Ines") == is_back
    if is_back { tab.reload() }
  }

  tab.reload()
  expect cards(tab) == "wife"
  tab.click("Undo")
  expect tab.is_disabled("Undo")
}

test "a family that's been undone to the start can still be cleared" {
  tab = opened_with("my mother", [])
  give_name(tab, "Ines")
  for _ in 0..2 { tab.click("Undo") }
  tab.reload()
  expect tab.is_visible("So what does that make her?") and tab.is_enabled("Redo")
  clear_family(tab)
  expect not is_stored(tab, "Ines") and tab.is_disabled("Redo") and tab.is_disabled("Start over")
}

test "undo and redo outlast a reload" {
  tab = opened_with("my brother", ["Only your mother"])
  tab.reload()
  tab.click("Undo")
  expect question(tab) == "Do you and your brother share one parent or both?"
  tab.reload()
  expect tab.is_enabled("Redo")
  choose(tab, "Both parents")
  expect headline(tab) == "He is your brother" and tab.is_disabled("Redo")
}

test "a later visit can undo the latest 50 steps, and another can redo them" {
  set_time_limit(120s)
  first = opened_with("my mother", [])
  for number in 0..=50 { give_name(first, "No. {number}") }
  first.close()
  for (button, name) in [("Undo", "No. 0"), ("Redo", "No. 50")] {
    tab = open_tab("/")
    for _ in 0..50 { tab.click(button) }
    expect headline(tab) == "{name} is your mother"
    tab.close()
  }
}

test "steps that are damaged, or are another interview's, are dropped without the family" {
  tab = opened_with("my mother", [])
  stale = tab.stored(:local, "steps") else ""
  follow(tab, "father", [])
  text = tab.stored(:local, "steps") else ""
  tab.store(
    :local,
    "steps",
    each("damaged", text[..text.size - 1], text.replace("female", "male"), stale),
  )
  tab.reload()
  expect cards(tab) == "mother | grandfather" and text_of(tab, ".alert") == ""
  expect tab.is_disabled("Undo")
  follow(tab, "father", [])
  expect cards(tab) == "mother | grandfather | great-grandfather"
  tab.click("Undo")
  expect cards(tab) == "mother | grandfather"
}

test "as the storage fills up, the steps give way to the family" {
  tab = open_tab("/")
  (room, keeps_a_step) = each((2500, true), (1200, false))
  tab.store(:local, "filler", "x".repeat(5 * 1024 * 1024 - room))
  for _ in 0..8 { tab.click(css(".words button", text: "mother")) }
  tab.reload()
  expect tab.count(css(".person")) == 9 and tab.is_enabled("Undo") == keeps_a_step
  if keeps_a_step {
    tab.click("Undo")
    expect tab.count(css(".person")) == 8 and tab.is_disabled("Undo")
  }
}

test "a saved family in which someone is their own ancestor isn't loaded" {
  tab = opened_with("mother", [])
  text = tab.stored(:local, "interview") else ""
  expect text.contains("[[1],[]]")
  tab.store(:local, "interview", text.replace("[[1],[]]", "[[1],[0]]"))
  tab.reload()
  expect tab.is_visible("So what does that make her?")
}

test "a saved interview that names someone who isn't in the family isn't loaded" {
  // The husband, who is 3, has been merged into you.
  tab = opened_with("son's mother's husband's father", ["Someone else", "Yes, that’s you"])
  text = tab.stored(:local, "interview") else ""
  stranger = each(3, 7)
  (field, id) = each((`"trail":[`, 4), (`"person":`, 1), (`"other":`, 2), (`"of":`, 0))
  expect text.contains("{field}{id}")
  tab.store(:local, "interview", text.replace("{field}{id}", "{field}{stranger}"))
  tab.reload()
  expect tab.is_visible("So what does that make her?")
  tab.click(css(".words button", text: "mother"))
  expect cards(tab) == "mother"
}

test "a saved family in which someone isn't linked to you isn't loaded" {
  tab = opened_with("mother", [])
  text = tab.stored(:local, "interview") else ""
  tab.store(:local, "interview", text.replace("[[1],[]]", "[[],[]]"))
  tab.reload()
  expect tab.is_visible("So what does that make her?")
}

test "the page says when it can't read what was saved, and sets the text aside" {
  tab = opened_with("mother", [])
  expect text_of(tab, ".alert") == ""
  tab.store(:local, "interview", "damaged")
  tab.reload()
  expect text_of(tab, ".alert")
    == "The family that was saved in this browser can’t be read, so this is a fresh start."
  tab.click(css(".words button", text: "father"))
  expect text_of(tab, ".alert") == "" and tab.stored(:local, "interview.unread") == "damaged"
}

test "a damaged save can be cleared at once" {
  tab = opened_with("my sister Liz", ["Both parents"])
  text = tab.stored(:local, "interview") else ""
  tab.store(:local, "interview", text[..text.size - 5])
  tab.reload()
  expect tab.has_text(css(".alert"), "can’t be read") and tab.is_enabled("Start over")
  clear_family(tab)
  expect text_of(tab, ".alert") == "" and not is_stored(tab, "Liz")
  expect tab.is_disabled("Start over")
  tab.reload()
  expect tab.is_visible("So what does that make her?") and text_of(tab, ".alert") == ""
}

test "undoing Start over brings back the family, but not a damaged save from before it" {
  tab = opened_with("my sister Liz", ["Both parents"])
  text = tab.stored(:local, "interview") else ""
  tab.store(:local, "interview", text[..text.size - 5])
  tab.reload()
  follow(tab, "my son Tom", [])
  clear_family(tab)
  expect not is_stored(tab, "Liz") and not is_stored(tab, "Tom")
  tab.click("Undo")
  expect headline(tab) == "Tom is your son" and not is_stored(tab, "Liz")
}

test "a word gives its term from your side, even if it changes nothing" {
  tab = opened_with("my mother's father", [])
  tab.click("New chain")
  tab.type("Seen from", "your mother’s father")
  follow(tab, "mother", [])
  expect headline(tab) == "She is your mother"
}
