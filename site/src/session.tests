import test_tabs { BrowserTab, TabStorageArea, css, open_tab }
import ./visitor { cards, choose, give_name, opened_with, question, text_of }

with test_tabs

test "undo takes back a merge, and redo makes it again" {
  tab = opened_with("father's son", ["Yes, that’s you"])
  expect cards(tab) == "father"
  tab.click("Undo")
  expect question(tab) == "Is your father’s son the same person as you?"
  tab.click("Redo")
  expect cards(tab) == "father"
  tab.click("Undo")
  choose(tab, "No, someone else")
  expect tab.is_disabled("Redo")
}

test "a reload in the middle of a chain loses nothing" {
  tab = opened_with("aunt's son", ["Your father’s sister"])
  tab.reload()
  choose(tab, "Both parents")
  expect text_of(tab, ".verdict h2") == "He is your first cousin"
}

test "starting over asks first, and can be undone" {
  tab = opened_with("mother", [])
  tab.click("Start over")
  tab.press("escape")
  expect cards(tab) == "mother"
  tab.click("Start over")
  tab.click("Clear it")
  expect tab.is_visible("So what does that make her?")
  tab.click("Undo")
  expect cards(tab) == "mother"
}

fn clear_family(tab: BrowserTab) {
  tab.click("Start over")
  tab.click("Clear it")
}

fn is_stored(tab: BrowserTab, word: Str) -> Bool {
  TabStorageArea.all.any(
    area => tab.stored_keys(area).any(key => (tab.stored(area, key) else "").contains(word))
  )
}

test "starting over erases the copies that were set aside" {
  tab = opened_with("mother", [])
  give_name(tab, "Ines")
  text = tab.stored(:local, "interview") else ""
  tab.store(
    :local,
    "interview",
    each("{text} and damage", text.replace(`"chain"`, `"unknown":1,"chain"`)),
  )
  tab.reload()
  tab.click(css(".words button", text: "father"))
  expect tab.stored_keys(:local).any(key => key.starts_with("interview."))
  clear_family(tab)
  expect not is_stored(tab, "Ines")
}

test "starting over erases the family even if nothing more can be saved" {
  tab = opened_with("mother", [])
  give_name(tab, "Ines")
  tab.set_storage_full(true)
  expect is_stored(tab, "Ines")
  clear_family(tab)
  expect not is_stored(tab, "Ines")
  tab.click("Undo")
  expect cards(tab) == "mother"
}

test "two tabs build one family, and neither can undo the other's link" {
  first = opened_with("mother", [])
  second = open_tab("/")
  second.click("father")
  expect cards(first) == "mother | grandfather" and first.is_disabled("Undo")
  first.click(css(".words button", text: "mother"))
  expect cards(second) == "mother | grandfather | great-grandmother" and second.is_disabled("Undo")
}

test "a saved family in which someone is their own ancestor isn't loaded" {
  tab = opened_with("mother", [])
  text = tab.stored(:local, "interview") else ""
  expect text.contains("[[1],[]]")
  tab.store(:local, "interview", text.replace("[[1],[]]", "[[1],[0]]"))
  tab.reload()
  expect tab.is_visible("So what does that make her?")
}

test "a saved interview that names someone who isn't in the family isn't loaded" {
  // The son, who is 2, has been merged into you.
  tab = opened_with("father's son's wife", ["Yes, that’s you"])
  text = tab.stored(:local, "interview") else ""
  stranger = each(2, 7)
  (field, id) = each((`"trail":[`, 3), (`"person":`, 1), (`"other":`, 3), (`"of":`, 0))
  expect text.contains("{field}{id}")
  tab.store(:local, "interview", text.replace("{field}{id}", "{field}{stranger}"))
  tab.reload()
  expect tab.is_visible("So what does that make her?")
  tab.click(css(".words button", text: "mother"))
  expect cards(tab) == "mother"
}

test "a saved family in which someone isn't linked to you isn't loaded" {
  tab = opened_with("mother", [])
  text = tab.stored(:local, "interview") else ""
  tab.store(:local, "interview", text.replace("[[1],[]]", "[[],[]]"))
  tab.reload()
  expect tab.is_visible("So what does that make her?")
}

test "the page says when it can't read what was saved, and sets the text aside" {
  tab = opened_with("mother", [])
  expect text_of(tab, ".alert") == ""
  tab.store(:local, "interview", "damaged")
  tab.reload()
  expect text_of(tab, ".alert")
    == "The family that was saved in this browser can’t be read, so this is a fresh start."
  tab.click(css(".words button", text: "father"))
  expect text_of(tab, ".alert") == "" and tab.stored(:local, "interview.unread") == "damaged"
}
