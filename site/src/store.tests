// What the page does with a damaged save or a full storage.
import test_tabs { css, open_tab }
import ./visitor {
  cards, clear_family, follow, give_name, headline, is_stored, opened_with, text_of,
}

with test_tabs

test "starting over erases the copies that were set aside" {
  tab = opened_with("mother", [])
  give_name(tab, "Ines")
  text = tab.stored(:local, "interview") else ""
  tab.store(
    :local,
    "interview",
    each("{text} and damage", text.replace(`"chain"`, `"unknown":1,"chain"`)),
  )
  tab.reload()
  tab.click(css(".words button", text: "father"))
  expect tab.stored_keys(:local).any(key => key.starts_with("interview."))
  clear_family(tab)
  expect not is_stored(tab, "Ines")
}

test "starting over erases the family even if nothing more can be saved" {
  tab = opened_with("mother", [])
  give_name(tab, "Ines")
  tab.set_storage_full(true)
  expect is_stored(tab, "Ines")
  clear_family(tab)
  expect not is_stored(tab, "Ines")
  tab.click("Undo")
  expect cards(tab) == "mother"
}

test "steps that are damaged, or are another interview's, are dropped without the family" {
  tab = opened_with("my mother", [])
  stale = tab.stored(:local, "steps") else ""
  follow(tab, "father", [])
  text = tab.stored(:local, "steps") else ""
  tab.store(
    :local,
    "steps",
    each("damaged", text[..text.size - 1], text.replace("female", "male"), stale),
  )
  tab.reload()
  expect cards(tab) == "mother | grandfather" and text_of(tab, ".alert") == ""
  expect tab.is_disabled("Undo")
  follow(tab, "father", [])
  expect cards(tab) == "mother | grandfather | great-grandfather"
  tab.click("Undo")
  expect cards(tab) == "mother | grandfather"
}

test "as the storage fills up, the steps give way to the family" {
  tab = open_tab("/")
  (room, keeps_a_step) = each((2500, true), (1200, false))
  tab.store(:local, "filler", "x".repeat(5 * 1024 * 1024 - room))
  for _ in 0..8 { tab.click(css(".words button", text: "mother")) }
  tab.reload()
  expect tab.count(css(".person")) == 9 and tab.is_enabled("Undo") == keeps_a_step
  if keeps_a_step {
    tab.click("Undo")
    expect tab.count(css(".person")) == 8 and tab.is_disabled("Undo")
  }
}

test "a saved family in which someone is their own ancestor isn't loaded" {
  tab = opened_with("mother", [])
  text = tab.stored(:local, "interview") else ""
  expect text.contains("[[1],[]]")
  tab.store(:local, "interview", text.replace("[[1],[]]", "[[1],[0]]"))
  tab.reload()
  expect tab.is_visible("So what does that make her?")
}

test "a saved interview that names someone who isn't in the family isn't loaded" {
  // The husband, who is 3, has been merged into you.
  tab = opened_with("son's mother's husband's father", ["Someone else", "Yes, that’s you"])
  text = tab.stored(:local, "interview") else ""
  stranger = each(3, 7)
  (field, id) = each((`"trail":[`, 4), (`"person":`, 1), (`"other":`, 2), (`"of":`, 0))
  expect text.contains("{field}{id}")
  tab.store(:local, "interview", text.replace("{field}{id}", "{field}{stranger}"))
  tab.reload()
  expect tab.is_visible("So what does that make her?")
  tab.click(css(".words button", text: "mother"))
  expect cards(tab) == "mother"
}

test "a saved family in which someone isn't linked to you isn't loaded" {
  tab = opened_with("mother", [])
  text = tab.stored(:local, "interview") else ""
  tab.store(:local, "interview", text.replace("[[1],[]]", "[[],[]]"))
  tab.reload()
  expect tab.is_visible("So what does that make her?")
}

test "the page says when it can't read what was saved, and sets the text aside" {
  tab = opened_with("mother", [])
  expect text_of(tab, ".alert") == ""
  tab.store(:local, "interview", "damaged")
  tab.reload()
  expect text_of(tab, ".alert")
    == "The family that was saved in this browser can’t be read, so this is a fresh start."
  tab.click(css(".words button", text: "father"))
  expect text_of(tab, ".alert") == "" and tab.stored(:local, "interview.unread") == "damaged"
}

test "a damaged save can be cleared at once" {
  tab = opened_with("my sister Liz", ["Both parents"])
  text = tab.stored(:local, "interview") else ""
  tab.store(:local, "interview", text[..text.size - 5])
  tab.reload()
  expect tab.has_text(css(".alert"), "can’t be read") and tab.is_enabled("Start over")
  clear_family(tab)
  expect text_of(tab, ".alert") == "" and not is_stored(tab, "Liz")
  expect tab.is_disabled("Start over")
  tab.reload()
  expect tab.is_visible("So what does that make her?") and text_of(tab, ".alert") == ""
}

test "undoing Start over brings back the family, but not a damaged save from before it" {
  tab = opened_with("my sister Liz", ["Both parents"])
  text = tab.stored(:local, "interview") else ""
  tab.store(:local, "interview", text[..text.size - 5])
  tab.reload()
  follow(tab, "my son Tom", [])
  clear_family(tab)
  expect not is_stored(tab, "Liz") and not is_stored(tab, "Tom")
  tab.click("Undo")
  expect headline(tab) == "Tom is your son" and not is_stored(tab, "Liz")
}
