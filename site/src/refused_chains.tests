// Typed chains that the page won't follow.
import test_tabs { css, open_tab }
import ./visitor {
  cards, complaint, follow, headline, headline_for, opened_with, save_and_steps, text_of,
}

with test_tabs

test "a word that isn't known is pointed out, and nothing is added" {
  tab = opened_with("my mother's dentist", [])
  expect tab.has_text(css(".phrase [role=alert]"), "I don’t know “dentist”.")
  expect tab.value("Or type several links") == "my mother's dentist"
  follow(tab, " ", [])
  expect tab.has_text(css(".phrase [role=alert]"), "Type at least one relative")
  follow(tab, "my mother's dad", [])
  expect cards(tab) == "mother | grandfather" and tab.count(css(".phrase [role=alert]")) == 0
}

test "a chain with no relative is refused, and marks in front don't change where one starts" {
  tab = opened_with("my wife", [])
  for chain in ["my", "my!", "?!"] {
    follow(tab, chain, [])
    expect complaint(tab) == "Type at least one relative, such as “husband’s niece”."
    expect text_of(tab, ".chain p") == "My wife"
  }

  follow(tab, "... father?", [])
  expect headline(tab) == "He is your father-in-law"
  follow(tab, "... my father?", [])
  expect headline(tab) == "He is your father"
}

test "a chain that's refused changes nothing" {
  (chain, hint) = each(
    ("Zed's son", "Nobody is called Zed yet."),
    ("my aunt rosa", "Names need a capital"),
    ("my cousin once removed", "I don’t know “once”."),
    ("my mother Ines's son Wolfeschlegelsteinhausenbergerdorff the Younger", "40 characters"),
  )
  tab = opened_with(chain, [])
  expect tab.has_text(css(".phrase [role=alert]"), hint)
  expect tab.is_visible("So what does that make her?") and tab.is_disabled("Undo")
}

test "a name with a relative or 'removed' in it is refused" {
  hint = "Use ’s between links, as in “my aunt Rosa’s son”."
  tab = open_tab("/")
  for (chain, message) in [
    ("my sister Rosas son", Text("“son” can’t be part of a name. {hint}")),
    ("my sister Rosas son's wife", "“son” can’t be part of a name. {hint}"),
    ("my sister Liz and her husband Bob", "“husband” can’t be part of a name. {hint}"),
    ("my cousin Tom once removed", "“removed” can’t be part of a name."),
    ("My Cousin Once Removed", "“Removed” can’t be part of a name."),
  ] {
    follow(tab, chain, [])
    expect complaint(tab) == message
  }

  expect tab.is_visible("So what does that make her?") and tab.is_disabled("Undo")
}

test "a chain that describes someone twice, or several people, is refused" {
  tab = opened_with("my aunt Rosa's son Tom", ["Your mother’s sister", "Both parents"])
  before = save_and_steps(tab)
  for (chain, mark) in [
    ("my aunt Rosa, Tom's mother", "comma"),
    ("my aunt Rosa - Tom's mother", "dash"),
    ("my sister Liz, Ann and Bea", "comma"),
    ("my aunt Rosa; Tom's mother", "semicolon"),
    ("my aunt Rosa: Tom's mother", "colon"),
  ] {
    follow(tab, chain, [])
    expect complaint(tab)
      == "A {mark} can’t be part of a name. Describe one person in one way, as in “my aunt Rosa”."
    expect save_and_steps(tab) == before
  }

  expect headline_for(tab, "my aunt, Rosa") == "Rosa is your aunt"
  expect headline_for(tab, "my brother Al, Jr.", ["Both parents"]) == "Al, Jr. is your brother"
}

test "a chain that's refused at its last link leaves the family and its steps as they were" {
  tab = opened_with("my mother Ines", [])
  follow(tab, "my father Carl", [])
  tab.click("Undo")
  before = save_and_steps(tab)
  follow(tab, "{each("my mother Peggy's", "Ines'", "husband's")} sister Rosas son", [])
  expect tab.has_text(css(".phrase [role=alert]"), "“son” can’t be part of a name.")
  expect save_and_steps(tab) == before
  expect headline(tab) == "Ines is your mother" and tab.is_enabled("Redo")
}
