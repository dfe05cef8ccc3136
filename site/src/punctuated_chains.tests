// Punctuation in names and chains, as a visitor types it.
import test_tabs
import ./visitor { cards, follow, give_name, headline, headline_for, opened_with }

with test_tabs

const both = "Both parents"

test "the marks that end a chain aren't part of a name" {
  tab = opened_with("my sister Liz!", [both])
  expect headline(tab) == "Liz is your sister"
  expect headline_for(tab, "Liz's son!") == "He is your nephew"
  for chain in ["my sister Liz?!", "my sister Liz…", "Liz;"] {
    tab.click("New chain")
    expect headline_for(tab, chain) == "Liz is your sister"
  }

  expect cards(tab) == "mother | father | sister | nephew"
}

test "a final stop doesn't make a second person" {
  tab = opened_with("my brother Wm.'s son", [both])
  for chain in ["my brother Wm.", "Wm.", "Wm"] {
    tab.click("New chain")
    expect headline_for(tab, chain) == "Wm. is your brother"
  }

  expect headline_for(tab, "my brother Tom Jr.", [both]) == "Tom Jr. is your brother"
  expect headline_for(tab, "my brother Tom Jr") == "Tom Jr. is your brother"
  expect cards(tab) == "mother | father | brother | nephew | brother"
}

test "a chain can begin with a name that begins with a question mark, or is one" {
  tab = opened_with("my mother's father", [])
  give_name(tab, "? Smith")
  follow(tab, "my son Smith", [])
  expect headline_for(tab, "? Smith's sister", [both]) == "She is your great-aunt"
  give_name(tab, "?")
  expect headline_for(tab, "?'s daughter") == "She is your first cousin once removed"
  expect headline_for(tab, "Smith") == "Smith is your son"
}

test "a card's name as it's written comes before the same name without its marks" {
  tab = opened_with("my sister Liz", [both])
  follow(tab, "my daughter", [])
  give_name(tab, "Liz?")
  expect headline_for(tab, "Liz?") == "Liz? is your daughter"
  expect headline_for(tab, "Liz") == "Liz is your sister"
  expect headline_for(tab, "Liz?!") == "Liz? is your daughter"
}
