// Punctuation in names and chains, as a visitor types it.
import test_tabs
import ./visitor {
  card_names, cards, choose, complaint, follow, give_name, headline, headline_for, opened_with,
  question,
}

with test_tabs

const both = "Both parents"

test "the marks that end a chain aren't part of a name" {
  tab = opened_with("my sister Liz!", [both])
  expect headline(tab) == "Liz is your sister"
  expect headline_for(tab, "Liz's son!") == "He is your nephew"
  for chain in ["my sister Liz?!", "my sister Liz…", "Liz;"] {
    tab.click("New chain")
    expect headline_for(tab, chain) == "Liz is your sister"
  }

  expect cards(tab) == "mother | father | sister | nephew"
}

test "a final stop doesn't make a second person" {
  tab = opened_with("my brother Wm.'s son", [both])
  for chain in ["my brother Wm.", "Wm.", "Wm"] {
    tab.click("New chain")
    expect headline_for(tab, chain) == "Wm. is your brother"
  }

  expect headline_for(tab, "my brother Tom Jr.", [both]) == "Tom Jr. is your brother"
  expect headline_for(tab, "my brother Tom Jr") == "Tom Jr. is your brother"
  expect cards(tab) == "mother | father | brother | nephew | brother"
}

test "a chain can begin with a name that begins with a question mark, or is one" {
  tab = opened_with("my mother's father", [])
  give_name(tab, "? Smith")
  follow(tab, "my son Smith", [])
  expect headline_for(tab, "? Smith's sister", [both]) == "She is your great-aunt"
  give_name(tab, "?")
  expect headline_for(tab, "?'s daughter") == "She is your first cousin once removed"
  expect headline_for(tab, "Smith") == "Smith is your son"
}

test "a card's name as it's written comes before the same name without its marks" {
  tab = opened_with("my sister Liz", [both])
  follow(tab, "my daughter", [])
  give_name(tab, "Liz?")
  expect headline_for(tab, "Liz?") == "Liz? is your daughter"
  expect headline_for(tab, "Liz") == "Liz is your sister"
  expect headline_for(tab, "Liz?!") == "Liz? is your daughter"
}

test "an apostrophe after a name's s goes on to the next link" {
  name = each("James", "JAMES")
  tab = opened_with("my brother {name}{each("'", "’")} son", ["Both parents"])
  expect headline(tab) == "He is your nephew" and card_names(tab) == "You | {name}"
}

test "an apostrophe after the s of a name that's on a card leads to that card" {
  tab = opened_with("my mother Ines", [])
  follow(tab, "Ines' sister Rosa", ["Both parents"])
  expect headline(tab) == "Rosa is your aunt"
  drawn = cards(tab)
  follow(tab, "my mother Ines’ sister Rosa", [])
  expect headline(tab) == "Rosa is your aunt"
  expect cards(tab) == drawn and card_names(tab) == "You | Ines | Rosa"
  follow(tab, "Carlos' son", [])
  expect complaint(tab) == "Nobody is called Carlos yet."
}

test "several names in one chain can end with an apostrophe" {
  tab = opened_with("my father Charles' mother Agnes' brother Otto", ["Both parents"])
  expect headline(tab) == "Otto is your great-uncle"
  expect card_names(tab) == "You | Charles | Agnes | Otto"
}

test "a shared name that ends with an apostrophe asks who is meant" {
  tab = opened_with("my father James' father James", [])
  expect question(tab) == "" and card_names(tab) == "You | James | James"
  follow(tab, "James' sister", [])
  expect question(tab) == "Which James do you mean?"
  choose(tab, "James (your father’s father)")
  choose(tab, "Both parents")
  expect headline(tab) == "She is your great-aunt"
}

test "a name keeps its other apostrophes, and its words that only look like relatives" {
  tab = opened_with(
    "my wife Maria de la Cruz's father Son Minh's father Lil' Joe's mother Bess O'Shea",
    [],
  )
  expect headline(tab) == "Bess O'Shea is your great-grandmother-in-law"
  expect card_names(tab) == "You | Maria de la Cruz | Son Minh | Lil' Joe | Bess O'Shea"
  follow(tab, "my son Jason Anderson", ["Maria de la Cruz"])
  expect headline(tab) == "Jason Anderson is your son"
}

test "Edit takes a name that reads like a chain, and a chain can begin with it" {
  tab = opened_with("my brother", ["Both parents"])
  give_name(tab, "James' son")
  tab.reload()
  expect card_names(tab) == "You | James' son"
  follow(tab, "James' son's wife", [])
  expect headline(tab) == "She is your sister-in-law"
}
