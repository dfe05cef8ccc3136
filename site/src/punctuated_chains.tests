// Punctuation in names and chains, as a visitor types it.
import test_tabs { open_tab }
import ./visitor { card_names, cards, follow, give_name, headline, headline_for, opened_with }

with test_tabs

const both = "Both parents"

test "the marks that end a chain aren't part of a name" {
  tab = opened_with("my sister Liz!", [both])
  expect headline(tab) == "Liz is your sister"
  expect headline_for(tab, "Liz's son!") == "He is your nephew"
  for chain in ["my sister Liz?!", "my sister Liz…", "Liz;"] {
    tab.click("New chain")
    expect headline_for(tab, chain) == "Liz is your sister"
  }

  expect cards(tab) == "mother | father | sister | nephew"
}

test "a final stop doesn't make a second person" {
  tab = opened_with("my brother Wm.'s son", [both])
  for chain in ["my brother Wm.", "Wm.", "Wm"] {
    tab.click("New chain")
    expect headline_for(tab, chain) == "Wm. is your brother"
  }

  expect headline_for(tab, "my brother Tom Jr.", [both]) == "Tom Jr. is your brother"
  expect headline_for(tab, "my brother Tom Jr") == "Tom Jr. is your brother"
  expect cards(tab) == "mother | father | brother | nephew | brother"
}

test "a chain can begin with a name that begins with a question mark, or is one" {
  tab = opened_with("my mother's father", [])
  give_name(tab, "? Smith")
  follow(tab, "my son Smith", [])
  expect headline_for(tab, "? Smith's sister", [both]) == "She is your great-aunt"
  give_name(tab, "?")
  expect headline_for(tab, "?'s daughter") == "She is your first cousin once removed"
  expect headline_for(tab, "Smith") == "Smith is your son"
}

test "a card's name as it's written comes before the same name without its marks" {
  tab = opened_with("my sister Liz", [both])
  follow(tab, "my daughter", [])
  give_name(tab, "Liz?")
  expect headline_for(tab, "Liz?") == "Liz? is your daughter"
  expect headline_for(tab, "Liz") == "Liz is your sister"
  expect headline_for(tab, "Liz?!") == "Liz? is your daughter"
}

// What the page saved for "my daughter Rosa, Ann's son Tom's sister Liz!", when it still took such
// names, and then Tom's removal. That left Liz's father described by way of her, a later card.
const older_save = `{"family":{"people":[{"name":"","sex":"unstated","is_implied":false},`
  + `{"name":"Rosa, Ann","sex":"female","origin":{"of":0,"kin":"child"},"is_implied":false},`
  + `{"name":"","sex":"unstated","is_implied":false},{"name":"","sex":"male","origin":{"of":4,`
  + `"kin":"parent"},"is_implied":true},{"name":"Liz!","sex":"female","origin":{"of":1,`
  + `"kin":"child"},"is_implied":false}],"pedigree":{"parents":[[],[0],[],[],[1,3]],`
  + `"levels":[2,1,0,1,0]},"facts":[{"tie":"different_people","one":1,"other":3}],"merges":[],`
  + `"removed":[2]},"chain":[],"words":[],"links":[],"trail":[0]}`

const older_steps = `3961503403 {"past":[{"family":{"people":[{"name":"","sex":"unstated",`
  + `"is_implied":false},{"name":"Rosa, Ann","sex":"female","origin":{"of":0,"kin":"child"},`
  + `"is_implied":false},{"name":"Tom","sex":"male","origin":{"of":1,"kin":"child"},`
  + `"is_implied":false},{"name":"","sex":"male","origin":{"of":2,"kin":"parent"},`
  + `"is_implied":true},{"name":"Liz!","sex":"female","origin":{"of":2,"kin":"sibling"},`
  + `"is_implied":false}],"pedigree":{"parents":[[],[0],[1,3],[],[1,3]],"levels":[2,1,0,1,0]},`
  + `"facts":[{"tie":"different_people","one":1,"other":3},{"tie":"different_people","one":2,`
  + `"other":4}],"merges":[]},"chain":[{"kin":"child","person":1},{"kin":"child","person":2},`
  + `{"kin":"sibling","person":4}],"words":[],"links":[],"trail":[4]}],"future":[]}`

test "an older save keeps its names and its steps" {
  tab = open_tab("/")
  tab.store(:local, "interview", older_save)
  tab.store(:local, "steps", older_steps)
  tab.reload()
  expect headline_for(tab, "Rosa, Ann") == "Rosa, Ann is your daughter"
  expect headline_for(tab, "Liz!") == "Liz! is your granddaughter"
  for _ in 0..3 { tab.click("Undo") }
  expect card_names(tab) == "You | Rosa, Ann | Tom | Liz!"
}
