// Punctuation in names and chains, as a visitor types it.
import test_tabs { BrowserTab, open_tab }
import ./visitor {
  card_names, cards, complaint, follow, give_name, headline, opened_with, save_and_steps,
}

with test_tabs

const both = "Both parents"

fn verdict_on(tab: BrowserTab, chain: Str, answers: [Str] = []) -> Text {
  follow(tab, chain, answers)
  expect complaint(tab) == ""
  headline(tab)
}

test "a chain that describes someone twice, or several people, is refused" {
  tab = opened_with("my aunt Rosa's son Tom", ["Your mother’s sister", both])
  before = save_and_steps(tab)
  for (chain, mark) in [
    ("my aunt Rosa, Tom's mother", "comma"),
    ("my aunt Rosa - Tom's mother", "dash"),
    ("my sister Liz, Ann and Bea", "comma"),
    ("my aunt Rosa; Tom's mother", "semicolon"),
    ("my aunt Rosa: Tom's mother", "colon"),
  ] {
    follow(tab, chain, [])
    expect complaint(tab)
      == "A {mark} can’t be part of a name. Describe one person in one way, as in “my aunt Rosa”."
    expect save_and_steps(tab) == before
  }

  expect verdict_on(tab, "my aunt, Rosa") == "Rosa is your aunt"
  expect verdict_on(tab, "my brother Al, Jr.", [both]) == "Al, Jr. is your brother"
}

test "the marks that end a chain aren't part of a name" {
  tab = opened_with("my sister Liz!", [both])
  expect headline(tab) == "Liz is your sister"
  expect verdict_on(tab, "Liz's son!") == "He is your nephew"
  for chain in ["my sister Liz?!", "my sister Liz…", "Liz;"] {
    tab.click("New chain")
    expect verdict_on(tab, chain) == "Liz is your sister"
  }

  expect cards(tab) == "mother | father | sister | nephew"
}

test "a final stop doesn't make a second person" {
  tab = opened_with("my brother Wm.'s son", [both])
  for chain in ["my brother Wm.", "Wm.", "Wm"] {
    tab.click("New chain")
    expect verdict_on(tab, chain) == "Wm. is your brother"
  }

  expect verdict_on(tab, "my brother Tom Jr.", [both]) == "Tom Jr. is your brother"
  expect verdict_on(tab, "my brother Tom Jr") == "Tom Jr. is your brother"
  expect cards(tab) == "mother | father | brother | nephew | brother"
}

test "a chain can begin with a name that begins with a question mark, or is one" {
  tab = opened_with("my mother's father", [])
  give_name(tab, "? Smith")
  follow(tab, "my son Smith", [])
  expect verdict_on(tab, "? Smith's sister", [both]) == "She is your great-aunt"
  give_name(tab, "?")
  expect verdict_on(tab, "?'s daughter") == "She is your first cousin once removed"
  expect verdict_on(tab, "Smith") == "Smith is your son"
}

test "a card's name as it's written comes before the same name without its marks" {
  tab = opened_with("my sister Liz", [both])
  follow(tab, "my daughter", [])
  give_name(tab, "Liz?")
  expect verdict_on(tab, "Liz?") == "Liz? is your daughter"
  expect verdict_on(tab, "Liz") == "Liz is your sister"
  expect verdict_on(tab, "Liz?!") == "Liz? is your daughter"
}

// What the page saved for "my daughter Rosa, Ann's son Tom's sister Liz!", when it still took such
// names, and then Tom's removal. That left Liz's father described by way of her, a later card.
const older_save = `{"family":{"people":[{"name":"","sex":"unstated","is_implied":false},`
  + `{"name":"Rosa, Ann","sex":"female","origin":{"of":0,"kin":"child"},"is_implied":false},`
  + `{"name":"","sex":"unstated","is_implied":false},{"name":"","sex":"male","origin":{"of":4,`
  + `"kin":"parent"},"is_implied":true},{"name":"Liz!","sex":"female","origin":{"of":1,`
  + `"kin":"child"},"is_implied":false}],"pedigree":{"parents":[[],[0],[],[],[1,3]],`
  + `"levels":[2,1,0,1,0]},"facts":[{"tie":"different_people","one":1,"other":3}],"merges":[],`
  + `"removed":[2]},"chain":[],"words":[],"links":[],"trail":[0]}`

const older_steps = `3961503403 {"past":[{"family":{"people":[{"name":"","sex":"unstated",`
  + `"is_implied":false},{"name":"Rosa, Ann","sex":"female","origin":{"of":0,"kin":"child"},`
  + `"is_implied":false},{"name":"Tom","sex":"male","origin":{"of":1,"kin":"child"},`
  + `"is_implied":false},{"name":"","sex":"male","origin":{"of":2,"kin":"parent"},`
  + `"is_implied":true},{"name":"Liz!","sex":"female","origin":{"of":2,"kin":"sibling"},`
  + `"is_implied":false}],"pedigree":{"parents":[[],[0],[1,3],[],[1,3]],"levels":[2,1,0,1,0]},`
  + `"facts":[{"tie":"different_people","one":1,"other":3},{"tie":"different_people","one":2,`
  + `"other":4}],"merges":[]},"chain":[{"kin":"child","person":1},{"kin":"child","person":2},`
  + `{"kin":"sibling","person":4}],"words":[],"links":[],"trail":[4]}],"future":[]}`

test "an older save keeps its names and its steps" {
  tab = open_tab("/")
  tab.store(:local, "interview", older_save)
  tab.store(:local, "steps", older_steps)
  tab.reload()
  expect verdict_on(tab, "Rosa, Ann") == "Rosa, Ann is your daughter"
  expect verdict_on(tab, "Liz!") == "Liz! is your granddaughter"
  for _ in 0..3 { tab.click("Undo") }
  expect card_names(tab) == "You | Rosa, Ann | Tom | Liz!"
}
