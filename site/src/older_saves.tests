// Text that earlier builds of the page stored, which has to open as it did.
import test_tabs { BrowserTab, open_tab }
import ./visitor { card_names, cards, headline, headline_for, propose_merge, question }

with test_tabs

fn opened_on(save: Str, steps: Str = "") -> BrowserTab {
  tab = open_tab("/")
  tab.store(:local, "interview", save)
  if not steps.is_empty() { tab.store(:local, "steps", steps) }
  tab.reload()
  tab
}

// What the page saved for "my mother" and then "my mother's father", when it still asked who she
// is.
const save_with_dropped_question = `{"family":{"people":[{"name":"","sex":"unstated",`
  + `"is_implied":false},{"name":"","sex":"female","origin":{"of":0,"kin":"parent"},`
  + `"is_implied":false}],"pedigree":{"parents":[[1],[]],"levels":[0,1]},"facts":[],"merges":[]},`
  + `"chain":[],"words":[{"kin":"parent","sex":"female"},{"kin":"parent","sex":"male"}],`
  + `"links":[{"step":"parent","sex":"female"}],"trail":[0]}`

const steps_with_dropped_question = `3889323559 {"past":[{"family":{"people":[{"name":"",`
  + `"sex":"unstated","is_implied":false}],"pedigree":{"parents":[[]],"levels":[0]},"facts":[],`
  + `"merges":[]},"chain":[],"words":[],"links":[],"trail":[0]},{"family":{"people":[{"name":"",`
  + `"sex":"unstated","is_implied":false},{"name":"","sex":"female","origin":{"of":0,`
  + `"kin":"parent"},"is_implied":false}],"pedigree":{"parents":[[1],[]],"levels":[0,1]},`
  + `"facts":[],"merges":[]},"chain":[{"kin":"parent","person":1}],"words":[],"links":[],`
  + `"trail":[1]}],"future":[]}`

test "an older save keeps its steps, and goes on past a question that's no longer asked" {
  tab = opened_on(save_with_dropped_question, steps_with_dropped_question)
  expect cards(tab) == "mother | grandfather" and question(tab) == ""
  tab.click("Undo")
  expect cards(tab) == "mother" and tab.is_enabled("Undo")
  tab.reload()
  tab.click("Redo")
  expect headline(tab) == "He is your grandfather"
}

// What the page saved for "my brother", and then "my mother's son" with the answer "Someone else",
// when that was still stored as `different_people`.
const save_with_unmarked_no =
  `{"family":{"people":[{"name":"","sex":"unstated","is_implied":false},`
    + `{"name":"","sex":"female","origin":{"of":0,"kin":"parent"},"is_implied":false},`
    + `{"name":"","sex":"male","origin":{"of":0,"kin":"parent"},"is_implied":true},`
    + `{"name":"","sex":"male","origin":{"of":0,"kin":"sibling"},"is_implied":false},`
    + `{"name":"","sex":"male","origin":{"of":1,"kin":"child"},"is_implied":false}],`
    + `"pedigree":{"parents":[[1,2],[],[],[1,2],[1,2]],"levels":[0,1,1,0,0]},`
    + `"facts":[{"tie":"different_people","one":1,"other":2},`
    + `{"tie":"different_people","one":0,"other":3},{"tie":"different_people","one":0,"other":4},`
    + `{"tie":"different_people","one":3,"other":4}],"merges":[]},`
    + `"chain":[{"kin":"parent","person":1},{"kin":"child","person":4}],`
    + `"words":[],"links":[],"trail":[4]}`

test "an older save loads as it is, and its No can be taken back, though not its sibling" {
  tab = opened_on(save_with_unmarked_no)
  expect cards(tab) == "mother | father | brother | brother" and question(tab) == ""
  expect tab.is_disabled("Undo") and tab.stored(:local, "interview") == save_with_unmarked_no
  expect propose_merge(tab, "your brother")
    == "You said earlier that your brother and your mother’s son are different people."
  tab.click("Make them one person")
  expect propose_merge(tab, "you") == "That goes against something you’ve already said."
}

// What the page saved for "my daughter Rosa, Ann's son Tom's sister Liz!", when it still took such
// names, and then Tom's removal. That left Liz's father described by way of her, a later card.
const save_with_punctuated_names =
  `{"family":{"people":[{"name":"","sex":"unstated","is_implied":false},`
    + `{"name":"Rosa, Ann","sex":"female","origin":{"of":0,"kin":"child"},"is_implied":false},`
    + `{"name":"","sex":"unstated","is_implied":false},{"name":"","sex":"male","origin":{"of":4,`
    + `"kin":"parent"},"is_implied":true},{"name":"Liz!","sex":"female","origin":{"of":1,`
    + `"kin":"child"},"is_implied":false}],"pedigree":{"parents":[[],[0],[],[],[1,3]],`
    + `"levels":[2,1,0,1,0]},"facts":[{"tie":"different_people","one":1,"other":3}],"merges":[],`
    + `"removed":[2]},"chain":[],"words":[],"links":[],"trail":[0]}`

const steps_with_punctuated_names =
  `3961503403 {"past":[{"family":{"people":[{"name":"","sex":"unstated",`
    + `"is_implied":false},{"name":"Rosa, Ann","sex":"female","origin":{"of":0,"kin":"child"},`
    + `"is_implied":false},{"name":"Tom","sex":"male","origin":{"of":1,"kin":"child"},`
    + `"is_implied":false},{"name":"","sex":"male","origin":{"of":2,"kin":"parent"},`
    + `"is_implied":true},{"name":"Liz!","sex":"female","origin":{"of":2,"kin":"sibling"},`
    + `"is_implied":false}],"pedigree":{"parents":[[],[0],[1,3],[],[1,3]],"levels":[2,1,0,1,0]},`
    + `"facts":[{"tie":"different_people","one":1,"other":3},{"tie":"different_people","one":2,`
    + `"other":4}],"merges":[]},"chain":[{"kin":"child","person":1},{"kin":"child","person":2},`
    + `{"kin":"sibling","person":4}],"words":[],"links":[],"trail":[4]}],"future":[]}`

test "an older save keeps its names and its steps" {
  tab = opened_on(save_with_punctuated_names, steps_with_punctuated_names)
  expect headline_for(tab, "Rosa, Ann") == "Rosa, Ann is your daughter"
  expect headline_for(tab, "Liz!") == "Liz! is your granddaughter"
  for _ in 0..3 { tab.click("Undo") }
  expect card_names(tab) == "You | Rosa, Ann | Tom | Liz!"
}
