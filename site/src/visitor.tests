// What a visitor does and sees, for the page tests.
import test_tabs { BrowserTab, TabStorageArea, css, open_tab }

pub fn follow(tab: BrowserTab, chain: Str, answers: [Str]) {
  tab.type("Or type several links", chain)
  tab.click("Follow")
  for label in answers { choose(tab, label) }
}

pub fn opened_with(chain: Str, answers: [Str]) -> BrowserTab {
  tab = open_tab("/")
  follow(tab, chain, answers)
  tab
}

pub fn choose(tab: BrowserTab, label: Str) { tab.click(css(".choice-label", text: label)) }

pub fn give_name(tab: BrowserTab, name: Str) {
  tab.click("Edit")
  tab.type("Name", name)
  tab.click("Save")
}

pub fn pick_card(tab: BrowserTab, term: Str) { tab.click(css(".person .term", text: term)) }

pub fn pick_name(tab: BrowserTab, name: Str) { tab.click(css(".person strong", text: name)) }

pub fn edit_named(tab: BrowserTab, name: Str) {
  pick_name(tab, name)
  tab.click("Edit")
}

// Removes the person at the end of the chain.
pub fn remove_current(tab: BrowserTab) {
  tab.click("Edit")
  tab.click("Remove this person")
}

pub fn remove_named(tab: BrowserTab, name: Str) {
  pick_name(tab, name)
  remove_current(tab)
}

// Returns the note by each button of the merge form, once Edit is open.
pub fn pick_same_person(tab: BrowserTab, other: Str) -> Text {
  tab.type("The same person as", other)
  text_of(tab, ".merge-form [role=status]")
}

pub fn propose_merge(tab: BrowserTab, other: Str) -> Text {
  tab.click("Edit")
  pick_same_person(tab, other)
}

pub fn clear_family(tab: BrowserTab) {
  tab.click("Start over")
  tab.click("Clear it")
}

pub fn is_stored(tab: BrowserTab, word: Str) -> Bool {
  TabStorageArea.all.any(
    area => tab.stored_keys(area).any(key => (tab.stored(area, key) else "").contains(word))
  )
}

pub fn save_and_steps(tab: BrowserTab) -> (Text?, Text?) {
  (tab.stored(:local, "interview"), tab.stored(:local, "steps"))
}

pub fn text_of(tab: BrowserTab, selector: Str) -> Text { tab.texts(css(selector)).join(" | ") }

pub fn question(tab: BrowserTab) -> Text { text_of(tab, ".question h2") }

pub fn cards(tab: BrowserTab) -> Text { text_of(tab, ".person .term") }

pub fn choices(tab: BrowserTab) -> Text { text_of(tab, ".choice-label") }

pub fn card_names(tab: BrowserTab) -> Text { text_of(tab, ".person strong") }

// The sentence that gives the term, such as "Rosa is your aunt".
pub fn headline(tab: BrowserTab) -> Text { text_of(tab, ".verdict h2") }

// Why the typed chain wasn't followed.
pub fn complaint(tab: BrowserTab) -> Text { text_of(tab, ".phrase [role=alert]") }

// Follows a chain, which mustn't be refused.
pub fn headline_for(tab: BrowserTab, chain: Str, answers: [Str] = []) -> Text {
  follow(tab, chain, answers)
  expect complaint(tab) == ""
  headline(tab)
}
