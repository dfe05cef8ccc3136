// What a visitor does and sees, for the page tests.
import test_tabs { BrowserTab, TabStorageArea, css, open_tab }

pub fn follow(tab: BrowserTab, chain: Str, answers: [Str]) {
  tab.type("Or type several links", chain)
  tab.click("Follow")
  for label in answers { choose(tab, label) }
}

pub fn opened_with(chain: Str, answers: [Str]) -> BrowserTab {
  tab = open_tab("/")
  follow(tab, chain, answers)
  tab
}

pub fn choose(tab: BrowserTab, label: Str) { tab.click(css(".choice-label", text: label)) }

pub fn give_name(tab: BrowserTab, name: Str) {
  tab.click("Edit")
  tab.type("Name", name)
  tab.click("Save")
}

pub fn pick_card(tab: BrowserTab, term: Str) { tab.click(css(".person .term", text: term)) }

pub fn clear_family(tab: BrowserTab) {
  tab.click("Start over")
  tab.click("Clear it")
}

pub fn is_stored(tab: BrowserTab, word: Str) -> Bool {
  TabStorageArea.all.any(
    area => tab.stored_keys(area).any(key => (tab.stored(area, key) else "").contains(word))
  )
}

pub fn text_of(tab: BrowserTab, selector: Str) -> Text { tab.texts(css(selector)).join(" | ") }

pub fn question(tab: BrowserTab) -> Text { text_of(tab, ".question h2") }

pub fn cards(tab: BrowserTab) -> Text { text_of(tab, ".person .term") }

pub fn choices(tab: BrowserTab) -> Text { text_of(tab, ".choice-label") }
