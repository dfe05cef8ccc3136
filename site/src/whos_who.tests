import json
import test_tabs { BrowserTab, css, open_tab }
import ./interviewee { tell, told }
import ./visitor { choose, follow, opened_with, text_of }

with test_tabs

const button = "Who’s who"

fn listed(tab: BrowserTab) -> List<Text> {
  tab.click(button)
  tab.texts(css(".whos-who td")).chunks(3).map(cells => cells.join(", "))
}

test "everyone who's been mentioned is listed, from whichever side is chosen" {
  tab = opened_with("my mother Ines's sister Rosa", ["Both parents"])
  follow(tab, "Rosa's husband Al", [])
  follow(tab, "Rosa's son Tom", ["Al"])
  expect listed(tab) == [
    "Ines, mother, child",
    "Rosa, aunt, niece or nephew",
    "Al, uncle by marriage, niece or nephew by marriage",
    "Tom, first cousin, first cousin",
  ]

  tab.click("Close")
  tab.type("Seen from", "Tom")
  expect listed(tab) == [
    "Ines, aunt, nephew",
    "Rosa, mother, son",
    "Al, father, son",
    "You, first cousin, first cousin",
  ]
  expect text_of(tab, ".whos-who th") == "Who | Tom’s… | Tom is their…"
}

test "the eldest come first, and words stand in for a name or tell namesakes apart" {
  expect listed(opened_with("my father John's father John's mother", [])) == [
    "John (your father’s father)’s mother, great-grandmother, great-grandchild",
    "John (your father’s father), grandfather, grandchild",
    "John (your father), father, child",
  ]
}

test "there's no list on an empty page, or while any tab has a question open" {
  tab = open_tab("/")
  expect tab.is_disabled(button)
  follow(tab, "my brother", [])
  expect tab.is_disabled(button)
  choose(tab, "Both parents")
  expect listed(tab) == ["Your brother, brother, sibling"]
  follow(open_tab("/"), "my brother", [])
  expect tab.count(css(".whos-who")) == 0 and tab.is_disabled(button)
}

test "a long list fits a phone, and is printed whole and by itself" {
  set_time_limit(120s)
  var interview = told("wife {"W".repeat(40)}", [])
  for number in 1..30 { tell(edit interview, "wife No. {number}", []) }
  tab = open_tab("/")
  tab.store(:local, "interview", json.encode(interview))
  tab.resize(360, 740)
  tab.click(button)
  expect tab.count(css(".whos-who tbody tr")) == 30
  for box in [".whos-who", ".whos-who :has(> table)"] {
    expect not tab.overflows_horizontally(css(box))
  }

  tab.click("Print")
  for is_printing in [false, true] {
    tab.set_printing(is_printing)
    for text in ["How Are We Related", "Follow", "Close", "Print"] {
      expect tab.is_visible(text) != is_printing
    }

    expect tab.is_visible(css(".whos-who tbody tr:nth-of-type(30)"))
  }
}
