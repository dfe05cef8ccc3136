// Whom a chain reaches on the page, once people have been mentioned or named.
import test_tabs { BrowserTab, css, open_tab }
import ./saving
import ./visitor {
  card_names, cards, choices, choose, follow, give_name, headline, opened_with, propose_merge,
  question, text_of,
}

with test_tabs

test "a name goes to the brother who's picked, or else to a new one" {
  tab = opened_with("my brother", ["Both parents"])
  follow(tab, "my brother Ben", [])
  expect question(tab) == "Who is your brother?" and text_of(tab, ".waiting") == "brother Ben"
  choose(tab, "Your brother")
  expect headline(tab) == "Ben is your brother" and cards(tab) == "mother | father | brother"
  tab.click("Undo")
  for answer in ["Someone else", "Both parents"] {
    tab.reload()
    choose(tab, answer)
  }

  expect cards(tab) == "mother | father | brother | brother" and card_names(tab) == "You | Ben"
  expect propose_merge(tab, "your brother")
    == "You said earlier that your brother and Ben are different people."
  expect tab.is_enabled("Make them one person")
}

test "a Someone else for a whole word outlasts each reload on the way to the new cousin" {
  tab = opened_with("my mother's sister Rosa's son Tom", ["Both parents"])
  follow(tab, "my cousin", ["Someone else"])
  tab.reload()
  for answer in ["Your mother’s sibling’s child", "Someone else"] { choose(tab, answer) }
  tab.reload()
  choose(tab, "Both parents")
  expect headline(tab) == "They are your first cousin"
  expect propose_merge(tab, "Tom")
    == "You said earlier that Tom and your cousin are different people."
  expect tab.is_enabled("Make them one person")
}

test "a shared name merges nobody" {
  tab = opened_with("my father Carl", [])
  follow(tab, "my mother's husband Carl", [])
  expect question(tab) == "Is Carl (your mother’s husband) the same person as Carl (your father)?"
  choose(tab, "Yes, that’s Carl (your father)")
  expect headline(tab) == "Carl is your father" and card_names(tab) == "You | Carl"
  tab.click("Undo")
  choose(tab, "No, someone else")
  expect cards(tab) == "father | mother | stepfather" and card_names(tab) == "You | Carl | Carl"
}

test "a mother is offered whatever her name, and keeps both" {
  tab = opened_with("my mother Margaret", [])
  follow(tab, "my mother", [])
  expect headline(tab) == "Margaret is your mother" and cards(tab) == "mother"
  follow(tab, "my mother Peggy", [])
  expect choices(tab) == "Margaret | Someone else"
  if each(true, false) {
    choose(tab, "Margaret")
    expect card_names(tab) == "You | Margaret / Peggy"
    follow(tab, "Peggy's father", [])
    expect headline(tab) == "He is your grandfather"
  } else {
    choose(tab, "Someone else")
    expect cards(tab) == "mother | mother"
    follow(tab, "my mother", [])
    expect choices(tab) == "Margaret | Peggy | Neither parent"
  }
}

test "two who fit and share the name are offered, with those who have none" {
  tab = opened_with("my wife Ann", [])
  follow(tab, "my wife Bea", [])
  follow(tab, "my wife", ["Someone else"])
  follow(tab, "my wife ANN", [])
  expect headline(tab) == "Ann is your wife" and tab.count(css(".person")) == 4
  follow(tab, "my wife", ["Someone else"])
  give_name(tab, "Ann")
  follow(tab, "my wife Ann", [])
  expect choices(tab)
    == "Ann (your wife) | Your wife (no. 3) | Ann (your wife (no. 4)) | Someone else"
}

test "a word with a capital is a name only where a name can stand" {
  tab = opened_with("My Mother's Sister", ["Both parents"])
  expect headline(tab) == "She is your aunt" and card_names(tab) == "You"
  follow(tab, "my aunt Nan", ["Your mother’s sister"])
  expect headline(tab) == "Nan is your aunt"
  follow(tab, "Nan's son", [])
  expect headline(tab) == "He is your first cousin"
}

fn with_ten_chains() -> BrowserTab {
  chains: List<(Str, List<Str>, Str)> = [
    ("my mother Ines's sister Rosa", ["Both parents"], "Rosa is your aunt"),
    ("Rosa's husband Al", [], "Al is your uncle by marriage"),
    ("Rosa's son Tom", ["Al"], "Tom is your first cousin"),
    ("Rosa's daughter Eva", ["Al"], "Eva is your first cousin"),
    ("my father Carl's brother Dan", ["Both parents"], "Dan is your uncle"),
    ("Dan's wife Joy", [], "Joy is your aunt by marriage"),
    ("Dan's son Max", ["Joy"], "Max is your first cousin"),
    ("my sister Liz", ["Both parents"], "Liz is your sister"),
    ("Liz's daughter Amy", [], "Amy is your niece"),
    ("Ines's mother Vera's brother Otto", ["Both parents"], "Otto is your great-uncle"),
  ]

  tab = open_tab("/")
  for (chain, answers, expected) in chains {
    follow(tab, chain, answers)
    expect headline(tab) == expected
  }

  tab
}

test "ten chains take seven questions, and coming back to anyone changes nothing" {
  set_time_limit(120s)
  tab = with_ten_chains()

  // There are 14 people, three more grandparents, and Vera's parents.
  expect tab.count(css(".person")) == 19
  before = saving.read(tab.stored(:local, "interview") else "") else panic("it's been saved")

  follow(tab, "my aunt ROSA's son Tom", [])
  expect headline(tab) == "Tom is your first cousin"
  follow(tab, "Tom's cousin Liz", [])
  expect headline(tab) == "Liz is your sister"
  tab.click("Undo")
  expect headline(tab) == "Tom is your first cousin"

  for (chain, title, offered, picked) in [
    ("my mother's sister", "Who is Ines’s sister?", "Rosa", "Rosa"),
    ("my aunt", "Who is your aunt?", "Rosa | Joy", "Joy"),
    ("my cousin", "Who is your cousin?", "Tom | Eva | Max", "Max"),
  ] {
    follow(tab, chain, [])
    expect question(tab) == title and choices(tab) == "{offered} | Someone else"
    choose(tab, picked)
    expect headline(tab).starts_with("{picked} is your ")
  }

  expect saving.read(tab.stored(:local, "interview") else "")?.family == before.family
}

test "a chain that begins with a shared name asks who is meant" {
  tab = opened_with("my father John's father John", [])
  expect question(tab) == "" and card_names(tab) == "You | John | John"
  follow(tab, "John's sister Mary Ann O'Neil", [])
  tab.reload()
  expect text_of(tab, ".chain p") == "John’s sister Mary Ann O'Neil"
  expect question(tab) == "Which John do you mean?"
  expect choices(tab) == "John (your father) | John (your father’s father)"
  choose(tab, "John (your father’s father)")
  choose(tab, "Both parents")
  expect headline(tab) == "Mary Ann O'Neil is your great-aunt"
  for _ in 0..3 { tab.click("Undo") }
  expect headline(tab) == "John is your grandfather"
}
