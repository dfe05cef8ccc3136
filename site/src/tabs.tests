// Several tabs that are open on one family.
import test_tabs { BrowserTab, css, open_tab }
import ./interview { Interview }
import ./saving
import ./visitor {
  card_names, cards, choose, clear_family, follow, give_name, headline, is_stored, opened_with,
  pick_name, question, remove_current, remove_named, text_of,
}

with test_tabs

test "a removal can be undone after a reload, though another tab has picked a card since" {
  (first, second) = (open_tab("/"), open_tab("/"))
  for chain in ["my sister Liz", "my sister Lizz", "my brother Ben"] {
    follow(first, chain, ["Both parents"])
  }

  remove_named(first, "Lizz")
  pick_name(second, "Liz")
  first.reload()
  for expected in ["That’s you", "Lizz is your sister"] {
    first.click("Undo")
    expect headline(first) == expected
  }
}

test "after a reload, steps are undone in order, whichever tab made them" {
  (first, second) = (open_tab("/"), open_tab("/"))
  follow(first, "my mother Ines", [])
  follow(second, "my father Carl", [])
  follow(first, "my daughter Eva", [])
  second.reload()
  for left in ["You | Ines | Carl", "You | Ines"] {
    second.click("Undo")
    expect card_names(second) == left
  }

  second.click("Undo")
  expect second.is_visible("So what does that make her?") and second.is_disabled("Undo")
}

fn stored_interview(tab: BrowserTab) -> Interview {
  text = tab.stored(:local, "interview") else return Interview()
  saving.read(text) else panic("whatever the page saves can be read")
}

// A plain model, with every interview in the order that it was made, by any tab.
data Timeline { interviews: List<Interview> = [Interview()], at: Int = 0 }

fn Timeline.current(self) -> Interview { @interviews[@at] }

fn Timeline.go_on_to(edit self, next: Interview) {
  @interviews.truncate(@at + 1)
  if next == @current() { return }
  @interviews.push(next)
  @at += 1
}

// Presses Undo or Redo, which has to lead to the interview that's next in that direction.
fn Timeline.press(edit self, tab: BrowserTab, button: Str) {
  tab.click(button)
  @at += if button == "Undo" { -1 } else { 1 }
  expect stored_interview(tab) == @current()
}

type Move = add | pick | remove | undo | redo | start_over | reload
type Moves = List<(Bool, Move)> where it.size <= 12

fn make(move: Move, tab: BrowserTab, edit timeline: Timeline) {
  match move {
    :add if not question(tab).is_empty() => choose(tab, tab.texts(css(".choice-label"))[0])
    :add => follow(tab, "my son Kid{timeline.at}", [])
    :pick if not headline(tab).is_empty() =>
      tab.press_in(css(".person button", text: "You"), "enter")
    :remove if headline(tab).starts_with("Kid") => remove_current(tab)
    :undo if tab.is_enabled("Undo") => timeline.press(tab, "Undo")
    :redo if tab.is_enabled("Redo") => timeline.press(tab, "Redo")
    :start_over if tab.is_enabled("Start over") => {
      clear_family(tab)
      expect not is_stored(tab, "Kid")
      timeline.go_on_to(Interview())
    }
    :reload => tab.reload()
    else => {}
  }

  if stored_interview(tab) != timeline.current() { timeline.go_on_to(stored_interview(tab)) }
}

test "whatever two tabs do, a reload can undo back to the last Start over, and redo the rest" (
  moves: Moves,
) {
  set_time_limit(120s)
  (first, second) = (open_tab("/"), open_tab("/"))
  var timeline = Timeline {}
  make(:add, first, edit timeline)
  for (is_first, move) in moves {
    if is_first { make(move, first, edit timeline) } else { make(move, second, edit timeline) }
    if is_stored(first, "Kid") {
      expect first.is_enabled("Start over") and second.is_enabled("Start over")
    }
  }

  first.reload()
  while timeline.current() != Interview() { timeline.press(first, "Undo") }
  expect first.is_disabled("Undo")
  while timeline.at + 1 < timeline.interviews.size { timeline.press(first, "Redo") }
  expect first.is_disabled("Redo")
}

test "steps that another tab has cleared don't come back" {
  first = opened_with("my mother Ines", [])
  first.click("Undo")
  expect first.is_enabled("Redo")
  clear_family(open_tab("/"))
  expect first.is_disabled("Redo")
  follow(first, "my father Carl", [])
  expect is_stored(first, "Carl") and not is_stored(first, "Ines")
}

test "a tab can clear the steps that another has undone" {
  (first, second) = (opened_with("my mother Ines", []), open_tab("/"))
  first.click("Undo")
  clear_family(second)
  expect not is_stored(first, "Ines") and first.is_disabled("Start over")
}

test "when two tabs take turns, a reload can undo the latest 50 steps" {
  set_time_limit(120s)
  (first, second) = (opened_with("my mother", []), open_tab("/"))
  for number in 0..26 {
    give_name(first, "First {number}")
    give_name(second, "Second {number}")
  }

  first.reload()
  for _ in 0..50 { first.click("Undo") }
  expect headline(first) == "Second 0 is your mother"
}

test "after a step of its own, a tab that had fallen behind can undo the other's too" {
  (first, second) = (open_tab("/"), open_tab("/"))
  follow(first, "my mother Ines", [])
  expect second.is_disabled("Undo")
  follow(second, "my father Carl", [])
  second.click("Undo")
  expect card_names(second) == "You | Ines"
  second.click("Undo")
  for tab in [first, second] { expect tab.is_visible("So what does that make her?") }
  expect first.is_disabled("Redo") and second.is_enabled("Redo")
}

test "a tab can undo what was done before it loaded, but not what another has done since" {
  first = opened_with("my mother", [])
  first.click("father")
  second = open_tab("/")
  second.click("Undo")
  expect cards(first) == "mother" and first.is_disabled("Undo") and first.is_disabled("Redo")
  second.reload()
  second.click("Redo")
  expect cards(second) == "mother | grandfather"
}

test "two tabs build one family, and each one's link leaves the other with nothing to undo" {
  first = opened_with("mother", [])
  second = open_tab("/")
  second.click("father")
  expect cards(first) == "mother | grandfather" and first.is_disabled("Undo")
  first.click(css(".words button", text: "mother"))
  expect cards(second) == "mother | grandfather | great-grandmother" and second.is_disabled("Undo")
}

test "wherever a name is left in the storage, Start over is on offer in any tab, and clears it" {
  (first, second) = (opened_with("my mother Ines", []), open_tab("/"))
  text = first.stored(:local, "interview") else ""
  clear_family(first)
  expect first.is_disabled("Start over") and second.is_disabled("Start over")
  key = each("interview", "steps", "interview.unread", "interview.replaced")
  for tab in [first, second] { tab.store(:local, key, text[..text.size - 5]) }
  if each(false, true) { first.reload() }
  expect first.is_enabled("Start over") and second.is_enabled("Start over")
  first.set_storage_full(each(false, true))
  clear_family(first)
  expect not is_stored(first, "Ines")
  for tab in [first, second] {
    expect tab.is_disabled("Start over") and text_of(tab, ".interview .alert") == ""
  }
}

test "the dialog closes when another tab moves on to someone else" {
  tab = opened_with("mother", [])
  tab.click("Edit")
  expect tab.is_visible("Save")
  open_tab("/").click("father")
  expect cards(tab) == "mother | grandfather" and not tab.is_visible("Save")
}

test "another tab's editor closes when its person is removed" {
  first = opened_with("my daughter Eva", [])
  first.click("Edit")
  remove_named(open_tab("/"), "Eva")
  expect first.is_visible("So what does that make her?")
    and not first.is_visible("Remove this person")
}
