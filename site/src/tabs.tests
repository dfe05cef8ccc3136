// Several tabs that are open on one family.
import test_tabs { BrowserTab, css, open_tab }
import ./visitor { follow, text_of }

with test_tabs

fn verdict(tab: BrowserTab) -> Text { text_of(tab, ".verdict h2") }

fn names(tab: BrowserTab) -> Text { text_of(tab, ".person strong") }

test "a removal can be undone after a reload, though another tab has picked a card since" {
  (first, second) = (open_tab("/"), open_tab("/"))
  for chain in ["my sister Liz", "my sister Lizz", "my brother Ben"] {
    follow(first, chain, ["Both parents"])
  }

  first.click(css(".person strong", text: "Lizz"))
  for button in ["Edit", "Remove this person"] { first.click(button) }
  second.click(css(".person strong", text: "Liz"))
  first.reload()
  for expected in ["That’s you", "Lizz is your sister"] {
    first.click("Undo")
    expect verdict(first) == expected
  }
}

test "after a reload, steps are undone in order, whichever tab made them" {
  (first, second) = (open_tab("/"), open_tab("/"))
  follow(first, "my mother Ines", [])
  follow(second, "my father Carl", [])
  follow(first, "my daughter Eva", [])
  second.reload()
  for left in ["You | Ines | Carl", "You | Ines"] {
    second.click("Undo")
    expect names(second) == left
  }

  second.click("Undo")
  expect second.is_visible("So what does that make her?") and second.is_disabled("Undo")
}
