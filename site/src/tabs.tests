// Tests of a browser's one week, in several tabs.
import test_tabs { BrowserTab, css, open_tab, wait }
import ./player { key_in, open_quick_tab, waiting }

with test_tabs

const moved_on = "Play has moved on in another tab or page."

// The day, the people carried and whether it's practice, and then the pause screen's number.
fn standing(tab: BrowserTab) -> List<Text> {
  tab.texts(css(".day b, .carried b, .practice, .week-number"))
}

// Opens a tab in front of this one.
fn open_over(tab: BrowserTab, address: Str) -> BrowserTab {
  tab.hide()
  opened = open_tab(address)
  opened.set_frame_rate(4)
  opened
}

fn switch(from: BrowserTab, to: BrowserTab) {
  from.hide()
  to.show()
}

test "a tab that was left running catches up with the week that was chosen in another" {
  first = open_quick_tab()
  key_in(first, 0, 5)
  second = open_over(first, "/?week=1742")
  second.click("Abandon it")
  for pier, people in [11, 3] { key_in(second, pier, people) }
  second.press("p")
  wait(1m)
  switch(second, first)
  wait(2s)
  expect standing(first) == ["Tuesday", "44", "Week 1742"] and waiting(first) == ["26"]
  expect first.is_visible(moved_on)
  first.close()
  second.show()
  second.reload()
  expect standing(second) == ["Tuesday", "44", "Week 1742"] and waiting(second) == ["26"]
}

test "cancelling a link's question gives the week as another tab has left it" {
  first = open_quick_tab()
  key_in(first, 0, 5)
  second = open_over(first, "/?week=7")
  switch(second, first)
  for (pier, people) in [(1, 7), (2, 3)] { key_in(first, pier, people) }
  first.close()
  second.show()
  second.click("Cancel")
  expect standing(second) == ["Tuesday", "62", "Week 2096"] and second.is_visible(moved_on)
  second.click("Back to the lake")
  wait(2s)
  second.reload()
  expect standing(second) == ["Tuesday", "62", "Week 2096"]
}

test "a first slice in a link's tab asks about the week that another has begun since" {
  first = open_quick_tab(address: "/?week=1742")
  second = open_over(first, "/")
  key_in(second, 0, 5)
  second.press("p")
  kept = second.stored(:local, "week")
  switch(second, first)
  key_in(first, 0, 11)
  expect first.is_visible("Abandon this week for week 1742?") and first.is_visible(moved_on)
  expect first.stored(:local, "week") == kept
  first.click("Cancel")
  expect standing(first) == ["Tuesday", "24", "Week 2096"] and waiting(first) == ["18", "20"]
}
