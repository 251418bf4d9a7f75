import test_tabs { css, open_tab, wait }
import ./player { boats_in, key_in, play_first_tuesday, waiting }

with test_tabs

test "the evening sums up the day, and counts each boat's trips" {
  tab = open_tab("/")
  play_first_tuesday(tab)
  expect tab.texts(css(".summary")) == ["6 parties sailed, with 132 people. Nobody gave up."]
  expect tab.is_visible("The yard has built you the 23.")
  expect tab.has_text(
    css(".delivery"),
    "Wednesday brings 8 parties, who will wait 30 seconds each.",
  )
  expect tab.texts(css(".choice text")) == ["3", "5", "7", "11", "13", "17", "19"]
  expect tab.texts(css(".choice small"))
    == ["1 trip", "3 trips", "1 trip", "2 trips", "1 trip", "2 trips", "2 trips"]
}

test "the next day needs a twin, and opens with the last one chosen" {
  tab = open_tab("/")
  play_first_tuesday(tab)
  for _ in 0..3 { tab.press("escape") }
  expect tab.is_disabled("Open on Wednesday")
  tab.click("Twin the 3")
  tab.click("Twin the 5")
  tab.click("Open on Wednesday")
  wait(1m)
  expect boats_in(tab) == ["3", "5", "5", "7", "11", "13", "17", "19", "23"]
  expect tab.texts(css(".day > *")) == ["Wednesday", "day 2 of 6"]
  expect tab.count(css(".queue")) == 4 and tab.count(css(".blade")) == 0
}

test "a day also ends when its last party gives up" {
  tab = open_tab("/")
  tab.set_frame_rate(4)
  for pier, people in [5, 7, 3] { key_in(tab, pier, people) }
  wait(1m)
  expect tab.texts(css(".summary")) == ["3 parties sailed, with 62 people. 3 parties gave up."]
}

// Wednesday's first coach has parties of 24, 24, 20 and 12, and its second is left to give up.
test "a second evening counts only its own day" {
  set_time_limit(2m)
  tab = open_tab("/")
  play_first_tuesday(tab)
  tab.click("Twin the 5")
  tab.click("Open on Wednesday")
  for pier, people in [5, 11, 3, 5] { key_in(tab, pier, people) }
  wait(45s)
  expect tab.texts(css(".summary")) == ["4 parties sailed, with 80 people. 4 parties gave up."]
  expect tab.texts(css(".choice small"))[..2] == ["1 trip", "2 trips"]
  expect tab.is_disabled("Open on Thursday")
}

test "the rest of a double click on Open doesn't slice the party that was behind the button" {
  set_time_limit(2m)
  tab = open_tab("/")
  tab.resize(1280, 800)
  play_first_tuesday(tab)
  tab.click("Twin the 5")

  // This point is over the third pier's 20, where it would part into 13 and 7.
  tab.point_at("Open on Wednesday", 127.0, 20.0)
  for _ in 0..2 {
    tab.pointer_down()
    tab.pointer_up()
    wait(150ms)
  }

  expect waiting(tab) == ["24", "24", "20", "12"]

  // A click that's meant does slice it there.
  wait(500ms)
  tab.pointer_down()
  tab.pointer_up()
  expect waiting(tab) == ["24", "24", "12"]
}
