import test_tabs { BrowserTab, becomes_true, css, wait }
import ./player {
  key_in, lose_first_tuesday, open_quick_tab, play_careless_wednesday, play_tuesday_but_one,
  review_column, stars,
}

with test_tabs

const tuesday_way: List<Text> = ["5 + 19", "7 + 11", "3 + 17", "7 + 17", "11 + 19", "3 + 13"]

test "the results review a lost Tuesday, and no other day" {
  tab = open_quick_tab()
  lose_first_tuesday(tab)
  expect tab.texts(css(".reviews button")) == ["Review Tuesday"]
  before = tab.screen()
  tab.click("Review Tuesday")
  expect review_column(tab, 1) == ["24", "18", "20", "24", "30", "16"]
  expect review_column(tab, 2) == ["0 s", "0 s", "0 s", "48 s", "48 s", "48 s"]
  expect review_column(tab, 3)
    == ["Sailed in 11 + 13 Wrong turn"] + List<Text>.filled(5, "Gave up Had a pair")
  expect review_column(tab, 4) == tuesday_way
  expect tab.texts(css(".verdict")) == ["Once 24 = 11 + 13 had sailed, somebody had to wait."]
  tab.click("Close")
  expect tab.screen() == before and tab.stored(:local, "best") == "24"
}

test "the boatyard reviews sound splits, and keeps its twin however the review is closed" {
  set_time_limit(2m)
  tab = open_quick_tab()
  play_tuesday_but_one(tab)
  tab.click("Twin the 7")
  (before, kept) = (tab.screen(), tab.stored(:local, "week"))
  tab.press_in("Review Tuesday", "enter")
  expect tab.is_visible("Your splits were sound.") and tab.count(css(".wrong-turn")) == 0
  expect review_column(tab, 3)[1..4]
    == ["Sailed in 7 + 11", "Gave up Had a pair", "Sailed in 7 + 17"]
  expect review_column(tab, 4) == tuesday_way
  tab.press(each("enter", "escape"))
  expect tab.screen() == before and tab.stored(:local, "week") == kept
  expect tab.attribute("Twin the 7", "aria-pressed") == "true" and tab.is_focused("Review Tuesday")
}

test "a review names the trip that took a party's last pair" {
  set_time_limit(2m)
  tab = open_quick_tab()
  play_careless_wednesday(tab)
  expect stars(tab) == "3 of 5 stars" and tab.texts(css(".carried b")) == ["278"]
  tab.click("Review Wednesday")
  expect review_column(tab, 1) == ["24", "24", "20", "14", "18", "20", "42", "18"]
  expect review_column(tab, 2) == List<Text>.filled(4, "0 s") + List<Text>.filled(4, "44 s")
  expect review_column(tab, 3) == [
    "Sailed in 11 + 13", "Sailed in 7 + 17 Wrong turn",
    "Gave up 24 = 7 + 17 took its last pair", "Gave up 24 = 7 + 17 took its last pair",
    "Sailed in 5 + 13", "Sailed in 3 + 17", "Sailed in 19 + 23", "Sailed in 7 + 11",
  ]
  expect review_column(tab, 4)[..4] == ["11 + 13", "5 + 19", "3 + 17", "7 + 7"]
}

test "the results review each day that was begun, with those who were left when the stars ran out" {
  set_time_limit(2m)
  tab = open_quick_tab()
  play_careless_wednesday(tab)
  tab.click("Twin the 3")
  tab.click("Open on Thursday")
  tab.click("Untimed")
  key_in(tab, 0, 3)
  wait(1m)
  expect tab.texts(css(".reviews button"))
    == ["Review Tuesday", "Review Wednesday", "Review Thursday"]
  tab.click("Review Thursday")
  expect review_column(tab, 3)[4..] == List<Text>.filled(8, "Left when the stars ran out")
  expect review_column(tab, 4).size == 12
  tab.click("Close")
  tab.click("Review Tuesday")
  expect review_column(tab, 3) == tuesday_way.map(boats => "Sailed in {boats}")
}

test "the rest of a double click presses none of the buttons that a review covers" {
  set_time_limit(2m)
  tab = open_quick_tab()
  play_tuesday_but_one(tab)
  tab.click("Twin the 7")
  tab.click("Review Tuesday")
  tab.double_click("Close")
  expect tab.attribute("Twin the 7", "aria-pressed") == "true" and tab.count(css(".review")) == 0
}

// Neither split is in Tuesday's one way through, and the 24 is first in the timetable.
test "a review weighs the splits in the order that they were made" {
  tab = open_quick_tab(address: "/?week=2096")
  key_in(tab, 1, 5)
  key_in(tab, 0, 7)
  expect becomes_true(3m, () => tab.count(css(".boatyard")) == 1)
  tab.click("Review Tuesday")
  expect review_column(tab, 3)[..2] == ["Sailed in 7 + 17", "Sailed in 5 + 13 Wrong turn"]
  expect tab.texts(css(".verdict")) == ["Once 18 = 5 + 13 had sailed, somebody had to wait."]
}
