import test_tabs { BrowserTab, becomes_true, css, open_tab, wait }
import ./player {
  advice_line, key_in, open_quick_tab, patience, play_days_on_time, point, stars, waiting,
}

with test_tabs

test "the clock starts with the first slice, and runs down the rings and the coach" {
  tab = open_tab("/")
  wait(1m)
  expect patience(tab, 1) == "Gives up in 45 s" and tab.is_visible("3 to come")
  expect tab.texts(css(".coach > *")) == ["in 48 s", "24", "30", "16"]
  key_in(tab, 0, 5)
  wait(15.1s)
  expect patience(tab, 1) == "Gives up in 30 s" and tab.texts(css(".due")) == ["in 33 s"]
  expect tab.attribute(css(".queue:has(#party-1) .patience"), "stroke-dasharray") == "239 360"
  expect tab.texts(css(".carried b")) == ["24"]
}

test "once the piers are clear, the clock skips ahead to the next coach" {
  tab = open_tab("/")
  for pier, people in [5, 7, 3] { key_in(tab, pier, people) }
  wait(2s)
  expect advice_line(tab) == "Skipping ahead to the next coach…"
  wait(8s)
  expect waiting(tab) == ["24", "30", "16"] and tab.is_visible("No more coaches today")
  expect tab.texts(css(".carried b")) == ["62"]
}

test "a party that gives up costs a star, and a drag on it doesn't pass to the next one" {
  tab = open_tab("/")
  tab.set_frame_rate(4)
  key_in(tab, 1, 7)
  key_in(tab, 2, 3)
  point(tab, 0, 5)
  tab.pointer_down()
  wait(37s)
  expect tab.count(css(".restless")) == 0 and tab.count(css(".blade")) == 1
  wait(2s)
  expect tab.count(css(".restless")) == 1
  wait(7s)
  expect stars(tab) == "4 of 5 stars" and tab.count(css(".star.kept")) == 4
  expect tab.is_visible("The party of 24 gave up. You lose a star.")
  expect becomes_true(5s, () => waiting(tab) == ["24", "30", "16"])
  expect tab.count(css(".blade")) == 0
  tab.pointer_up()
  expect waiting(tab) == ["24", "30", "16"]
}

test "Untimed stops the clock while somebody can sail" {
  tab = open_tab("/")
  tab.click("Untimed")
  key_in(tab, 0, 5)
  wait(2m)
  expect patience(tab, 1) == "Gives up in 45 s"
  expect advice_line(tab) == "Keep the right sizes in harbor for the parties still to come."
  tab.click("Untimed")
  wait(3.1s)
  expect patience(tab, 1) == "Gives up in 42 s"
}

test "while the clock is still, a party that's due takes the pier that a slice frees" {
  set_time_limit(5m)
  tab = open_quick_tab()
  _ = play_days_on_time(tab, [7, 13, 5])
  key_in(tab, 0, 3)
  wait(24.6s)
  tab.click("Untimed")
  key_in(tab, 1, 13)
  wait(1m)
  expect waiting(tab) == ["26", "34", "26", "36"] and patience(tab, 1) == "Gives up in 26 s"
}

test "in an untimed game, a party that can sail doesn't give up as another one's boats leave" {
  tab = open_quick_tab()
  key_in(tab, 0, 5)
  wait(44.5s)
  tab.click("Untimed")
  key_in(tab, 1, 7)
  wait(1m)
  expect stars(tab) == "5 of 5 stars" and tab.texts(css(".queue .size, .tag")) == ["20", "1 way"]
}

test "in an untimed game, the clock doesn't skip past the last moment that a party could sail" {
  tab = open_quick_tab()
  key_in(tab, 2, 3)
  wait(14.75s)

  // The 18 needs one of these boats, which are back half a second before it gives up.
  key_in(tab, 0, 11)
  tab.click("Untimed")
  wait(1m)
  expect stars(tab) == "5 of 5 stars" and tab.texts(css(".queue .size, .tag")) == ["18", "2 ways"]
}

test "nobody loses patience while the tab is hidden" {
  tab = open_tab("/")
  key_in(tab, 0, 5)
  wait(100ms)
  tab.hide()
  wait(10m)
  tab.show()
  wait(100ms)
  expect patience(tab, 1) == "Gives up in 45 s"
}
