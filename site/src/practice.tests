// Tests of sailing a day again, and of the practice week that follows, with its hints.
import test_tabs { BrowserTab, becomes_true, css, wait }
import ./player {
  abandon_week, advice_line, boats_in, headline, is_paused, key_in, key_to, lose_first_tuesday,
  open_kept, open_quick_tab, party, play_careless_wednesday, play_moves, practice_first_tuesday,
  sail_again, serve_coach, stars, waiting,
}
import ./primes { Seats }
import ./sample_weeks { evening_after, morning_after }
import ./week { play_day_on_time }
import ./journal

with test_tabs

test "a day is only sailed again after asking, and its morning comes back and outlasts a reload" {
  set_time_limit(2m)
  tab = open_quick_tab()
  play_careless_wednesday(tab)
  tab.click("Review Wednesday")
  (before, kept) = (tab.screen(), tab.stored(:local, "week"))
  tab.click("Sail Wednesday again")
  expect tab.has_text(css("body"), "The week will become practice")
  tab.click("Cancel")
  expect tab.screen() == before and tab.stored(:local, "week") == kept
  sail_again(tab, "Wednesday")
  tab.click("Untimed")
  for _ in 0..2 {
    wait(1m)
    expect headline(tab) == ["Wednesday", "132", "Practice"] and stars(tab) == "5 of 5 stars"
    expect waiting(tab) == ["24", "24", "20", "14"] and boats_in(tab).size == 9
    expect tab.texts(css(".due")) == ["in 44 s"] and tab.count(css("dialog")) == 0
    tab.reload()
  }
}

test "the pause screen offers today again, from today's first slice" {
  tab = open_kept(morning_after([7]))
  for _ in 0..2 {
    tab.press("p")
    expect tab.texts(css(".pause button")) == ["Copy link", "Start a new week", "Back to the lake"]
    tab.click("Back to the lake")
    key_in(tab, 0, 7)
    tab.press("p")
    sail_again(tab, "Wednesday")
    expect headline(tab) == ["Wednesday", "132", "Practice"] and tab.count(css(".departure")) == 0
  }
}

test "the results go back to an earlier day, and the same twins bring the same Friday" {
  set_time_limit(5m)
  tab = open_kept(morning_after([7, 3, 13]))
  friday = (boats_in(tab), waiting(tab), tab.texts(css(".coach > *")))
  expect friday.1 == ["14", "34", "26", "36"] and headline(tab) == ["Friday", "610"]
  tab.click("Untimed")
  key_in(tab, 0, 3)
  expect becomes_true(2m, () => tab.count(css(".results")) == 1)
  tab.click("Review Wednesday")
  sail_again(tab, "Wednesday")
  expect headline(tab) == ["Wednesday", "132", "Practice"] and boats_in(tab).size == 9
  var rehearsal = morning_after([7]).week
  for twin in [Seats(3), 13] {
    play_moves(tab, play_day_on_time(edit rehearsal))
    rehearsal.open_next_day(twin)
    tab.click("Twin the {twin}")
    tab.click(css(".boatyard .primary"))
  }

  expect (boats_in(tab), waiting(tab), tab.texts(css(".coach > *"))) == friday
  expect headline(tab) == ["Friday", "610", "Practice"] and tab.stored(:local, "best") == "624"
}

fn cut_shown(tab: BrowserTab) -> List<Text> { tab.texts(css(".count")) }

test "only a practice week has hints" {
  tab = open_quick_tab()
  for is_practice in [false, true] {
    key_in(tab, 1, 7)
    tab.press("h")
    expect tab.is_visible("Hint") == is_practice
    expect cut_shown(tab) == if is_practice { ["5", "19"] } else { [] }
    practice_first_tuesday(tab)
  }

  abandon_week(tab)
  tab.press("h")
  expect not tab.is_visible("Hint") and cut_shown(tab) == []
}

test "H and Enter serve a whole Wednesday, and Thursday is the same as with no second try" {
  set_time_limit(2m)
  tab = open_quick_tab()
  play_careless_wednesday(tab)
  tab.click("Review Wednesday")
  sail_again(tab, "Wednesday")
  for _ in 0..8 {
    expect becomes_true(1m, () => waiting(tab) != [])
    tab.press("h")
    tab.press("enter")
  }

  wait(2s)
  expect tab.texts(css(".summary")) == ["8 parties sailed, with 180 people. Nobody gave up."]
  tab.click("Twin the 3")
  tab.click("Open on Thursday")
  expect headline(tab) == ["Thursday", "312", "Practice"]
    and waiting(tab) == ["20", "14", "28", "26"]
}

test "a hint only aims, and after a wrong turn it names that instead" {
  set_time_limit(2m)
  tab = open_quick_tab()
  lose_first_tuesday(tab)
  tab.click("Review Tuesday")
  sail_again(tab, "Tuesday")
  tab.reload()
  tab.press("h")
  wait(5s)
  expect advice_line(tab) == "24 = 5 + 19 fills two boats, and strands nobody who's waiting."
  expect cut_shown(tab) == ["5", "19"] and headline(tab) == ["Tuesday", "0", "Practice"]
  tab.press("enter")
  for (pier, people) in [(1, 7), (2, 3)] { key_in(tab, pier, people) }
  wait(2s)
  tab.press("h")
  expect advice_line(tab) == "Skipping ahead to the next coach…"
  serve_coach(tab, ["24", "30", "16"], [])
  key_to(tab, 1, 13)
  expect tab.count(css(".warned")) == 0
  tab.press("enter")

  // The hint takes the place of an aim, and gives way to the next.
  for _ in 0..2 {
    tab.press("3")
    expect advice_line(tab).starts_with("16 = ")
    tab.press("h")
    expect advice_line(tab) == "Since 30 = 13 + 17, somebody has to wait." and cut_shown(tab) == []
  }

  practice_first_tuesday(tab)
  expect advice_line(tab).starts_with("Slice a party")
  tab.press("h")
  expect cut_shown(tab) == ["5", "19"]
}

test "the advice on a wrong turn goes with a pause, and Escape only takes back a question" {
  skipping = "Nobody can sail. Skipping ahead…"
  tab = open_quick_tab()
  key_in(tab, 0, 5)
  practice_first_tuesday(tab)
  for (pier, people) in [(0, 11), (2, 3)] { key_in(tab, pier, people) }
  wait(2s)
  expect advice_line(tab) == skipping
  tab.press("h")
  expect advice_line(tab) == "Since 24 = 11 + 13, somebody has to wait."
  tab.press("p")
  tab.click("Sail Tuesday again")
  expect tab.has_text(css(".confirm"), "The week will stay practice")
  tab.press("escape")
  expect tab.count(css("dialog")) == 1 and is_paused(tab)
  expect headline(tab) == ["Tuesday", "44", "Practice", "Week 2096"]
  tab.click("Back to the lake")
  expect advice_line(tab) == skipping
}

test "the Hint button takes the aim from another pier, and leaves Enter to slice it" {
  tab = open_quick_tab()
  key_in(tab, 0, 5)
  practice_first_tuesday(tab)
  wait(1s)
  tab.press("3")
  match each("click", "enter", "space") {
    "click" => tab.click("Hint")
    key => tab.press_in("Hint", key)
  }

  expect cut_shown(tab) == ["5", "19"] and tab.is_focused(party(0)) and waiting(tab).size == 3
  tab.press("enter")
  expect waiting(tab) == ["18", "20"]
}

test "H does nothing in a dialog" {
  tab = open_quick_tab()
  key_in(tab, 0, 5)
  practice_first_tuesday(tab)
  tab.press("p")
  tab.press("h")
  expect cut_shown(tab) == []
  tab.click("Back to the lake")
  expect cut_shown(tab) == []
}

test "a hint whose boat is out is an ordinary aim, and the advice on a wrong turn goes with its party" {
  tab = open_quick_tab()
  key_in(tab, 0, 5)
  practice_first_tuesday(tab)
  for (pier, people) in [(1, 7), (2, 3)] { key_in(tab, pier, people) }
  wait(40s)
  key_in(tab, 0, 5)
  serve_coach(tab, ["24", "30", "16"], [7])
  tab.press("h")
  tab.press("enter")
  expect advice_line(tab).starts_with("30 = 11 + 19 can't sail. The 19 is back in ")
  expect becomes_true(1m, () => boats_in(tab).has("5"))
  key_in(tab, 2, 5)
  tab.press("h")
  expect advice_line(tab) == "Since 16 = 5 + 11, somebody has to wait."
  expect becomes_true(1m, () => waiting(tab) == [])
  expect advice_line(tab) == "That's everybody for today."
}

test "clicking and typing at random in a practice evening breaks nothing" {
  set_time_limit(2m)
  var kept = evening_after([7, 3]).journal
  kept.is_practice = true
  tab = open_kept(journal.replay(kept) else panic("it was refused"))
  tab.click("Review Wednesday")
  tab.run_random_steps(80)
}
