// Tests of sailing a day again, and of the practice week that follows.
import test_tabs { BrowserTab, becomes_true, css, open_tab, wait }
import ./journal { morning_after }
import ./player {
  boats_in, key_in, lose_first_tuesday, open_kept, open_quick_tab, play_careless_wednesday,
  play_moves, play_sound_tuesday, sail_again, stars, waiting,
}
import ./primes { Seats }
import ./week { play_day_on_time }

with test_tabs

fn score(tab: BrowserTab) -> List<Text> { tab.texts(css(".day b, .carried b, .practice")) }

test "a day is only sailed again after asking, and its morning comes back and outlasts a reload" {
  set_time_limit(2m)
  tab = open_quick_tab()
  play_careless_wednesday(tab)
  tab.click("Review Wednesday")
  (before, kept) = (tab.screen(), tab.stored(:local, "week"))
  tab.click("Sail Wednesday again")
  expect tab.has_text(css("body"), "The week will become practice")
  tab.click("Cancel")
  expect tab.screen() == before and tab.stored(:local, "week") == kept
  sail_again(tab, "Wednesday")
  tab.click("Untimed")
  for _ in 0..2 {
    wait(1m)
    expect score(tab) == ["Wednesday", "132", "Practice"] and stars(tab) == "5 of 5 stars"
    expect waiting(tab) == ["24", "24", "20", "14"] and boats_in(tab).size == 9
    expect tab.texts(css(".due")) == ["in 44 s"] and tab.count(css("dialog")) == 0
    tab.reload()
  }
}

test "the pause screen offers today again, from today's first slice" {
  tab = open_kept(morning_after([7]))
  for _ in 0..2 {
    tab.press("p")
    expect tab.texts(css(".pause button")) == ["Start a new week", "Back to the lake"]
    tab.click("Back to the lake")
    key_in(tab, 0, 7)
    tab.press("p")
    sail_again(tab, "Wednesday")
    expect score(tab) == ["Wednesday", "132", "Practice"] and tab.count(css(".departure")) == 0
  }
}

test "a practice week sets no best, even after a reload, and logs only the second try" {
  set_time_limit(2m)
  tab = open_quick_tab()
  lose_first_tuesday(tab)
  tab.click("Review Tuesday")
  sail_again(tab, "Tuesday")
  tab.reload()
  expect score(tab) == ["Tuesday", "0", "Practice"] and stars(tab) == "5 of 5 stars"
  play_sound_tuesday(tab)
  tab.click("Twin the 7")
  tab.click("Open on Wednesday")
  key_in(tab, 0, 5)
  tab.reload()
  tab.click("Back to the lake")
  wait(2m)
  expect tab.texts(css(".summary, .best"))
    == ["You carried 156 people in 7 parties, and 7 parties gave up.", "Practice Your best is 24."]
  expect tab.stored(:local, "best") == "24" and tab.count(css(".dot.used")) == 6
  tab.click("Logbook")
  expect tab.texts(css("td:nth-child(4)"))
    == ["5 + 19", "7 + 11", "3 + 17", "7 + 17", "11 + 19", "3 + 13", "5 + 19"]
  tab.click("Sail a new week")
  expect score(tab) == ["Tuesday", "0"]
}

test "the results go back to an earlier day, and the same twins bring the same Friday" {
  set_time_limit(5m)
  tab = open_kept(morning_after([7, 3, 13]))
  friday = (boats_in(tab), waiting(tab), tab.texts(css(".coach > *")))
  expect friday.1 == ["14", "34", "26", "36"] and score(tab) == ["Friday", "610"]
  tab.click("Untimed")
  key_in(tab, 0, 3)
  expect becomes_true(2m, () => tab.count(css(".results")) == 1)
  tab.click("Review Wednesday")
  sail_again(tab, "Wednesday")
  expect score(tab) == ["Wednesday", "132", "Practice"] and boats_in(tab).size == 9
  var rehearsal = morning_after([7]).week
  for twin in [Seats(3), 13] {
    play_moves(tab, play_day_on_time(edit rehearsal))
    rehearsal.open_next_day(twin)
    tab.click("Twin the {twin}")
    tab.click(css(".boatyard .primary"))
  }

  expect (boats_in(tab), waiting(tab), tab.texts(css(".coach > *"))) == friday
  expect score(tab) == ["Friday", "610", "Practice"] and tab.stored(:local, "best") == "624"
}

fn practice_first_tuesday(tab: BrowserTab) {
  tab.press("p")
  sail_again(tab, "Tuesday")
}

test "a first week that was practice claims no best, and doesn't come round again for one" {
  tab = open_quick_tab()
  key_in(tab, 0, 5)
  practice_first_tuesday(tab)
  lose_first_tuesday(tab)
  expect tab.texts(css(".best")) == ["Practice This week doesn't count for a score."]
  tab.reload()
  expect tab.stored(:local, "best") is none and score(tab) == ["Tuesday", "0"]
  expect waiting(tab).size == 3 and waiting(tab) != ["24", "18", "20"]
}

test "if practice can't be saved, a reload doesn't bring the week back for a score" {
  tab = open_kept(morning_after([7]))
  key_in(tab, 0, 7)
  tab.set_storage_full(true)
  tab.press("p")
  sail_again(tab, "Wednesday")
  expect tab.count(css(".toast")) == 1 and score(tab) == ["Wednesday", "132", "Practice"]
  tab.reload()
  expect score(tab) == ["Tuesday", "0"]
}

test "abandoning a week in one tab spares the practice that another has made of it" {
  first = open_quick_tab()
  first.click("Untimed")
  key_in(first, 0, 5)
  second = open_tab("/")
  practice_first_tuesday(first)
  second.click("Start a new week")
  second.click("Abandon it")
  first.reload()
  expect score(first) == ["Tuesday", "0", "Practice"] and waiting(first) == ["24", "18", "20"]
}
