// Tests of the best score, and that a practiced week never sets it, even with full storage.
import test_tabs { BrowserTab, becomes_true, css, open_blank_tab, open_tab, wait }
import ./player {
  abandon_week, has_dialog, headline, key_in, lose_first_tuesday, notices, open_kept,
  open_quick_tab, play_days_on_time, play_moves, play_sound_tuesday, practice_first_tuesday,
  sail_again, slice_somebody, stars, waiting,
}
import ./sample_weeks { morning_after }

with test_tabs

test "a score and the Untimed switch outlast a reload, and the next week is a different one" {
  tab = open_tab("/")
  lose_first_tuesday(tab)
  expect tab.is_visible("That's your best yet.")
  tab.click("Untimed")
  tab.reload()
  expect tab.stored(:local, "best") == "24" and tab.is_checked("Untimed")
  expect waiting(tab).size == 3 and waiting(tab) != ["24", "18", "20"]
}

test "a worse week doesn't replace a best from another tab" {
  tab = open_tab("/")
  tab.store(:local, "best", "1500")
  lose_first_tuesday(tab)
  expect tab.is_visible("Your best is 1,500.") and tab.stored(:local, "best") == "1500"
}

test "a week that ended without practice can be sailed again for a best, even partly untimed" {
  set_time_limit(2m)
  tab = open_quick_tab(address: "/?week=1742")
  lose_first_tuesday(tab)
  expect tab.stored(:local, "best") == "24"
  tab.visit("/?week=1742")
  tab.set_frame_rate(4)
  expect headline(tab) == ["Tuesday", "0"]
  tab.click("Untimed")
  key_in(tab, 2, 7)
  wait(1m)
  expect waiting(tab) == ["24", "20"]
  tab.click("Untimed")
  wait(2m)
  expect tab.is_visible("That's your best yet.") and tab.stored(:local, "best") == "26"
}

type Ending = last_party_sails | last_party_gives_up | last_star_goes

// Plays up to the moment that the week is decided, and returns its score.
fn end_week(tab: BrowserTab, ending: Ending) -> Int {
  if ending == :last_star_goes {
    key_in(tab, 0, 11)
    expect becomes_true(2m, () => stars(tab) == "0 of 5 stars")
    return 24
  }

  moves = play_days_on_time(tab, [7, 13, 5, 19, 37])
  play_moves(tab, moves[..19])
  last = moves[19]
  if ending == :last_party_sails {
    key_in(tab, last.split.pier, last.split.cut)
    return 2190
  }

  expect becomes_true(1m, () => stars(tab) == "4 of 5 stars")
  2190 - last.size
}

test "however a week ends, its score is saved at once, and a reload opens a new week" {
  set_time_limit(5m)
  tab = open_quick_tab()
  score = end_week(tab, each(Ending.all))
  tab.reload()
  expect tab.stored(:local, "best") == "{score}"
  expect headline(tab) == ["Tuesday", "0"]
}

test "a practice week sets no best, even after a reload, and logs only the second try" {
  set_time_limit(2m)
  tab = open_quick_tab()
  lose_first_tuesday(tab)
  tab.click("Review Tuesday")
  sail_again(tab, "Tuesday")
  tab.reload()
  expect headline(tab) == ["Tuesday", "0", "Practice"] and stars(tab) == "5 of 5 stars"
  play_sound_tuesday(tab)
  tab.click("Twin the 7")
  tab.click("Open on Wednesday")
  key_in(tab, 0, 5)
  tab.reload()
  tab.click("Back to the lake")
  wait(2m)
  expect tab.texts(css(".summary, .best"))
    == ["You carried 156 people in 7 parties, and 7 parties gave up.", "Practice Your best is 24."]
  expect tab.stored(:local, "best") == "24" and tab.count(css(".dot.used")) == 6
  tab.click("Logbook")
  expect tab.texts(css("td:nth-child(4)"))
    == ["5 + 19", "7 + 11", "3 + 17", "7 + 17", "11 + 19", "3 + 13", "5 + 19"]
  tab.click("Sail a new week")
  expect headline(tab) == ["Tuesday", "0"]
}

test "a first week that was practice claims no best, and doesn't come round again for one" {
  tab = open_quick_tab()
  key_in(tab, 0, 5)
  practice_first_tuesday(tab)
  lose_first_tuesday(tab)
  expect tab.texts(css(".best")) == ["Practice This week doesn't count for a score."]
  tab.reload()
  expect tab.stored(:local, "best") is none and headline(tab) == ["Tuesday", "0"]
  expect waiting(tab).size == 3 and waiting(tab) != ["24", "18", "20"]
}

const practice_notice = "You've practiced this week, so it can't set your best score."

test "a link to a week that was practiced opens it as practice, which sets no best" {
  set_time_limit(2m)
  tab = open_quick_tab(address: "/?week=1742")
  key_in(tab, 0, 11)
  practice_first_tuesday(tab)
  if each(false, true) { abandon_week(tab) }

  // Another week is still for a score, and so is this one in a friend's browser.
  tab.visit("/?week=2096")
  if has_dialog(tab) { tab.click("Abandon it") }
  expect headline(tab) == ["Tuesday", "0"] and not tab.is_visible(practice_notice)
  expect headline(open_tab("/?week=1742", browser: "friend")) == ["Tuesday", "0"]
  is_begun = each(false, true)
  if is_begun { key_in(tab, 0, 5) }
  tab.visit("/?week=1742")
  if is_begun { tab.click("Abandon it") }
  expect headline(tab) == ["Tuesday", "0", "Practice"] and waiting(tab) == ["24", "20", "26"]
  expect tab.is_visible(practice_notice)
  lose_first_tuesday(tab)
  expect tab.count(css(".results")) == 1 and tab.stored(:local, "best") is none
}

test "practice from an earlier release counts for the first week, and for the one that it kept" {
  tab = open_blank_tab()
  tab.store(:local, "practiced", "true")
  tab.store(:local, "week", `{"seed":7,"entries":[],"is_practice":true}`)
  tab.visit("/")
  abandon_week(tab)
  tab.reload()
  expect waiting(tab) != ["24", "18", "20"]
  for number in [7, 2096, 1742] {
    tab.visit("/?week={number}")
    expect tab.is_visible("Practice") == (number != 1742)
  }
}

test "all that a browser has stored still opens, and is stored again in the same form" {
  others: List<(Text, Text)> = [
    ("best", "500"),
    ("untimed", "true"),
    ("muted", "true"),
    ("practiced-weeks", `{"weeks":[1742]}`),
  ]

  tab = open_blank_tab()
  for (key, text) in others { tab.store(:local, key, text) }
  tab.store(:local, "week-stamp", "4")
  tab.store(:local, "week", `{"seed":7,"entries":[{"slice":[0,7]},{"lull":0}]}`)
  tab.visit("/?week=1742")
  expect tab.is_visible("Abandon this week for week 1742?")
  expect headline(tab) == ["Tuesday", "18"] and waiting(tab) == ["36", "18"]
  tab.click("Abandon it")
  expect headline(tab) == ["Tuesday", "0", "Practice"] and notices(tab) == [practice_notice]
  key_in(tab, 0, 11)
  expect tab.stored(:local, "week")
    == `{"seed":1742,"entries":[{"slice":[0,11]},{"lull":0}],"is_practice":true}`
  expect tab.stored(:local, "week-stamp") == "5"
  for (key, text) in others { expect tab.stored(:local, key) == text }
}

test "if practice can't be saved, a reload doesn't bring the week back for a score" {
  tab = open_kept(morning_after([7]))
  key_in(tab, 0, 7)
  tab.set_storage_full(true)
  tab.press("p")
  sail_again(tab, "Wednesday")
  expect tab.count(css(".toast")) == 1 and headline(tab) == ["Wednesday", "132", "Practice"]
  tab.reload()
  expect headline(tab) == ["Tuesday", "0"]
}

test "practice that began while storage was full is remembered once there's room" {
  set_time_limit(2m)
  tab = open_quick_tab(address: "/?week=1742")
  key_in(tab, 0, 11)
  tab.set_storage_full(true)
  practice_first_tuesday(tab)
  tab.set_storage_full(false)
  lose_first_tuesday(tab)
  tab.visit("/?week=1742")
  expect headline(tab) == ["Tuesday", "0", "Practice"] and tab.is_visible(practice_notice)
  lose_first_tuesday(tab)
  expect tab.count(css(".results")) == 1 and tab.stored(:local, "best") is none
}

type Sequel = slice | loss | slice_in_new_week | idle_moment | hiding | leaving
type Rival = later_link | waiting_link | week_under_way

test "once storage has worked since, a practiced week sets no best, however it comes round" {
  set_time_limit(2m)
  (sequel, rival) = (each(Sequel.all), each(Rival.all))
  tab = open_quick_tab(address: "/?week=1742")
  other = open_tab(if rival == :later_link { "/" } else { "/?week=1742" })

  // Until there's room again, neither tab can tell what the other has done.
  tab.set_storage_full(true)
  other.set_storage_full(true)
  if rival == :week_under_way { key_in(other, 0, 11) }
  other.hide()
  key_in(tab, 0, 11)
  practice_first_tuesday(tab)
  tab.press("h")
  if sequel == :slice_in_new_week { abandon_week(tab) }
  if sequel == :loss {
    key_in(tab, 0, 11)
    wait(44.5s)
  }

  tab.set_storage_full(false)
  other.set_storage_full(false)
  match sequel {
    :slice => key_in(tab, 0, 11)
    :loss => expect becomes_true(10s, () => stars(tab) != "5 of 5 stars")
    :slice_in_new_week => expect slice_somebody(tab)
    :idle_moment => wait(2s)
    :hiding => tab.hide()
    :leaving => tab.visit("/?week=7")
  }

  tab.close()
  other.show()
  if rival == :later_link or other.is_visible("Harbor rules") { other.visit("/?week=1742") }
  other.set_frame_rate(4)

  // The first try may only make the tab catch up.
  for _ in 0..2 {
    if other.is_visible("Abandon it") { other.click("Abandon it") }
    if other.is_visible("Harbor rules") { other.click("Back to the lake") }
    if headline(other)[1] == "0" { key_in(other, 0, 11) }
  }

  wait(3m)
  expect other.texts(css(".week-number, .practice")) == ["Practice", "Week 1742"]
  expect other.stored(:local, "best") is none
}
