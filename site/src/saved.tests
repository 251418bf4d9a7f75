import test_tabs { BrowserTab, becomes_true, open_tab }
import ./player {
  headline, key_in, lose_first_tuesday, open_quick_tab, play_days_on_time, play_moves, stars,
  waiting,
}

with test_tabs

test "a score and the Untimed switch outlast a reload, and the next week is a different one" {
  tab = open_tab("/")
  lose_first_tuesday(tab)
  expect tab.is_visible("That's your best yet.")
  tab.click("Untimed")
  tab.reload()
  expect tab.stored(:local, "best") == "24" and tab.is_checked("Untimed")
  expect waiting(tab).size == 3 and waiting(tab) != ["24", "18", "20"]
}

test "a worse week doesn't replace a best from another tab" {
  tab = open_tab("/")
  tab.store(:local, "best", "1500")
  lose_first_tuesday(tab)
  expect tab.is_visible("Your best is 1,500.") and tab.stored(:local, "best") == "1500"
}

test "the sound can be muted by its button or its key, and stays that way" {
  tab = open_tab("/")
  tab.click("Mute")
  tab.reload()
  expect tab.is_visible("Unmute")
  tab.press("m")
  expect tab.is_visible("Mute")
}

type Ending = last_party_sails | last_party_gives_up | last_star_goes

// Plays up to the moment that the week is decided, and returns its score.
fn end_week(tab: BrowserTab, ending: Ending) -> Int {
  if ending == :last_star_goes {
    key_in(tab, 0, 11)
    expect becomes_true(2m, () => stars(tab) == "0 of 5 stars")
    return 24
  }

  moves = play_days_on_time(tab, [7, 13, 5, 19, 37])
  play_moves(tab, moves[..19])
  last = moves[19]
  if ending == :last_party_sails {
    key_in(tab, last.split.pier, last.split.cut)
    return 2190
  }

  expect becomes_true(1m, () => stars(tab) == "4 of 5 stars")
  2190 - last.size
}

test "however a week ends, its score is saved at once, and a reload opens a new week" {
  set_time_limit(5m)
  tab = open_quick_tab()
  score = end_week(tab, each(Ending.all))
  tab.reload()
  expect tab.stored(:local, "best") == "{score}"
  expect headline(tab) == ["Tuesday", "0"]
}
