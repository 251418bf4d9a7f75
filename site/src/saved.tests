import test_tabs { open_tab, wait }
import ./player {
  key_in, lose_first_tuesday, open_quick_tab, play_days_on_time, play_moves, waiting,
}

with test_tabs

test "a score and the Untimed switch outlast a reload, and the next week is a different one" {
  tab = open_tab("/")
  lose_first_tuesday(tab)
  expect tab.is_visible("That's your best yet.")
  tab.click("Untimed")
  tab.reload()
  expect tab.stored(:local, "best") == "24" and tab.is_checked("Untimed")
  expect waiting(tab).size == 3 and waiting(tab) != ["24", "18", "20"]
}

test "a worse week doesn't replace a best from another tab" {
  tab = open_tab("/")
  tab.store(:local, "best", "1500")
  lose_first_tuesday(tab)
  expect tab.is_visible("Your best is 1,500.") and tab.stored(:local, "best") == "1500"
}

test "the sound can be muted by its button or its key, and stays that way" {
  tab = open_tab("/")
  tab.click("Mute")
  tab.reload()
  expect tab.is_visible("Unmute")
  tab.press("m")
  expect tab.is_visible("Mute")
}

test "a finished week's score outlasts a reload while its last boats are leaving" {
  set_time_limit(5m)
  tab = open_quick_tab()
  moves = play_days_on_time(tab, [7, 13, 5, 19, 37])
  play_moves(tab, moves[..19])
  key_in(tab, moves[19].split.pier, moves[19].split.cut)
  wait(500ms)
  tab.reload()
  expect tab.stored(:local, "best") == "2190"
}
