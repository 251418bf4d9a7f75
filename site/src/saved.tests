import test_tabs { open_tab }
import ./player { lose_first_tuesday, waiting }

with test_tabs

test "a score and the Untimed switch outlast a reload, and the next week is a different one" {
  tab = open_tab("/")
  lose_first_tuesday(tab)
  expect tab.is_visible("That's your best yet.")
  tab.click("Untimed")
  tab.reload()
  expect tab.stored(:local, "best") == "24" and tab.is_checked("Untimed")
  expect waiting(tab).size == 3 and waiting(tab) != ["24", "18", "20"]
}

test "a worse week doesn't replace a best from another tab" {
  tab = open_tab("/")
  tab.store(:local, "best", "1500")
  lose_first_tuesday(tab)
  expect tab.is_visible("Your best is 1,500.") and tab.stored(:local, "best") == "1500"
}

test "the sound can be muted by its button or its key, and stays that way" {
  tab = open_tab("/")
  tab.click("Mute")
  tab.reload()
  expect tab.is_visible("Unmute")
  tab.press("m")
  expect tab.is_visible("Mute")
}
