import test_tabs { open_tab }

with test_tabs

test "the sound can be muted by its button or its key, and stays that way" {
  tab = open_tab("/")
  tab.click("Mute")
  tab.reload()
  expect tab.is_visible("Unmute")
  tab.press("m")
  expect tab.is_visible("Mute")
}
