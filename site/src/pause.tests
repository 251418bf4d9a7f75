import test_tabs { css, open_tab, wait }
import ./player { key_in, waiting }

with test_tabs

test "no time passes while the game is paused" {
  tab = open_tab("/")
  key_in(tab, 0, 5)
  wait(2.5s)
  tab.press("p")
  wait(5m)
  tab.click("Back to the lake")
  wait(1s)
  expect tab.texts(css(".due")) == ["in 45 s"]
}

test "a week is only abandoned after asking" {
  tab = open_tab("/")
  key_in(tab, 0, 5)
  tab.click("Pause and rules")
  tab.click("Start a new week")
  tab.click("Cancel")
  expect tab.is_visible("Harbor rules") and tab.texts(css(".carried b")) == ["24"]
  tab.click("Start a new week")
  tab.click("Abandon it")
  expect not tab.is_visible("Harbor rules")
  expect tab.texts(css(".carried b")) == ["0"] and waiting(tab).size == 3
}

test "the rules explain reviews, practice and the key for a hint" {
  tab = open_tab("/")
  tab.press("p")
  expect tab.texts(css(".pause li b"))[3..] == ["Review a day.", "Sail it again."]
  expect tab.has_text(css(".key-list"), "Practice hint")
}
