// Tests of the week that the browser keeps.
import test_tabs { BrowserTab, becomes_true, css, open_tab, wait }
import ./player { key_in, open_quick_tab, patience, pier_sizes, stars, waiting }

with test_tabs

fn is_paused(tab: BrowserTab) -> Bool { tab.count(css(".pause")) == 1 }

test "a week comes back paused in the day, and in the boatyard in the evening" {
  set_time_limit(2m)
  tab = open_quick_tab()
  key_in(tab, 0, 5)
  wait(10s)
  tab.reload()
  expect is_paused(tab) and tab.texts(css(".carried b")) == ["24"] and stars(tab) == "5 of 5 stars"
  expect pier_sizes(tab) == [0, 18, 20, 0] and tab.texts(css(".coach b")) == ["24", "30", "16"]
  for pier in [1, 2] {
    expect patience(tab, pier) is "Gives up in 35 s" | "Gives up in 36 s" | "Gives up in 37 s"
  }

  expect tab.texts(css(".marker b")) == ["5", "19"]
  expect tab.texts(css(".marker small")).all(left => left is "20 s" | "21 s" | "22 s")
  for is_muted in [false, true] {
    tab.press("m")
    expect tab.stored(:local, "muted") == "{is_muted}"
  }

  tab.click("Back to the lake")
  for (pier, people) in [(1, 7), (2, 3)] { key_in(tab, pier, people) }
  expect becomes_true(20s, () => waiting(tab) == ["24", "30", "16"])
  for pier, people in [19, 13, 5] { key_in(tab, pier, people) }
  expect becomes_true(1m, () => tab.count(css(".boatyard")) == 1)
  tab.reload()
  expect not is_paused(tab)
  tab.click("Twin the 7")
  tab.click("Open on Wednesday")
  expect waiting(tab) == ["24", "24", "20", "14"]
}
