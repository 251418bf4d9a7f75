import test_tabs { css, open_tab, role, wait }
import ./player { boats_in, key_in, open_quick_tab, point }

with test_tabs

test "each side of a cut lights up the boat that it would board" {
  tab = open_tab("/")
  point(tab, 0, 19)
  expect tab.texts(css(".boat.left")) == ["19"] and tab.texts(css(".boat.right")) == ["5"]
  point(tab, 0, 3)
  expect tab.count(css(".boat.left, .boat.right")) == 0
}

test "the two boats are away for thirty seconds, and their berths count down" {
  tab = open_tab("/")
  tab.set_frame_rate(10)
  key_in(tab, 0, 5)
  wait(10.2s)
  expect boats_in(tab) == ["3", "7", "11", "13", "17"]
  expect tab.texts(css(".marker > *")) == ["5", "20 s", "19", "20 s"]
  wait(19s)
  expect tab.is_visible(role(:img, "19 seats, back in 1 s"))
  wait(1s)
  expect boats_in(tab) == ["3", "5", "7", "11", "13", "17", "19"] and tab.count(css(".marker")) == 0
}

test "boats clear their berths while the clock is still, and stay put as others leave" {
  tab = open_quick_tab()
  tab.click("Untimed")
  five = css(".boat[aria-label^='5 seats']")
  moored = tab.bounding_box(five)
  key_in(tab, 0, 5)
  wait(2s)
  out = tab.bounding_box(five)
  expect out.y + out.height < moored.y and tab.texts(css(".marker small")) == ["30 s", "30 s"]
  key_in(tab, 1, 7)
  wait(2s)
  expect tab.bounding_box(five) == out
}
