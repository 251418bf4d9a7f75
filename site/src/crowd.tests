import test_tabs { css, open_blank_tab, open_tab, wait }
import ./player { advice_line, gap_after, party, point, slice, waiting }

with test_tabs

test "pointing parts the crowd, and clicking sends it off" {
  tab = open_tab("/")
  expect waiting(tab) == ["24", "18", "20"] and tab.count(css("#party-1 .tourist")) == 18
  point(tab, 0, 5)
  expect tab.texts(css(".count.ready")) == ["5", "19"]
  expect tab.count(css(".tourist.left")) == 5 and tab.count(css(".tourist.right")) == 19
  slice(tab, 0, 5)
  expect waiting(tab) == ["18", "20"] and tab.count(css(".blade")) == 0
}

test "a cut that fills no boats is refused, with the reason" {
  tab = open_tab("/")
  slice(tab, 0, 3)
  expect waiting(tab) == ["24", "18", "20"] and tab.count(css(".refused")) == 1
  expect advice_line(tab) == "24 = 3 + 21 can't sail. 21 is 3 × 7."
  expect tab.texts(css(".count.ready")) == ["3"]
  point(tab, 1, 9)
  expect advice_line(tab) == "18 = 9 + 9 can't sail. 9 is 3 × 3."
}

test "a drag slices where it ends, even if it has strayed over another party" {
  tab = open_tab("/")
  point(tab, 0, 3)
  tab.pointer_down()
  tab.point_at(party(0), gap_after(7), 110.0)
  tab.pointer_up()
  expect waiting(tab) == ["18", "20"]
}

test "a drag off the end of the line, or one that began elsewhere, slices nobody" {
  tab = open_tab("/")
  point(tab, 0, 5)
  tab.pointer_down()
  point(tab, 0, 27)
  tab.pointer_up()
  expect tab.count(css(".blade")) == 0
  tab.hover(css(".advice"))
  tab.pointer_down()
  point(tab, 0, 5)
  tab.pointer_up()
  tab.right_click(party(0))
  expect waiting(tab) == ["24", "18", "20"]
}

test "a finger slices when it lifts, but not when it's interrupted or another one lifts" {
  tab = open_blank_tab()
  tab.add_touch_screen()
  tab.visit("/")
  tab.finger_down(party(0), gap_after(5), 30.0)
  tab.cancel_touch()
  expect tab.count(css(".blade")) == 0
  tab.finger_down(party(0), gap_after(3), 30.0)
  tab.finger_move(party(0), gap_after(5), 30.0)
  tab.finger_down(party(0), gap_after(11), 30.0, finger: 2)
  tab.finger_up(finger: 2)
  expect waiting(tab) == ["24", "18", "20"] and tab.texts(css(".count")) == ["5", "19"]
  tab.finger_up()
  expect waiting(tab) == ["18", "20"]
}

test "a party that's sliced is seen to board, in its two halves" {
  tab = open_tab("/")
  slice(tab, 1, 7)
  expect tab.count(css(".boarding .left")) == 7 and tab.count(css(".boarding .right")) == 11
  wait(600ms)
  expect tab.count(css(".boarding")) == 0
}
