import test_tabs { css, open_tab }
import ./player { advice_line, point, slice }

with test_tabs

test "the warning follows the cut, and marks just the parties that it would strand" {
  tab = open_tab("/")
  expect tab.texts(css(".tag")) == ["3 ways", "2 ways", "2 ways"]
  point(tab, 0, 11)
  expect tab.texts(css(".warned .size")) == ["18"]
  expect tab.texts(css(".tag")) == ["3 ways", "Stranded", "2 ways"]
  expect advice_line(tab) == "24 = 11 + 13 would leave the 18 without a pair."
  point(tab, 0, 17)
  expect tab.texts(css(".warned .size")) == ["20"]
  point(tab, 0, 19)
  expect tab.count(css(".warned")) == 0
  expect advice_line(tab) == "24 = 19 + 5 fills two boats, and strands nobody who's waiting."
}

test "the warning goes when the pointer does" {
  tab = open_tab("/")
  point(tab, 0, 11)
  tab.hover(css(".advice"))
  expect tab.count(css(".warned")) == 0 and tab.count(css(".blade")) == 0
}

test "ignoring the warning really does strand the party" {
  tab = open_tab("/")
  slice(tab, 0, 11)
  expect tab.texts(css(".tag")) == ["No pair in", "1 way"]
  slice(tab, 1, 5)
  expect advice_line(tab) == "18 = 5 + 13 can't sail. The 13 is back in 30 s."
  point(tab, 2, 3)
  expect tab.texts(css(".tag")) == ["Still no pair", "1 way"]
}
