import test_tabs { css, open_tab }
import ./player { lose_first_tuesday, open_quick_tab, party, play_first_tuesday, point, waiting }

with test_tabs

test "a party can be picked, cut and sent off with the keys" {
  tab = open_tab("/")
  tab.press("1")
  expect tab.texts(css(".count")) == ["13", "11"] and tab.texts(css(".warned .size")) == ["18"]
  tab.press("2")
  tab.press("left")
  expect tab.texts(css(".count")) == ["7", "11"]
  tab.press("enter")
  tab.press("enter")
  expect waiting(tab) == ["24", "20"]
  tab.press("2")
  tab.press("3")
  expect tab.is_focused(party(2))
}

test "Tab and a pier's number both bring a cut, even to a party that already has the focus" {
  tab = open_tab("/")
  tab.press("1")
  tab.press("tab")
  expect tab.is_focused(party(1)) and tab.texts(css(".count")) == ["9", "9"]
  tab.press("escape")
  expect tab.texts(css(".count")) == []
  tab.press("2")
  expect tab.texts(css(".count")) == ["9", "9"]
}

test "the cut stops at each end of the line" {
  tab = open_tab("/")
  tab.press("2")
  for _ in 0..6 { tab.press("right") }
  expect tab.texts(css(".count")) == ["17", "1"]
  for _ in 0..10 { tab.press("left") }
  expect tab.texts(css(".count")) == ["1", "17"]
}

test "Escape calls off a drag" {
  tab = open_tab("/")
  point(tab, 0, 5)
  tab.pointer_down()
  tab.press("escape")
  point(tab, 0, 7)
  tab.pointer_up()
  expect waiting(tab) == ["24", "18", "20"]
}

type Screen = lake | pause | boatyard | results | review

test "M mutes and unmutes on every screen, wherever the focus is" {
  set_time_limit(2m)
  screen = each(Screen.all)
  tab = open_quick_tab()
  match screen {
    :lake => {}
    :pause => tab.press("p")
    :boatyard => play_first_tuesday(tab)
    :results => lose_first_tuesday(tab)
    :review => {
      play_first_tuesday(tab)
      tab.click("Review Tuesday")
    }
  }

  tab.press("m")
  expect tab.stored(:local, "muted") == "false"
  tab.click(css(match screen {
    :lake => ".advice"
    :review => ".review h2"
    else => "h2"
  }))

  tab.press("m")
  expect tab.stored(:local, "muted") == "true"
}

test "no other key reaches the game from a dialog" {
  set_time_limit(2m)
  tab = open_quick_tab()
  tab.press("p")
  tab.press("1")
  expect tab.count(css(".blade")) == 0
  tab.click("Back to the lake")
  play_first_tuesday(tab)
  tab.press("p")
  expect tab.count(css(".boatyard")) == 1 and tab.count(css(".pause")) == 0
}
