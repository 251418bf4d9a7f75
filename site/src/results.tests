import test_tabs { BrowserTab, css, open_tab, role }
import ./player { boats_in, lose_first_tuesday, stars, waiting }

with test_tabs

test "losing the last star ends the week, and a new one starts afresh" {
  tab = open_tab("/")
  lose_first_tuesday(tab)
  expect tab.is_visible("Out of stars on Tuesday") and stars(tab) == "0 of 5 stars"
  expect tab.texts(css(".summary")) == ["You carried 24 people in 1 party, and 5 parties gave up."]
  tab.click("Sail a new week")
  expect stars(tab) == "5 of 5 stars" and tab.texts(css(".carried b")) == ["0"]
  expect boats_in(tab).size == 7 and waiting(tab).size == 3 and waiting(tab) != ["24", "18", "20"]
}

// Sizes from 6 to 38 run from x = 70 to 870, and gaps from 0 to 16 run from y = 340 to 22.
test "the plot puts a split where its two boats' lines cross" {
  tab = open_tab("/")
  lose_first_tuesday(tab)
  expect tab.count(css(".dot")) == 21
    and tab.has_text(css(".reading"), "used 1 of your fleet's 21 splits")
  dot = css(".dot.used.costly")
  expect tab.attribute(dot, "cx") == "520" and tab.attribute(dot, "cy") == "300.25"
  expect tab.attribute(css(".across", text: "20"), "x") == "420"
  expect tab.attribute(css(".up", text: "10"), "y") == "141.25"
  tab.hover(dot)
  expect tab.texts(css(".reading")) == ["24 = 11 + 13, used 1 time, stranding 1 party."]
  expect tab.texts(css(".lit text")) == ["11", "13"]
  expect tab.attribute(css(".lit + .lit polyline"), "points") == "320,141.25 570,340 720,220.75"
  tab.hover(role(:img, "24 = 5 + 19, never used"))
  expect tab.texts(css(".lit text")) == ["5", "19"]
}

fn traced(tab: BrowserTab) -> List<Text> { tab.texts(css(".reading, .lit text")) }

test "the keys can trace every split that the pointer can, and stop at each end" {
  tab = open_tab("/")
  lose_first_tuesday(tab)
  by_pointer = List.filled_by(21, i => {
    tab.hover(css(".dot:nth-of-type({i + 1})"))
    traced(tab)
  })

  expect Set.of(by_pointer).size == 21
  tab.focus(role(:tab, "Plot"))
  for _ in 0..3 {
    if tab.count(css(".dot:focus")) == 0 { tab.press("tab") }
  }

  for _ in 0..21 { tab.press("left") }
  for shown in by_pointer + by_pointer[20..] {
    expect traced(tab) == shown
    tab.press("right")
  }
}

test "the logbook lists the trips" {
  tab = open_tab("/")
  lose_first_tuesday(tab)
  tab.click("Logbook")
  expect tab.texts(css("tbody td")) == ["1", "Tuesday", "24", "11 + 13", "1"]
}
