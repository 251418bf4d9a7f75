import test_tabs { BrowserTab, css, open_tab, role, wait }
import ./player { boats_in, key_in, lose_first_tuesday, number, party, stars, waiting }

with test_tabs

test "losing the last star ends the week, and a new one starts afresh" {
  tab = open_tab("/")
  lose_first_tuesday(tab)
  expect tab.is_visible("Out of stars on Tuesday") and stars(tab) == "0 of 5 stars"
  expect tab.texts(css(".summary")) == ["You carried 24 people in 1 party, and 5 parties gave up."]
  tab.click("Sail a new week")
  expect stars(tab) == "5 of 5 stars" and tab.texts(css(".carried b")) == ["0"]
  expect boats_in(tab).size == 7 and waiting(tab).size == 3 and waiting(tab) != ["24", "18", "20"]
}

// Sizes from 6 to 38 run from x = 70 to 870, and gaps from 0 to 16 run from y = 340 to 22.
test "the plot puts a split where its two boats' lines cross" {
  tab = open_tab("/")
  lose_first_tuesday(tab)
  expect tab.count(css(".dot")) == 21
    and tab.has_text(css(".reading"), "used 1 of your fleet's 21 splits")
  dot = css(".dot.used.costly")
  expect tab.attribute(dot, "cx") == "520" and tab.attribute(dot, "cy") == "300.25"
  expect tab.attribute(css(".across", text: "20"), "x") == "420"
  expect tab.attribute(css(".up", text: "10"), "y") == "141.25"
  tab.hover(dot)
  expect tab.texts(css(".reading")) == ["24 = 11 + 13, used 1 time, stranding 1 party."]
  expect tab.texts(css(".lit text")) == ["11", "13"]
  expect tab.attribute(css(".lit + .lit polyline"), "points") == "320,141.25 570,340 720,220.75"
  tab.hover(role(:img, "24 = 5 + 19, never used"))
  expect tab.texts(css(".lit text")) == ["5", "19"]
}

test "the logbook lists the trips" {
  tab = open_tab("/")
  lose_first_tuesday(tab)
  tab.click("Logbook")
  expect tab.texts(css("tbody td")) == ["1", "Tuesday", "24", "11 + 13", "1"]
}

// The sizes on the piers, where 0 stands for an empty one.
fn pier_sizes(tab: BrowserTab) -> List<Int> {
  List.filled_by(4, pier => {
    if tab.count(party(pier)) == 0 { return 0 }
    number(tab.attribute(party(pier), "aria-valuemax") else "")
  })
}

// The longest run of (pier, cut) moves that these boats allow, from this pier on.
fn best_moves(sizes: [Int], free: [Int], pier: Int) -> List<(Int, Int)> {
  if pier == sizes.size { return [] }
  var best = best_moves(sizes, free, pier + 1)
  for b in 0..free.size {
    for a in 0..b {
      if free[a] + free[b] != sizes[pier] { continue }
      rest = best_moves(sizes, free[..a] + free[a + 1..b] + free[b + 1..], pier + 1)
      if rest.size + 1 >= best.size { best = [(pier, free[a])] + rest }
    }
  }

  best
}

// Plays by what the page shows until the day is over, and returns the pairs of boats that sailed.
fn play_day(tab: BrowserTab) -> List<(Int, Int)> {
  var sailed = List<(Int, Int)>()
  while tab.count(css(".boatyard, .results")) == 0 {
    sizes = pier_sizes(tab)
    for (pier, people) in best_moves(sizes, boats_in(tab).map(text => number(text)), 0) {
      key_in(tab, pier, people)
      sailed.push((people, sizes[pier] - people))
    }

    wait(1s)
  }

  sailed
}

fn play_week(tab: BrowserTab) -> List<(Int, Int)> {
  tab.set_frame_rate(4)

  // Sound would move the test to Chromium, which is five times slower.
  tab.click("Mute")
  var sailed = play_day(tab)
  for twin in [7, 13, 5, 19, 11] {
    tab.click("Twin the {twin}")
    tab.click(css(".boatyard .primary"))
    sailed += play_day(tab)
  }

  sailed
}

test "a careful player finishes the week, and the plot has just the splits that they made" {
  set_time_limit(2m)
  tab = open_tab("/")
  sailed = play_week(tab)
  expect tab.is_visible("You saw the week out")
  people = sailed.sum(((small, large)) => small + large).with_commas()
  lost = (74 - sailed.size).with_noun("party", "parties")
  expect tab.texts(css(".summary"))
    == ["You carried {people} people in {sailed.size} parties, and {lost} gave up."]
  expect tab.count(css(".dot.used")) == Set.of(sailed).size
  for (small, large) in sailed {
    uses = sailed.count(pair => pair == (small, large))
    expect tab.count(
      css(".dot.used[aria-label^='{small + large} = {small} + {large}, used {uses} time']")
    ) == 1
  }
}
