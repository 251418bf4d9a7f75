// Tests of the page as a whole.
import test_tabs { BrowserTab, css, open_tab, wait }
import ./player {
  advice_line, boats_in, key_in, number, open_quick_tab, party, patience, pier_sizes,
  play_days_on_time, play_moves, stars, waiting,
}

with test_tabs

test "the first slice goes as README.md shows it" {
  tab = open_tab("/")
  expect waiting(tab) == ["24", "18", "20"]
  tab.press("1")
  expect advice_line(tab) == "24 = 13 + 11 would leave the 18 without a pair."
  expect tab.texts(css(".warned:not(.stuck) .size")) == ["18"]
  for _ in 0..4 { tab.press("left") }
  expect advice_line(tab) == "24 = 5 + 19 fills two boats, and strands nobody who's waiting."
  tab.press("enter")
  expect tab.texts(css(".marker b, .carried > *")) == ["24", "carried", "5", "19"]
  wait(1.5s)
  expect patience(tab, 1) == "Gives up in 44 s"
}

// The longest run of (pier, cut) moves that these boats allow, from this pier on.
fn best_moves(sizes: [Int], free: [Int], pier: Int) -> List<(Int, Int)> {
  if pier == sizes.size { return [] }
  var best = best_moves(sizes, free, pier + 1)
  for b in 0..free.size {
    for a in 0..b {
      if free[a] + free[b] != sizes[pier] { continue }
      rest = best_moves(sizes, free[..a] + free[a + 1..b] + free[b + 1..], pier + 1)
      if rest.size + 1 >= best.size { best = [(pier, free[a])] + rest }
    }
  }

  best
}

fn plan(tab: BrowserTab) -> List<(Int, Int)> {
  best_moves(pier_sizes(tab), boats_in(tab).map(text => number(text)), 0)
}

// Plays by what the page shows until the day is over, and returns the pairs of boats that sailed.
fn play_day(tab: BrowserTab) -> List<(Int, Int)> {
  var sailed = List<(Int, Int)>()
  while tab.count(css(".boatyard, .results")) == 0 {
    sizes = pier_sizes(tab)
    for (pier, people) in plan(tab) {
      key_in(tab, pier, people)
      sailed.push((people, sizes[pier] - people))
    }

    wait(1s)
  }

  sailed
}

// Plays a day for each twin, and opens the one after.
fn play_days(tab: BrowserTab, twins: [Int]) -> List<(Int, Int)> {
  var sailed = List<(Int, Int)>()
  for twin in twins {
    sailed += play_day(tab)
    tab.click("Twin the {twin}")
    tab.click(css(".boatyard .primary"))
  }

  sailed
}

test "a careful player finishes the week, and the plot has just the splits that they made" {
  set_time_limit(5m)
  tab = open_quick_tab()
  sailed = play_days(tab, [7, 13, 5, 19, 11]) + play_day(tab)
  expect tab.is_visible("You saw the week out")
  people = sailed.sum(((small, large)) => small + large).with_commas()
  lost = (74 - sailed.size).with_noun("party", "parties")
  expect tab.texts(css(".summary"))
    == ["You carried {people} people in {sailed.size} parties, and {lost} gave up."]
  expect tab.count(css(".dot.used")) == Set.of(sailed).size
  for (small, large) in sailed {
    uses = sailed.count(pair => pair == (small, large))
    dot = css(".dot.used[aria-label^='{small + large} = {small} + {large}, used {uses} time']")
    expect tab.count(dot) == 1
    expect tab.attribute(dot, "r") == "{4.0 + 3.5 * F64(uses).sqrt()}"
  }
}

test "with the right splits, every party of the week sails as soon as it shows" {
  set_time_limit(5m)
  tab = open_quick_tab()
  play_moves(tab, play_days_on_time(tab, [7, 13, 5, 19, 37]))
  expect tab.is_visible("You saw the week out") and stars(tab) == "5 of 5 stars"
  expect tab.texts(css(".summary"))
    == ["You carried 2,190 people in 74 parties, and 0 parties gave up."]
}

test "the rest of a double click doesn't fall on the party that takes the pier" {
  set_time_limit(5m)
  tab = open_quick_tab()
  _ = play_days(tab, [7, 13, 5])

  // On Friday, the second coach comes two seconds before the first one's parties give up.
  moves = plan(tab)
  key_in(tab, moves[0].0, moves[0].1)
  wait(24.6s)
  expect tab.texts(css(".due"))[0] == "here"
  (pier, people) = moves[1]
  key_in(tab, pier, people)
  carried = tab.texts(css(".carried b"))
  wait(300ms)
  tab.click(party(pier))
  expect tab.texts(css(".carried b")) == carried and tab.count(css(".refused")) == 0
  wait(300ms)
  tab.click(party(pier))
  expect tab.texts(css(".carried b")) != carried or tab.count(css(".refused")) == 1
}

test "clicking and typing at random breaks nothing" {
  set_time_limit(2m)
  open_quick_tab().run_random_steps(80)
}

test "each coach on the road shows its own parties, who then take the piers" {
  set_time_limit(5m)
  tab = open_quick_tab()
  _ = play_days(tab, [7, 13])
  expect tab.texts(css(".due")) == ["in 36 s", "in 72 s"] and tab.count(css(".coach b")) == 8
  coming = tab.texts(css(".coach b"))
  for (pier, people) in plan(tab) { key_in(tab, pier, people) }
  wait(10s)
  expect waiting(tab) == coming[..4] and tab.texts(css(".coach b")) == coming[4..]
}
