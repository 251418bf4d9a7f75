import test_tabs { BrowserTab, css, open_tab, wait }
import ./player {
  advice_line, boats_in, key_in, key_to, number, open_quick_tab, patience, pier_sizes,
  play_days_on_time, point, slice, wait_for_party, waiting,
}
import ./primes { Seats }
import ./sample_weeks { sunday_twins }
import ./warning { can_seat, without }

with test_tabs

// Places 0 to 3 are the piers, and the next four are the seats of the first coach.
fn marked(tab: BrowserTab, mark: Str = ".warned") -> List<Int> {
  total = tab.count(css(mark))
  if total == 0 { return [] }
  piers = [0, 1, 2, 3].filter(pier => tab.count(css("{mark} #party-{pier}")) == 1)
  if piers.size == total { return piers }
  seats = [4, 5, 6, 7].filter(
    place => tab.count(css(".coach:first-of-type b{mark}:nth-of-type({place - 3})")) == 1
  )
  expect piers.size + seats.size == total
  piers + seats
}

test "the warning follows the cut, and marks just the parties that it would strand" {
  tab = open_tab("/")
  expect tab.texts(css(".tag")) == ["3 ways", "2 ways", "2 ways"]
  point(tab, 0, 11)
  expect tab.texts(css(".warned .size")) == ["18"]
  expect tab.texts(css(".tag")) == ["3 ways", "Stranded", "2 ways"]
  expect advice_line(tab) == "24 = 11 + 13 would leave the 18 without a pair."
  point(tab, 0, 17)
  expect tab.texts(css(".warned .size")) == ["20"]
  point(tab, 0, 19)
  expect tab.count(css(".warned")) == 0
  expect advice_line(tab) == "24 = 19 + 5 fills two boats, and strands nobody who's waiting."
}

test "the warning goes when the pointer does" {
  tab = open_tab("/")
  point(tab, 0, 11)
  tab.hover(css(".advice"))
  expect tab.count(css(".warned")) == 0 and tab.count(css(".blade")) == 0
}

test "ignoring the warning really does strand the party" {
  tab = open_tab("/")
  slice(tab, 0, 11)
  expect tab.texts(css(".tag")) == ["No pair in", "1 way"]
  slice(tab, 1, 5)
  expect advice_line(tab) == "18 = 5 + 13 can't sail. The 13 is back in 30 s."
  point(tab, 2, 3)
  expect tab.texts(css(".tag")) == ["Still no pair", "1 way"]
}

test "a party that already has no pair is marked as stuck, and the cut isn't blamed for it" {
  tab = open_quick_tab()
  key_in(tab, 0, 11)
  key_to(tab, 2, 3)
  expect advice_line(tab) == "20 = 3 + 17 fills two boats. The 18 still has no pair."
  expect tab.texts(css(".warned.stuck .size, .warned.stuck .tag")) == ["18", "Still no pair"]
  expect tab.count(css(".warned")) == 1
}

// The 20 needs 3 + 17 or 7 + 13, and the 14 needs 3 + 11 or both 7s.
fn open_wednesday_with_two_sevens() -> BrowserTab {
  tab = open_quick_tab()
  _ = play_days_on_time(tab, [7])
  expect waiting(tab) == ["24", "24", "20", "14"]
  tab
}

test "one cut marks several parties, among them one on the fourth pier that needs both twins" {
  tab = open_wednesday_with_two_sevens()
  key_in(tab, 0, 11)
  key_to(tab, 1, 7)
  expect marked(tab) == [2, 3] and tab.texts(css(".tag")) == ["2 ways", "Stranded", "Stranded"]
  expect advice_line(tab) == "24 = 7 + 17 would leave the 20 and the 14 without a pair."
  tab.press("left")
  expect marked(tab) == [] and tab.texts(css(".tag")) == ["2 ways", "1 way", "1 way"]
}

test "a party isn't marked if the twin of the boat that it needs stays in" {
  tab = open_wednesday_with_two_sevens()
  key_to(tab, 0, 7)
  expect marked(tab) == []
  expect advice_line(tab) == "24 = 7 + 17 fills two boats, and strands nobody who's waiting."
  tab.press("enter")
  key_to(tab, 1, 11)
  expect marked(tab) == [2, 3]
}

test "under a cut that's held still, a mark goes when the party's boats return" {
  tab = open_quick_tab()
  key_in(tab, 0, 11)
  point(tab, 2, 3)
  wait(29s)
  expect marked(tab) == [1] and tab.texts(css(".tag")) == ["Still no pair", "1 way"]
  wait(2s)
  expect marked(tab) == [] and tab.texts(css(".tag")) == ["2 ways", "2 ways"]
  expect advice_line(tab) == "20 = 3 + 17 fills two boats, and strands nobody who's waiting."
}

test "a cut that's held still begins to warn when its own boat returns" {
  tab = open_quick_tab()
  key_in(tab, 0, 11)
  point(tab, 2, 7)
  wait(29s)
  expect marked(tab) == [] and tab.texts(css(".tag")) == ["No pair in", "1 way"]
  wait(2s)
  expect marked(tab) == [1] and tab.texts(css(".tag")) == ["Stranded", "2 ways"]
  expect advice_line(tab) == "20 = 7 + 13 would leave the 18 without a pair."
}

test "a cut that's held still marks parties as they arrive, until its own party gives up" {
  set_time_limit(5m)
  tab = open_quick_tab()
  _ = play_days_on_time(tab, [7, 13, 5])
  expect waiting(tab) == ["14", "36", "26", "36"]

  // This leaves 5, 5, 7, 7, 23, 29 and 31, which have no pair for a 26, and only 5 + 29 for a 34.
  for pier, people in [3, 17, 13] { key_in(tab, pier, people) }
  point(tab, 3, 7)
  wait(23s)
  expect waiting(tab) == ["36"] and marked(tab) == []
  wait(2s)
  expect waiting(tab) == ["26", "34", "36"] and marked(tab) == [0, 1]
  expect tab.texts(css(".tag")) == ["Still no pair", "Stranded", "2 ways"]
  expect advice_line(tab)
    == "36 = 7 + 29 would leave the 34 without a pair. The 26 still has no pair."
  wait(2s)
  expect marked(tab) == [] and tab.texts(css(".tag")) == ["No pair in", "1 way"]
}

// Slices Friday's 34, and waits until its second coach has one party left for want of a pier.
fn fill_fridays_piers(twins: [Seats], cut: Int) -> BrowserTab {
  tab = open_quick_tab()
  _ = play_days_on_time(tab, twins)
  key_in(tab, 1, cut)
  wait(24.6s)
  expect tab.texts(css(".due"))[0] == "here"
  tab
}

test "a party whose coach is here is marked, named and logged, but one that isn't due is not" {
  set_time_limit(5m)
  tab = fill_fridays_piers([7, 3, 13], 11)
  expect waiting(tab) == ["14", "26", "26", "36"]
  expect tab.texts(css(".coach b", text: "34")).size == 2
  key_to(tab, 3, 17)
  expect tab.count(css(".warned")) == 0
  key_to(tab, 3, 5)
  expect advice_line(tab) == "36 = 5 + 31 would leave the 34 without a pair."
  expect tab.texts(css(".warned")) == ["34"]
  expect tab.texts(css(".coach:first-of-type .warned")) == ["34"]
  expect tab.name_of(css(".coach .warned [role=img]")) == "Stranded"
  tab.press("enter")
  expect patience(tab, 3) == "Gives up in 26 s"

  // Nobody else is served, so this is the week's last trip.
  wait(1m)
  expect tab.count(css(".dot.costly[aria-label^='36 = 5 + 31'][aria-label$='1 party']")) == 1
  tab.click("Logbook")
  tab.press_in(css("th button", showing: "Trip"), "enter")
  tab.press("enter")
  expect tab.texts(css("tbody td"))[..5] == ["28", "Friday", "36", "5 + 31", "1"]
}

test "the advice blames a cut for the party whose last pair it takes, and names the other apart" {
  set_time_limit(5m)
  tab = fill_fridays_piers([7, 3, 3], 5)
  expect waiting(tab) == ["12", "24", "26", "36"]
  key_to(tab, 1, 11)
  expect advice_line(tab)
    == "24 = 11 + 13 would leave the 32 without a pair. The 12 still has no pair."
  expect tab.texts(css(".warned:not(.stuck)")) == ["32"] and marked(tab) == [0, 4]
}

// The places that a cut marks as stranded, and as stuck.
data Marks { stranded: List<Int>, stuck: List<Int> }

// The sizes that the advice gives in its first sentence, after the sum, and in any second one.
fn named(tab: BrowserTab) -> (List<Int>, List<Int>) {
  (first, second) = advice_line(tab).cut('.')
  (numbers_in(first)[3..], numbers_in(second else ""))
}

fn numbers_in(text: Str) -> List<Int> {
  text.replace(",", "").split(' ').list().filter_map(word => word.to_int())
}

// Up to three parties are named, and more are counted.
fn names(sizes: [Int], places: [Int]) -> List<Int> {
  if places.size > 3 { [places.size] } else { places.map(place => sizes[place]) }
}

// Moves the cut along each party on a pier, and compares the marks and the advice with those that a
// plain model works out from the boats and parties that show.
fn check_every_cut(tab: BrowserTab) -> List<Marks> {
  var sizes = pier_sizes(tab)
  if tab.is_visible("here") {
    sizes += tab.texts(css(".coach:first-of-type b")).map(text => number(text))
  }

  free = boats_in(tab).map(text => number(text))
  var seen = List<Marks>()
  for pier, size in sizes[..4] {
    for people in 1..size by 2 {
      if people == 1 { key_to(tab, pier, 1) } else { tab.press("right") }
      left = without(free, people, size - people) else {
        expect marked(tab) == []
        continue
      }

      expected = List
        .filled_by(sizes.size, place => place)
        .filter(other => other != pier and sizes[other] > 0 and not can_seat(left, sizes[other]))
      stranded = expected.filter(other => can_seat(free, sizes[other]))
      stuck = expected.filter(other => not stranded.has(other))
      expect marked(tab, mark: ".warned:not(.stuck)") == stranded
      expect marked(tab, mark: ".warned.stuck") == stuck
      expect named(tab) == (names(sizes, stranded), names(sizes, stuck))
      seen.push(Marks { stranded, stuck })
    }
  }

  seen
}

test "as each of Sunday's coaches comes, every cut marks what a plain model does" {
  set_time_limit(5m)
  tab = open_quick_tab()
  var seen = List<Marks>()
  for move in play_days_on_time(tab, sunday_twins) {
    wait_for_party(tab, move)
    if waiting(tab).size == 4 { seen += check_every_cut(tab) }
    key_in(tab, move.split.pier, move.split.cut)
  }

  // The day has to be tight enough to try the warning.
  expect [0, 1, 2, 3].all(pier => seen.any(marks => marks.stranded.has(pier)))
  expect seen.any(marks => marks.stranded.size > 1)
}

test "while a coach waits for piers, every cut marks what a plain model does" {
  set_time_limit(5m)
  tab = open_quick_tab()
  moves = play_days_on_time(tab, sunday_twins)
  key_in(tab, moves[0].split.pier, moves[0].split.cut)
  wait(16.6s)
  var seen = check_every_cut(tab)

  // These careless cuts leave parties with no pair, on the piers and on the coach.
  for (pier, people) in [(0, 5), (2, 5)] {
    key_in(tab, pier, people)
    expect tab.is_visible("here")
    seen += check_every_cut(tab)
  }

  expect [4, 5, 6].all(place => seen.any(marks => (marks.stranded + marks.stuck).has(place)))
  expect seen.any(marks => not marks.stranded.is_empty() and not marks.stuck.is_empty())
  expect seen.any(marks => marks.stranded.any(place => place >= 4))
  expect seen.any(marks => marks.stuck.any(place => place >= 4))
  expect seen.any(marks => marks.stuck.any(place => place < 4))
}
