import test_tabs { BrowserTab, becomes_true, css, open_blank_tab, open_tab, wait }
import ./cut { shortest_line }
import ./player {
  abandon_week, advice_line, boats_in, gap_after, key_in, key_to, number, open_quick_tab, party,
  play_days_on_time, point, slice, wait_for_party, waiting,
}
import ./warning { without }

with test_tabs

test "pointing parts the crowd, and clicking sends it off" {
  tab = open_tab("/")
  expect waiting(tab) == ["24", "18", "20"] and tab.count(css("#party-1 .tourist")) == 18
  point(tab, 0, 5)
  expect tab.texts(css(".count.ready")) == ["5", "19"]
  expect tab.count(css(".tourist.left")) == 5 and tab.count(css(".tourist.right")) == 19
  slice(tab, 0, 5)
  expect waiting(tab) == ["18", "20"] and tab.count(css(".blade")) == 0
}

test "a cut that fills no boats is refused, with the reason" {
  tab = open_tab("/")
  slice(tab, 0, 3)
  expect waiting(tab) == ["24", "18", "20"] and tab.count(css(".refused")) == 1
  expect advice_line(tab) == "24 = 3 + 21 can't sail. 21 is 3 × 7."
  expect tab.texts(css(".count.ready")) == ["3"]
  point(tab, 1, 9)
  expect advice_line(tab) == "18 = 9 + 9 can't sail. 9 is 3 × 3."
}

// What can happen between a mouse's last move and its click.
type Meanwhile = nothing | boats_return | keys_move_cut | keys_pick_pier_again

test "a mouse that hasn't moved slices the cut that's showing, whatever has happened meanwhile" {
  set_time_limit(2m)
  meanwhile = each(Meanwhile.all)
  tab = open_quick_tab()
  tab.resize(320, 680)
  key_in(tab, 1, 5)

  // In so short a line, this is nearest to the cut at 3, but within reach of the one at 5.
  tab.point_at(party(0), tab.bounding_box(party(0)).width * 3.95 / 24.0, 30.0)
  match meanwhile {
    :nothing => {}
    :boats_return => wait(31s)
    :keys_move_cut => key_to(tab, 0, 7)
    :keys_pick_pier_again => {
      tab.press("3")
      tab.press("1")
    }
  }

  shown = tab.texts(css(".count"))
  can_sail = tab.count(css(".count.ready")) == 2
  tab.pointer_down()
  expect shown.size == 2 and tab.texts(css(".count")) == shown
  tab.pointer_up()
  expect waiting(tab) == if can_sail { ["20"] } else { ["24", "20"] }
  if can_sail { expect shown.all(seats => not boats_in(tab).has(seats)) }
}

test "a finger slices where it lands, though the keys had put the cut elsewhere" {
  tab = open_blank_tab()
  tab.add_touch_screen()
  tab.visit("/")
  key_to(tab, 0, 11)
  tab.finger_down(party(0), gap_after(5), 30.0)
  tab.finger_up()
  expect boats_in(tab) == ["3", "7", "11", "13", "17"]
}

test "a drag slices where it ends, even if it has strayed over another party" {
  tab = open_tab("/")
  point(tab, 0, 3)
  tab.pointer_down()
  tab.point_at(party(0), gap_after(7), 110.0)
  tab.pointer_up()
  expect waiting(tab) == ["18", "20"]
}

test "a drag off the end of the line, or one that began elsewhere, slices nobody" {
  tab = open_tab("/")
  point(tab, 0, 5)
  tab.pointer_down()
  point(tab, 0, 27)
  tab.pointer_up()
  expect tab.count(css(".blade")) == 0
  tab.hover(css(".advice"))
  tab.pointer_down()
  point(tab, 0, 5)
  tab.pointer_up()
  tab.right_click(party(0))
  expect waiting(tab) == ["24", "18", "20"]
}

test "a finger slices when it lifts, but not when it's interrupted or another one lifts" {
  tab = open_blank_tab()
  tab.add_touch_screen()
  tab.visit("/")
  tab.finger_down(party(0), gap_after(5), 30.0)
  tab.cancel_touch()
  expect tab.count(css(".blade")) == 0
  tab.finger_down(party(0), gap_after(3), 30.0)
  tab.finger_move(party(0), gap_after(5), 30.0)
  tab.finger_down(party(0), gap_after(11), 30.0, finger: 2)
  tab.finger_up(finger: 2)
  expect waiting(tab) == ["24", "18", "20"] and tab.texts(css(".count")) == ["5", "19"]
  tab.finger_up()
  expect waiting(tab) == ["18", "20"]
}

test "a party that's sliced is seen to board, in its two halves" {
  tab = open_tab("/")
  slice(tab, 1, 7)
  expect tab.count(css(".boarding .left")) == 7 and tab.count(css(".boarding .right")) == 11
  wait(600ms)
  expect tab.count(css(".boarding")) == 0
}

type Hand = mouse | finger

// The ways that a party can turn up where the player was about to press something else.
type Change =
  | day_opens
  | pause_ends
  | pause_is_dismissed
  | week_restarts
  | party_sails
  | party_gives_up

// Makes the change, and returns the piers that it put a party on or uncovered.
fn make(tab: BrowserTab, change: Change) -> List<Int> {
  match change {
    :day_opens => _ = play_days_on_time(tab, [7])
    :pause_ends => {
      tab.press("p")
      tab.click("Back to the lake")
    }
    :pause_is_dismissed => {
      tab.press("p")
      tab.press("escape")
    }
    :week_restarts => abandon_week(tab)
    :party_sails | :party_gives_up => {
      // Friday's second coach comes two seconds before the first one's parties give up.
      _ = play_days_on_time(tab, [7, 13, 5])
      key_in(tab, 0, 3)
      wait(24.6s)
      expect waiting(tab) == ["26", "36", "26", "36"]
      if change == :party_sails { key_in(tab, 1, 7) }
      expect becomes_true(2s, () => waiting(tab)[1] == "34")
      return [1]
    }
  }

  [0, 1, 2, 3].filter(pier => tab.count(party(pier)) == 1)
}

// Presses and lets go on a party, and returns whether it then sailed or was refused.
fn is_taken_as_slice(tab: BrowserTab, pier: Int, hand: Hand) -> Bool {
  before = waiting(tab)
  match hand {
    :mouse => tab.click(party(pier))
    :finger => tab.tap(party(pier))
  }

  waiting(tab) != before or tab.count(css(".refused#party-{pier}")) == 1
}

test "however a party turns up, a press doesn't slice it until there's been time to see it" {
  set_time_limit(5m)
  change = each(Change.all)
  tab = open_blank_tab()
  tab.add_touch_screen()
  tab.visit("/")
  tab.set_frame_rate(10)
  tab.click("Mute")
  piers = make(tab, change)
  expect not piers.is_empty()
  wait(250ms)
  for pier in piers {
    for hand in Hand.all { expect not is_taken_as_slice(tab, pier, hand) }
  }

  wait(350ms)
  expect is_taken_as_slice(tab, piers[0], :finger)
}

test "ending a pause with two presses of a key doesn't slice the party that gets the focus back" {
  tab = open_tab("/")
  key_to(tab, 0, 5)
  tab.press("p")
  key = each("enter", "space")
  tab.press(key)
  wait(250ms)
  tab.press(key)
  expect tab.is_focused(party(0)) and waiting(tab) == ["24", "18", "20"]
}

// Puts a finger this many pixels to the right of a cut.
fn touch(tab: BrowserTab, size: Int, split: Split, error: F64) {
  line = tab.bounding_box(party(split.pier))
  expect line.width >= F64(min(26 * size, shortest_line))
  tab.finger_down(party(split.pier), line.width * F64(split.cut) / F64(size) + error, 30.0)
}

test "on a narrow phone, a finger can reach every cut that can sail in each of Sunday's parties" {
  set_time_limit(10m)
  tab = open_blank_tab()
  tab.add_touch_screen()
  tab.resize(320, 680)
  tab.visit("/")
  tab.set_frame_rate(4)
  tab.click("Mute")

  // Twins of the largest boats bring the largest parties.
  moves = play_days_on_time(tab, [19, 23, 29, 31, 37])
  expect moves.map(move => move.size).sorted()[17..] == [64, 68, 70]
  wait(500ms)
  for move in moves {
    wait_for_party(tab, move)
    free = boats_in(tab).map(text => number(text))
    for people in Set.of(free) {
      if without(free, people, move.size - people) is none { continue }
      for error in [-2.0, 2.0] {
        touch(tab, move.size, Split { ..move.split, cut: people }, error)
        expect tab.texts(css(".count.ready")) == ["{people}", "{move.size - people}"]
        tab.cancel_touch()
      }
    }

    touch(tab, move.size, move.split, 0.0)
    tab.finger_up()
    expect tab.count(party(move.split.pier)) == 0
  }

  wait(2s)
  expect tab.is_visible("You saw the week out")
}
