// Tests of what a phone shows, upright and on its side.
import test_tabs { BoundingBox, BrowserTab, css, wait }
import ./cut { shortest_line }
import ./harbor { Harbor, Split }
import ./journal { Logged, careless_sunday, morning_after, splits, wait_until }
import ./player { key_in, key_to, open_kept }
import ./primes { Seats }
import ./warning

with test_tabs

const phones: List<(Int, Int)> = [(320, 680), (360, 680), (667, 375), (800, 380)]

fn is_within(box: BoundingBox, width: Int, height: Int) -> Bool {
  box.x >= -0.5
    and box.y >= -0.5
    and box.x + box.width <= F64(width) + 0.5
    and box.y + box.height <= F64(height) + 0.5
}

const everything = ".day, .carried, .stars, .controls > *, .moored .sailboat, .marker, .advice, .pier, .sign, .crowd, .tag, .count, .coach, .mark"

// The words and figures, and the ring that counts down a party's patience.
const figures = ".day b, .carried b, .stars, .controls > *, .moored text, .marker > *, .advice, .sign, .tag, .count, .due, .coach b, .toast:last-child"

fn overlaps(boxes: [BoundingBox]) -> List<(BoundingBox, BoundingBox)> {
  var found = List<(BoundingBox, BoundingBox)>()
  for i, a in boxes {
    for b in boxes[..i] {
      across = min(a.x + a.width, b.x + b.width) - max(a.x, b.x)
      down = min(a.y + a.height, b.y + b.height) - max(a.y, b.y)
      if across > 0.5 and down > 0.5 { found.push((a, b)) }
    }
  }

  found
}

// Checks the window as it stands against the harbor that it should show.
fn check_window(tab: BrowserTab, today: Harbor, width: Int, height: Int) {
  expect tab.bounding_boxes(css("main, {everything}"))
      .filter(box => not is_within(box, width, height))
    == []
  read = tab.bounding_boxes(css(figures))
  expect overlaps(read) == []
    and not tab.overflows_horizontally(css("header *:not(h1), .tag, .due"))

  // The smallest type is 11 pixels.
  expect read.filter(box => box.height < 10.9) == []

  // Nothing has been hidden to make room.
  expect tab.texts(css(".day b, .carried b, .advice")).size == 3
  expect tab.bounding_boxes(css(".stars, .controls > *, .pier")).size == 8
  expect tab.texts(css(".moored text, .marker b")) == today.boats.map(boat => "{boat.seats}")
  expect tab.texts(css(".marker small")).size
    == today.boats.count(boat => not boat.is_in(today.now))
  expect tab.texts(css(".size, .tag")).size == 2 * today.piers.count(place => place is not none)
  due_times = Set.of(today.road.map(party => party.due_at)).keys()
  on_two_coaches = today.road.filter(party => due_times[..min(2, due_times.size)].has(party.due_at))
  expect tab.texts(css(".coach:nth-of-type(-n + 2) b"))
    == on_two_coaches.map(party => "{party.size}")

  // cut.tests shows that a line this long gives each cut that can sail its 8 pixels.
  lines = tab.bounding_boxes(css(".crowd"))
  for i, party in today.piers.filter_map(place => place?.party) {
    expect lines[i].width >= F64(min(26 * party.size, shortest_line))
  }
}

// Aims each cut in each size of window. The piers must stay put under the player's finger.
fn check_phones(kept: Logged, cuts: [Split]) {
  tab = open_kept(kept)
  for (width, height) in phones {
    tab.resize(width, height)
    wait(1s)
    piers = tab.bounding_boxes(css(".pier"))
    for split in cuts {
      key_to(tab, split.pier, split.cut)
      wait(250ms)
      check_window(tab, kept.week.harbor, width, height)
      expect tab.bounding_boxes(css(".pier")) == piers and tab.texts(css(".count")).size == 2
    }
  }
}

const twins: List<Seats> = [5, 13, 19, 29, 37]

test "on every day, a phone shows all that a player needs, whole and uncovered" {
  set_time_limit(5m)
  var kept = morning_after(twins[..each(0..6)])
  _ = kept.launch(splits(kept.week)[0])
  wait_until(edit kept, 16_000)

  // These put the counts at both ends of a line, and choose the least and greatest boats that can
  // go.
  last = kept.week.harbor.party_on(2) else panic("the third pier has a party")
  by_boat = splits(kept.week).sorted_by(split => split.cut)
  check_phones(kept, [
    Split { pier: 1, cut: 1 },
    Split { pier: 2, cut: last.size - 1 },
    by_boat[0],
    by_boat[by_boat.size - 1],
  ])
}

test "on a phone, Sunday's 41 is whole when it's chosen, with every boat in" {
  set_time_limit(5m)
  kept = morning_after(twins)
  split = Split { pier: 0, cut: 41 }
  expect splits(kept.week).has(split)
  check_phones(kept, [split])
}

test "on a Sunday with a coach of four next, a phone shows the marks and a long line of advice" {
  set_time_limit(5m)
  (kept, split) = careless_sunday()
  warned = warning.of(kept.week.harbor, split)
  expect warned.stranded.size + warned.stuck.size == 5
  check_phones(kept, [split])
}

test "on a phone, the notices that parties have given up cover nothing" {
  set_time_limit(5m)
  var kept = morning_after(twins)
  _ = kept.launch(splits(kept.week)[0])
  wait_until(edit kept, 21_500)
  tab = open_kept(kept)
  tab.click("Untimed")
  wait(1s)
  tab.click("Untimed")
  expect tab.count(css(".toast")) == 3
  wait_until(edit kept, 22_500)
  for (width, height) in phones {
    tab.resize(width, height)
    wait(750ms)
    expect tab.has_text(css(".toast"), "gave up")
    check_window(tab, kept.week.harbor, width, height)
  }
}

test "on a phone, the logbook shows every column whole, without a sideways scroll" {
  set_time_limit(5m)
  kept = morning_after(twins)
  tab = open_kept(kept)
  tab.click("Untimed")
  key_in(tab, 0, 11)
  wait(1m)
  tab.click("Logbook")

  // Wednesday has the longest name, and the last trip is Sunday's.
  trip = kept.week.trips[6]
  wednesday = "7 Wednesday {trip.size} {trip.small} + {trip.large} 0"
  for (width, height) in phones {
    tab.resize(width, height)
    for (distance, row) in [(-5000.0, wednesday), (5000.0, "55 Sunday 48 11 + 37 0")] {
      tab.scroll_by(css(".logbook"), 0.0, distance)
      wait(1s)
      cells = tab.bounding_boxes(css("th, td"))
      expect cells.all(box => box.x >= 0.0 and box.x + box.width <= F64(width))
      expect not tab.overflows_horizontally(css("html, .results, .logbook, th, th *, td"))
      expect tab.texts(css("th")) == ["Trip", "Day", "Party", "Boats", "Parties stranded"]
      expect tab.texts(css("tbody tr")).has(row)
    }
  }
}
