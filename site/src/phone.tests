// Tests of what a phone shows, upright and on its side.
import test_tabs { BrowserTab, becomes_true, css, open_tab, wait }
import ./cut { shortest_line }
import ./harbor { Harbor, Split }
import ./journal { Logged }
import ./measures { check_in_view, figures, is_within, overlaps, phones }
import ./player {
  advice_line, key_in, key_to, lose_first_tuesday, open_kept, play_moves, review_column,
}
import ./sample_weeks {
  careless_sunday, evening_after, morning_after, splits, sunday_twins, wait_until,
}
import ./warning
import ./way { every_way }
import ./week { known_seed, play_day_on_time, still_to_serve }

with test_tabs

const everything = ".day, .carried, .stars, .controls > *, .moored .sailboat, .marker, .advice, .pier, .sign, .crowd, .tag, .count, .coach, .mark, .practice, .hint"

// Checks the window as it stands against the harbor that it should show.
fn check_window(tab: BrowserTab, today: Harbor, width: Int, height: Int) {
  expect tab.bounding_boxes(css("main, {everything}"))
      .filter(box => not is_within(box, width, height))
    == []
  expect tab.bounding_boxes(css(".boat, .crowd, .tag, .controls"))
    .all(box => box.x >= 0.0 and box.x + box.width <= F64(width))
  read = tab.bounding_boxes(css(figures))
  expect overlaps(read) == []
    and not tab.overflows_horizontally(css("header *:not(h1), .tag, .due"))

  // The smallest type is 11 pixels.
  expect read.filter(box => box.height < 10.9) == []

  // Nothing has been hidden to make room.
  expect tab.texts(css(".day b, .carried b, .advice")).size == 3
  expect tab.bounding_boxes(css(".stars, .controls > *, .pier")).size == 8
  expect tab.texts(css(".moored text, .marker b")) == today.boats.map(boat => "{boat.seats}")
  expect tab.texts(css(".marker small")).size
    == today.boats.count(boat => not boat.is_in(today.now))
  expect tab.texts(css(".size, .tag")).size == 2 * today.piers.count(place => place is not none)
  due_times = Set.of(today.road.map(party => party.due_at)).keys()
  on_two_coaches = today.road.filter(party => due_times[..min(2, due_times.size)].has(party.due_at))
  expect tab.texts(css(".coach:nth-of-type(-n + 2) b"))
    == on_two_coaches.map(party => "{party.size}")

  // cut.tests shows that a line this long gives each cut that can sail its 8 pixels.
  lines = tab.bounding_boxes(css(".crowd"))
  for i, party in today.piers.filter_map(place => place?.party) {
    expect lines[i].width >= F64(min(26 * party.size, shortest_line))
  }
}

// Aims each cut in each size of window. The piers must stay put under the player's finger.
fn check_phones(kept: Logged, cuts: [Split]) {
  tab = open_kept(kept)
  for (width, height) in phones {
    tab.resize(width, height)
    wait(1s)
    piers = tab.bounding_boxes(css(".pier"))
    for split in cuts {
      key_to(tab, split.pier, split.cut)
      wait(250ms)
      check_window(tab, kept.week.harbor, width, height)
      expect tab.bounding_boxes(css(".pier")) == piers and tab.texts(css(".count")).size == 2
    }
  }
}

test "a phone shows all of the opening screen, and a lost Tuesday's results don't scroll sideways" {
  tab = open_tab("/")
  tab.resize(360, 680)
  wait(1s)
  check_window(tab, Logged(known_seed).week.harbor, 360, 680)
  lose_first_tuesday(tab)
  expect not tab.overflows_horizontally(css(".results"))
}

test "on every day, a phone shows all that a player needs, whole and uncovered" {
  set_time_limit(5m)
  var kept = morning_after(sunday_twins[..each(0..6)])
  _ = kept.launch(splits(kept.week)[0])
  wait_until(edit kept, 16_000)

  // These put the counts at both ends of a line, and choose the least and greatest boats that can
  // go.
  last = kept.week.harbor.party_on(2) else panic("the third pier has a party")
  by_boat = splits(kept.week).sorted_by(split => split.cut)
  check_phones(kept, [
    Split { pier: 1, cut: 1 },
    Split { pier: 2, cut: last.size - 1 },
    by_boat[0],
    by_boat[by_boat.size - 1],
  ])
}

test "on a phone, Sunday's 41 is whole when it's chosen, with every boat in" {
  set_time_limit(5m)
  kept = morning_after(sunday_twins)
  split = Split { pier: 0, cut: 41 }
  expect splits(kept.week).has(split)
  check_phones(kept, [split])
}

test "on a Sunday with a coach of four next, a phone shows the marks and a long line of advice" {
  set_time_limit(5m)
  (kept, split) = careless_sunday()
  warned = warning.of(kept.week.harbor, split)
  expect warned.stranded.size + warned.stuck.size == 5
  check_phones(kept, [split])
}

test "on a phone, the notices that parties have given up cover nothing" {
  set_time_limit(5m)
  var kept = morning_after(sunday_twins)
  if each(false, true) { kept.sail_again(:sunday) }
  _ = kept.launch(splits(kept.week)[0])
  wait_until(edit kept, 21_500)
  tab = open_kept(kept)
  tab.click("Untimed")
  wait(1s)
  tab.click("Untimed")
  expect tab.count(css(".toast")) == 3
  wait_until(edit kept, 22_500)
  for (width, height) in phones {
    tab.resize(width, height)
    wait(750ms)
    expect tab.has_text(css(".toast"), "gave up")
    check_window(tab, kept.week.harbor, width, height)
  }
}

test "on a phone, the logbook shows every column whole, without a sideways scroll" {
  set_time_limit(5m)
  kept = morning_after(sunday_twins)
  tab = open_kept(kept)
  tab.click("Untimed")
  key_in(tab, 0, 11)
  wait(1m)
  tab.click("Logbook")

  // Wednesday has the longest name, and the last trip is Sunday's.
  trip = kept.week.trips[6]
  wednesday = "7 Wednesday {trip.size} {trip.small} + {trip.large} 0"
  for (width, height) in phones {
    tab.resize(width, height)
    for (distance, row) in [(-5000.0, wednesday), (5000.0, "55 Sunday 48 11 + 37 0")] {
      tab.scroll_by(css(".logbook"), 0.0, distance)
      wait(1s)
      cells = tab.bounding_boxes(css("th, td"))
      expect cells.all(box => box.x >= 0.0 and box.x + box.width <= F64(width))
      expect not tab.overflows_horizontally(css("html, .results, .logbook, th, th *, td"))
      expect tab.texts(css("th")) == ["Trip", "Day", "Party", "Boats", "Parties stranded"]
      expect tab.texts(css("tbody tr")).has(row)
    }
  }
}

test "on a practice Sunday, a tap on Hint shows its cut, with all that a phone showed before" {
  set_time_limit(5m)
  var kept = morning_after(sunday_twins)
  kept.sail_again(:sunday)
  expect every_way(kept.week.fleet_seats(), still_to_serve(kept.week)).any(way => way[0] == 11)
  tab = open_kept(kept)
  for (width, height) in phones {
    tab.resize(width, height)
    wait(1s)
    tab.tap("Hint")
    wait(250ms)
    check_window(tab, kept.week.harbor, width, height)
    expect tab.texts(css(".practice, .hint, .count")) == ["Practice", "Hint", "11", "37"]
    expect advice_line(tab) == "48 = 11 + 37 fills two boats, and strands nobody who's waiting."
    tab.press("escape")
  }

  // A finger on the hint's cut then slices it.
  line = tab.bounding_box(player.party(0))
  tab.finger_down(player.party(0), line.width * 11.0 / 48.0, 30.0)
  tab.finger_up()
  expect tab.texts(css(".marker b")) == ["11", "37"]
}

test "on a phone, Sunday's review has all 20 rows and its buttons, without a sideways scroll" {
  set_time_limit(5m)
  tab = open_kept(careless_sunday().0)
  tab.click("Untimed")
  expect becomes_true(2m, () => tab.count(css(".results")) == 1)
  for (width, height) in phones {
    tab.resize(width, height)
    expect not tab.overflows_horizontally(css("html, .results, .reviews button"))
    tab.tap("Review Sunday")
    wait(1s)
    expect review_column(tab, 1).size == 20 and tab.count(css(".wrong-turn")) == 1
    expect tab.has_text(css(".review"), "took its last pair")
    expect not tab.overflows_horizontally(css("html, .review, .review div, .review :is(th, td)"))
    check_in_view(tab, ".review, .verdict, .review footer button", 4, width, height)

    // The keys can scroll to the last row too.
    for _ in 0..2 { tab.press("shift+tab") }
    tab.press("end")
    wait(1s)
    check_in_view(tab, ".review tbody tr:last-child", 1, width, height)
    tab.tap("Close")
    wait(1s)
  }
}

// Without its long reasons, a sound Sunday's column of fates is narrower than a careless one's.
test "on a phone, no sum in Sunday's review is broken across lines" {
  set_time_limit(5m)
  is_sound = each(true, false)
  tab = open_kept(if is_sound { morning_after(sunday_twins) } else { careless_sunday().0 })
  if is_sound {
    var rehearsal = morning_after(sunday_twins).week
    play_moves(tab, play_day_on_time(edit rehearsal))
  }

  tab.click("Untimed")
  expect becomes_true(2m, () => tab.count(css(".results")) == 1)
  tab.click("Review Sunday")
  expect tab.has_text(
    css(".review"),
    if is_sound { "Sailed in 31 + 37" } else { "took its last pair" },
  )
  pluses = tab.texts(css(".review")).join("").bytes.count(byte => byte == '+')
  for (width, height) in phones {
    tab.resize(width, height)
    wait(1s)

    // Every sum is measured, and two lines of the smallest type are over 25 pixels high.
    sums = tab.bounding_boxes(css(".review .sum"))
    expect sums.size == pluses and sums.filter(box => box.height > 25.0) == []
  }
}

test "on every evening, all of the boatyard's buttons show without scrolling" {
  set_time_limit(5m)
  evening = each(1..6)
  tab = open_kept(evening_after(sunday_twins[..evening]))
  for (width, height) in phones + [(1280, 600), (1280, 680)] {
    tab.resize(width, height)
    wait(1s)

    // There's one for each size of boat, one to open and one to review.
    check_in_view(tab, ".boatyard button", 6 + evening + 2, width, height)
    yard = tab.bounding_box(css(".boatyard"))
    buttons = tab.bounding_boxes(css(".boatyard button"))
    expect buttons.all(box => box.y >= yard.y and box.y + box.height <= yard.y + yard.height)
    expect overlaps(buttons) == [] and not tab.overflows_horizontally(css(".boatyard, .choice"))
  }
}

test "on the other days too, the Hint button and Practice cover nothing" {
  set_time_limit(5m)
  var kept = morning_after(sunday_twins[..each(0..5)])
  kept.sail_again(kept.week.day)
  check_phones(kept, splits(kept.week).sorted_by(split => split.cut)[..1])
}
