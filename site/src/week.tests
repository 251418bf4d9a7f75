import ./timetable { timely_cuts }

// On Tuesday this seed brings parties of 24, 18 and 20, and then of 24, 30 and 16.
pub const known_seed = 2096

// Makes whichever split strands the fewest parties, or waits a second if there's none.
fn take_turn(edit week: Week) {
  var splits = List<Split>()
  for pier in 0..harbor.pier_count {
    for seats in week.fleet_seats() { splits.push(Split { pier, cut: seats }) }
  }

  splits.retain(split => week.harbor.boats_for(split) is not none)
  match splits.min_by(split => warning.of(week.harbor, split).stranded.size) {
    some(split) => _ = week.launch(split)
    none => _ = week.advance(1000)
  }
}

fn play_day(edit week: Week) {
  while week.stage() == :open { take_turn(edit week) }
}

pub fn still_to_serve(week: Week) -> List<Party> {
  week.harbor.piers.filter_map(pier => pier?.party) + week.harbor.road
}

test "the logbook has each trip, and blames it only for the parties that it stranded itself" {
  var week = Week(known_seed)
  _ = week.launch(Split { pier: 0, cut: 13 })
  _ = week.launch(Split { pier: 1, cut: 5 })
  _ = week.launch(Split { pier: 2, cut: 3 })
  expect week.trips == [
    Trip { day: :tuesday, size: 24, small: 11, large: 13, stranded: 1 },
    Trip { day: :tuesday, size: 20, small: 3, large: 17, stranded: 0 },
  ]
  expect week.carried() == 44
}

test "the fleet gains the next prime and a twin, once, and only in the evening" {
  var week = Week(known_seed)
  week.open_next_day(7)
  play_day(edit week)
  week.open_next_day(43)
  expect week.day == :tuesday and week.stage() == :evening and week.carried() == 132
  week.open_next_day(7)
  week.open_next_day(7)
  expect week.day == :wednesday and week.trips_today() == []
  expect week.fleet_seats() == [3, 5, 7, 7, 11, 13, 17, 19, 23]
}

test "each party that gives up costs a star, and nothing moves after the last has gone" {
  var week = Week(known_seed)
  _ = week.advance(48_000)
  expect week.stars == 2 and week.losses.map(loss => Int(loss.size)) == [24, 18, 20]
  _ = week.advance(45_000)
  expect week.stars == 0 and week.stage() == :ruined
  _ = week.advance(1000)
  expect week.harbor.now == 93_000
}

test "only a day on which nobody gives up wins back a star" {
  var week = Week(known_seed)
  _ = week.advance(48_000)
  play_day(edit week)
  expect week.stars == 2
  week.open_next_day(7)
  play_day(edit week)
  expect week.lost_today() == 0 and week.stars == 3
}

test "by the end of each day, every party that was booked has sailed or given up" (seed: u16) {
  var week = Week(seed)
  for day in Day.all {
    booked = still_to_serve(week).map(party => party.size)
    play_day(edit week)
    if week.stage() == :ruined { return }
    sailed = week.trips_today().map(trip => trip.size)
    lost = week.losses.filter(loss => loss.day == day).map(loss => loss.size)
    expect booked.size == day.parties and (sailed + lost).sorted() == booked.sorted()
    week.open_next_day(week.fleet_seats()[(seed + Int(day)) % 7])
  }

  expect week.stage() == :finished and week.harbor.boats.size == 17
}

pub data Move { size: Int, split: Split }

// Plays a day by sending each party off the moment that it's due, and returns the moves.
pub fn play_day_on_time(edit week: Week) -> List<Move> {
  parties = still_to_serve(week)
  cuts = timely_cuts(week.harbor.boats, parties) else panic("no splits serve everybody on time")
  var moves = List<Move>()
  for turn, party in parties {
    expect week.advance(party.due_at - week.harbor.now) == []
    pier = week.harbor.piers.find_where(place => place?.party == party)
      else panic("a party that's due has no pier")
    split = Split { pier, cut: cuts[turn] }
    expect week.launch(split)?.stranded == 0
    moves.push(Move { size: party.size, split })
  }

  moves
}

test "the right splits keep nobody waiting, even when coaches come faster than boats return" (
  seed: u32,
  twins: [u8; 6],
) {
  var week = Week(seed)
  for day in Day.all {
    _ = play_day_on_time(edit week)

    // From Friday on, the last two coaches' boats are out together. With only 13 boats, Friday's
    // coaches bring 4, 2, 4 and 2 parties, and with 15, Saturday's bring 4, 3, 4, 3 and 2.
    expect week.harbor.now == [48_000, 44_000, 72_000, 72_000, 76_000, 64_000][Int(day)]
    out = week.harbor.boats.count(boat => boat.back_at > week.harbor.now)
    expect out == [6, 8, 8, 12, 10, 16][Int(day)]
    owned = week.fleet_seats()
    week.open_next_day(owned[twins[Int(day)] % owned.size])
  }

  expect week.stage() == :finished and week.trips.size == 74 and week.stars == 5
}
