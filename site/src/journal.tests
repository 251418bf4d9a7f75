import ./harbor { Harbor }
import ./sample_weeks { splits }
import ./week { Loss, known_seed }

// A step of play. A cut is chosen from among those that can sail, if there are any.
type Play =
  | cut(choice: u8)
  | stray_cut(pier: u8, people: u8)
  | frames(count: u8, frame: u8)
  | twin(choice: u8)

test "a journal that's written out and read back gives the week that a plain Week plays" (
  seed: u32,
  plays: List<Play>,
) {
  set_time_limit(2m)
  var logged = Logged(seed), plain = Week(seed)

  // Going round several times takes some weeks to a later day.
  for play in plays + plays + plays {
    match play {
      :cut(choice) => {
        open = splits(plain)
        if open.is_empty() { continue }
        split = open[choice % open.size]
        expect logged.launch(split) == plain.launch(split)
      }
      :stray_cut(pier, people) => {
        split = Split { pier: pier % 5, cut: people % 24 }
        expect logged.launch(split) == plain.launch(split)
      }
      :frames(count, frame) => for _ in 0..count % 40 {
        elapsed = Step(pace.step(plain.harbor, false, min(frame, 250)))
        if elapsed > 0 { expect logged.advance(elapsed) == plain.advance(elapsed) }
      }
      :twin(choice) => {
        twin = plain.fleet_seats()[choice % 7]
        logged.open_next_day(twin)
        plain.open_next_day(twin)
      }
    }
  }

  restored = replay(json.decode<Journal>(json.encode(logged.journal))) else panic("it was refused")
  for kept in [logged.week, restored.week] {
    expect (kept.day, kept.harbor, kept.stars) == (plain.day, plain.harbor, plain.stars)
    expect kept.trips == plain.trips and kept.losses == plain.losses
  }
}

fn is_allowed(entries: List<Entry>) -> Bool {
  replay(Journal { seed: known_seed, entries }) is not none
}

// Tuesday's six parties, the last of which sails at 48 seconds.
const tuesday: List<Entry> = [
  :slice(0, 5), :slice(1, 7), :slice(2, 3), :lull(47_000), :tick(1000),
  :slice(0, 7), :slice(1, 11), :slice(2, 3),
]

test "a journal is refused if a party sails in boats that don't fit it, or aren't in" {
  expect is_allowed([:slice(0, 5), :lull(30_000), :slice(1, 5)])
  expect not is_allowed([:slice(0, 5), :lull(29_999), :slice(1, 5)])
  expect not is_allowed([:slice(0, 5), :slice(0, 7)])
  expect not is_allowed([:slice(each(-1, 3, 4, Int.max_value()), 5)])
  expect not is_allowed([:slice(0, each(-5, 0, 3, 9, Int.max_value()))])
}

test "a journal is refused if its clock starts by itself, or jumps over somebody's turn" {
  expect not is_allowed([each(Entry.lull(1), Entry.tick(1))])
  expect is_allowed([:slice(0, 5), :lull(44_999)])
  expect not is_allowed([:slice(0, 5), :lull(each(45_000, u32.max_value()))])
  expect not is_allowed(tuesday[..3] + [Entry.lull(48_000)])
  expect is_allowed(tuesday + [Entry.lull(1200)])
  expect not is_allowed(tuesday + [Entry.lull(1200), Entry.lull(1)])
}

test "a journal is refused if it twins a boat by day, or one that isn't in the fleet" {
  expect is_allowed(tuesday + [Entry.twin(7)])
  expect not is_allowed(tuesday[..7] + [Entry.twin(7)])
  expect not is_allowed(tuesday + [Entry.twin(7), Entry.twin(7)])
  expect not is_allowed(tuesday + [Entry.twin(each(-7, 9, 23, 2_305_843_009_213_693_951))])
}

test "no journal makes the page panic" (entries: List<Entry>, start: u8) {
  _ = is_allowed(tuesday[..start % 9] + entries)
}

test "the frames of a lull take one entry" {
  var logged = Logged(known_seed)
  _ = logged.launch(Split { pier: 0, cut: 5 })
  for _ in 0..2900 { _ = logged.advance(16) }
  expect logged.journal.entries == [:slice(0, 5), :lull(44_992), :tick(16), :lull(1392)]
}

fn public_fields(played: Week) -> (Day, Harbor, Int, List<Trip>, List<Loss>) {
  (played.day, played.harbor, played.stars, played.trips, played.losses)
}

// Makes the first split that can sail, if there is one, and otherwise lets a frame go by.
fn play_carelessly(edit logged: Logged) {
  while logged.week.stage() == :open {
    match splits(logged.week).first() {
      some(split) => _ = logged.launch(split)
      none => _ = logged.advance(1000)
    }
  }
}

test "sailing any day again gives back its morning, and the same twins bring the same days" (
  seed: u32,
  twins: [u8; 6],
) {
  set_time_limit(2m)
  var logged = Logged(seed), mornings = List<Week>()
  for twin in twins {
    mornings.push(logged.week)
    play_carelessly(edit logged)
    if logged.week.stage() != :evening { break }
    expect logged.score() is none
    logged.open_next_day(logged.week.fleet_seats()[twin % 7])
  }

  expect logged.score() == logged.week.carried()
  again = twins[5] % mornings.size
  logged.sail_again(Day.all[again])
  for day in again..mornings.size {
    logged = replay(json.decode<Journal>(json.encode(logged.journal))) else panic("it was refused")
    expect public_fields(logged.week) == public_fields(mornings[day]) and logged.is_under_way()
    play_carelessly(edit logged)
    expect logged.score() is none
    logged.open_next_day(logged.week.fleet_seats()[twins[day] % 7])
  }

  expect not logged.is_under_way()
}

test "a journal from before there was practice isn't practice" {
  expect not json.decode<Journal>(`{"seed":2096,"entries":[{"slice":[0,5]}]}`).is_practice
}
