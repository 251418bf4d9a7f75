import ./pace { Step }
import ./primes { Seats }
import ./sample_weeks { morning_after, wait_until }

// The clock runs as the page runs it, in frames of any length.
test "an untimed day that's played by hints alone keeps nobody waiting" (
  seed: u32,
  twins: [u8; 6],
  frame: u8,
) {
  set_time_limit(5m)
  var logged = Logged(seed)
  logged.sail_again(:tuesday)
  for twin in twins {
    while logged.week.stage() == :open {
      today = copy logged.week.harbor
      elapsed = Step(pace.step(today, true, 250 - frame % 200))
      if elapsed > 0 {
        expect today.waiting() == [] and of(logged) is none and logged.advance(elapsed) == []
        continue
      }

      :aim(split) = (of(logged) else panic("there's no hint")) else panic("it's a dead end")
      party = today.party_on(split.pier) else panic("it aims at nobody")
      expect party.due_at == today.now and 2 * split.cut <= party.size
      expect logged.launch(split)?.stranded == 0 and logged.advance(0) == []
    }

    logged.open_next_day(logged.week.fleet_seats()[twin % logged.week.harbor.boats.size])
  }

  expect logged.week.stage() == :finished and logged.week.trips.size == 74
}

fn practice(twins: [Seats]) -> Logged {
  var logged = morning_after(twins)
  logged.sail_again(logged.week.day)
  logged
}

test "a hint is for the earliest party, even once a later one has taken an earlier pier" {
  var logged = practice([7, 3, 13])
  :aim(first) = (of(logged) else panic("there's no hint")) else panic("it's a dead end")
  expect first.pier == 0 and logged.launch(first) is not none
  wait_until(edit logged, 24_000)
  expect logged.week.harbor.party_on(0)?.id == 4
  expect of(logged) is some(:aim(split)) and split.pier == 1
}

test "a hint may need a boat that isn't back yet" {
  var logged = practice([])
  for (pier, cut) in [(1, 11), (2, 3)] { _ = logged.launch(Split { pier, cut }) }
  wait_until(edit logged, 40_000)
  _ = logged.launch(Split { pier: 0, cut: 19 })
  wait_until(edit logged, 48_000)
  _ = logged.launch(Split { pier: 0, cut: 7 })
  split = Split { pier: 1, cut: 11 }
  expect of(logged) == :aim(split) and logged.week.harbor.boats_for(split) is none
}

test "there's no hint once the stars have run out, though parties are on the piers" {
  var logged = practice([7, 3, 13, 5, 19])
  :aim(first) = (of(logged) else panic("there's no hint")) else panic("it's a dead end")
  _ = logged.launch(first)
  while logged.week.stage() == :open { _ = logged.advance(1000) }
  expect logged.week.harbor.party_on(0) is not none and of(logged) is none
}
