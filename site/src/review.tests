import random
import ./harbor { Split }
import ./pace { Step }
import ./sample_weeks { morning_after, splits, wait_until }
import ./week { known_seed, still_to_serve }

fn slice(edit logged: Logged, pier: Int, cut: Int) {
  expect logged.launch(Split { pier, cut }) is not none
}

fn told(row: Row) -> Text {
  match row.fate {
    :sailed(small) => way.sum(row.party, small)
    :had_pair => "had a pair"
    :lost_pair(choice) => choice.equation()
    :unserved => "unserved"
  }
}

test "a boat that returns just as a party gives up is too late, even if the frame runs on" {
  (sliced_at, fate) = each((14_999, "had a pair"), (15_000, "24 = 11 + 13"))
  var logged = Logged(known_seed)
  slice(edit logged, 2, 17)
  wait_until(edit logged, sliced_at)
  slice(edit logged, 0, 13)
  wait_until(edit logged, 44_900)
  _ = logged.advance(each(100, 250))
  expect of(logged, :tuesday).rows[..4].map(told) == ["11 + 13", fate, "3 + 17", "unserved"]
}

// The 14 gives up at 30 seconds, and 18 = 7 + 11 takes the last pair for its size again at 44.
test "a trip isn't blamed for a party that had gone, and an earlier day keeps its own review" {
  var logged = morning_after([7])
  slice(edit logged, 0, 11)
  slice(edit logged, 1, 7)
  wait_until(edit logged, 44_000)
  slice(edit logged, 0, 7)
  slice(edit logged, 3, 5)
  wait_until(edit logged, 74_000)
  reviewed = of(logged, :wednesday)
  expect reviewed.rows[..4].map(told) == ["11 + 13", "7 + 17", "24 = 7 + 17", "24 = 7 + 17"]
  expect reviewed.wrong_turn?.party.id == 1
  expect of(logged, :tuesday).rows.map(told)
    == ["5 + 19", "7 + 11", "3 + 17", "7 + 17", "11 + 19", "3 + 13"]
}

// A plain model, which knows only the fleet's sizes and when each choice was made.
fn is_pair_in(seats: [Seats], made: [(Int, Choice)], time: Int, size: Int) -> Bool {
  var free = seats.map(it => Int(it))
  for (at, choice) in made {
    if time >= at + 30_000 { continue }
    for out in [Int(choice.small), choice.party.size - choice.small] {
      _ = free.remove(free.find(out) else panic("it sailed"))
    }
  }

  any a in 0..free.size {
    any b in 0..a { free[a] + free[b] == size }
  }
}

fn modeled_loss(seats: [Seats], made: [(Int, Choice)], gives_up_at: Int, size: Int) -> Fate {
  var fate = Fate.had_pair
  if is_pair_in(seats, made, gives_up_at - 1, size) { return fate }
  for turn, (at, choice) in made {
    if is_pair_in(seats, made[..turn], at, size)
        and not is_pair_in(seats, made[..turn + 1], at, size) {
      fate = :lost_pair(choice)
    }
  }

  fate
}

// Slices at random, after dawdling at random, and returns what the model says of each party.
fn play_day(edit logged: Logged, edit rng: random.Rng) -> List<Fate> {
  var made = List<(Int, Choice)>(), fates = List.filled(logged.week.day.parties, Fate.unserved)
  while logged.week.stage() == :open {
    before = copy logged.week.harbor
    if rng.below(3) == 0 and rng.choice(splits(logged.week)) is some(split) {
      party = before.party_on(split.pier) else panic("it can sail")
      small = (logged.launch(split) else panic("it can sail")).small
      made.push((before.now, Choice { party, small }))
      fates[party.id] = :sailed(small)
    } else {
      for party in logged.advance(Step(500 * rng.below(4))) {
        waiting = before.piers.filter_map(it => it).first_where(it => it.party == party)
          else panic("it was on a pier")
        fates[party.id] =
          modeled_loss(logged.week.fleet_seats(), made, waiting.gives_up_at, party.size)
      }
    }
  }

  fates
}

test "at the end of any week, each day's review has the fates that a plain model gives" (
  seed: u32,
) {
  set_time_limit(2m)
  var logged = Logged(seed), rng = random.new(seed), days = List<(List<Party>, List<Fate>)>()
  while logged.week.stage() == :open {
    parties = still_to_serve(logged.week)
    days.push((parties, play_day(edit logged, edit rng)))
    logged.open_next_day(logged.week.fleet_seats()[rng.below(7)])
  }

  for day, (parties, fates) in days {
    reviewed = of(logged, Day.all[day])
    expect reviewed.rows.map(row => row.party) == parties
    expect reviewed.rows.map(row => row.fate) == fates
  }
}
