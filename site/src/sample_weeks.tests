// Weeks that tests share, played up to the moment that they need.
import ./harbor { Split }
import ./journal { Logged }
import ./pace { Step }
import ./primes { Seats }
import ./week { Week, known_seed, play_day_on_time, still_to_serve }

// A twin for each evening of the first week, which make its Sunday a tight one.
pub const sunday_twins: List<Seats> = [5, 13, 19, 29, 37]

// Every split that could sail now.
pub fn splits(played: Week) -> List<Split> {
  [0, 1, 2, 3]
    .flat_map(pier => played.fleet_seats().map(seats => Split { pier, cut: seats }))
    .filter(split => played.harbor.boats_for(split) is not none)
}

pub fn wait_until(edit logged: Logged, time: Int) {
  while logged.week.harbor.now < time {
    before = logged.week.harbor.now
    _ = logged.advance(Step(min(time - before, 250)))
    expect logged.week.harbor.now > before
  }
}

// The first week, on the morning after a day for each twin, with nobody having been kept waiting.
pub fn morning_after(twins: [Seats]) -> Logged {
  var logged = Logged(known_seed), rehearsal = Week(known_seed)
  for twin in twins {
    parties = still_to_serve(rehearsal)
    for turn, move in play_day_on_time(edit rehearsal) {
      wait_until(edit logged, parties[turn].due_at)
      expect logged.launch(move.split) is not none
    }

    rehearsal.open_next_day(twin)
    logged.open_next_day(twin)
  }

  logged
}

// The same week on the evening before that, with the last twin still to choose.
pub fn evening_after(twins: [Seats]) -> Logged {
  var kept = morning_after(twins).journal
  _ = kept.entries.pop()
  journal.replay(kept) else panic("it was refused")
}

// A Sunday with 68, 16, 30 and 60 on the piers, 18 and 54 on a coach that's here, and a coach of
// four next. Its split, 16 = 5 + 11, strands the 30 and the 18. The rest have no pair already.
pub fn careless_sunday() -> (Logged, Split) {
  var logged = morning_after(sunday_twins)
  moves = [(0, 2, 5), (1, 3, 19), (16, 2, 19), (21, 0, 7), (21, 1, 5), (32, 1, 31)]
  for (second, pier, people) in moves {
    wait_until(edit logged, second * 1000)
    expect logged.launch(Split { pier, cut: people }) is not none
    _ = logged.advance(0)
  }

  wait_until(edit logged, 36_000)
  (logged, Split { pier: 1, cut: 5 })
}
