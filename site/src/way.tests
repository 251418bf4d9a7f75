import ./primes { PartySize }
import ./timetable { Day }
import ./week { Week, known_seed, play_day_on_time, still_to_serve }

// Judges choices that are given as a party's turn and its smaller boat.
fn judged(seats: [Seats], parties: [Party], made: [(Int, Seats)]) -> Verdict? {
  choices = made.map(((turn, small)) => Choice { party: parties[turn], small })
  judge(seats.map(size => Boat { seats: size }), parties, choices)
}

fn first_tuesday(made: [(Int, Seats)]) -> Verdict? {
  judged(Week(known_seed).fleet_seats(), still_to_serve(Week(known_seed)), made)
}

test "the first Tuesday has one way through, and the first choice off it is the wrong turn" {
  way: List<Seats> = [5, 7, 3, 7, 11, 3]
  expect first_tuesday([]) == Verdict { way, wrong_turn: none }
  expect first_tuesday([(2, 3), (0, 5), (5, 3)]) == Verdict { way, wrong_turn: none }
  expect first_tuesday([(0, 11), (4, 13)]) == Verdict { way, wrong_turn: 0 }
  expect first_tuesday([(0, 5), (4, 13), (1, 5)]) == Verdict { way, wrong_turn: 1 }
}

fn due(size: PartySize, due_at: Int) -> Party { Party { id: due_at, size, due_at, patience: 1 } }

test "a boat that's back just as a party is due can take it, and an equal split needs twins" {
  seats: List<Seats> = [3, 5, 11, 13, 17]
  expect judged(seats, [due(16, 0), due(22, 30_000)], [(0, 5)])?.way == [5, 5]
  expect judged(seats, [due(16, 0), due(22, 29_999)], [(0, 5)])
    == Verdict { way: [3, 5], wrong_turn: 0 }
  expect judged(seats, [due(16, 0), due(8, 29_999)], []) is none
  expect judged([3, 5, 7], [due(6, 0)], []) is none
  expect judged([3, 3, 7], [due(6, 0)], [])?.way == [3]
}

test "of two choices that clash, the one that was made later is the wrong turn" {
  seats: List<Seats> = [3, 5, 11, 13]
  parties = [due(16, 0), due(16, 1)]
  expect judged(seats, parties, [(0, 5), (1, 5)]) == Verdict { way: [5, 3], wrong_turn: 1 }
  expect judged(seats, parties, [(1, 5), (0, 5)]) == Verdict { way: [3, 5], wrong_turn: 1 }
}

// A plain model, which counts the boats of each size that are out, and knows nothing of berths.
pub fn every_way(seats: [Seats], parties: [Party]) -> List<List<Seats>> {
  var found: List<List<Seats>> = [[]]
  for turn, party in parties {
    var longer = List<List<Seats>>()
    for start in found {
      for small in Set.of(seats) {
        if 2 * small > party.size { continue }
        way = start + [small]
        var out = List<Int>()
        for i, other in parties[..turn + 1] {
          if party.due_at - other.due_at < 30_000 { out += [Int(way[i]), other.size - way[i]] }
        }

        if out.all(size => out.count(it => it == size) <= seats.count(it => it == size)) {
          longer.push(way)
        }
      }
    }

    found = longer
  }

  found
}

test "on any day, the verdict is the one that a list of every way through gives" (
  seed: u32,
  twins: [u8; 6],
  picks: [(u8, u8); 20],
) {
  set_time_limit(2m)
  var played = Week(seed)
  for day in Day.all {
    (seats, parties) = (played.fleet_seats(), still_to_serve(played))
    var left = every_way(seats, parties), unsliced = copy parties, made = List<(Int, Seats)>()
    var wrong_turn: Size? = none

    // The parties are sliced in any order, and mostly by a way that's still open.
    for (which, how) in picks[..parties.size] {
      party = unsliced.remove(which % unsliced.size)
      open = splits_for(played.harbor.boats, 0, party.size)
      small = if how % 3 == 0 { open[how / 3 % open.size] } else { left[how % left.size][party.id] }
      if wrong_turn is none {
        keeping = left.filter(way => way[party.id] == small)
        if keeping.is_empty() { wrong_turn = made.size } else { left = keeping }
      }

      made.push((party.id, small))
    }

    verdict = judged(seats, parties, made) else panic("the day has no way through")
    expect verdict.wrong_turn == wrong_turn and left.has(verdict.way)
    _ = play_day_on_time(edit played)
    played.open_next_day(seats[twins[Int(day)] % seats.size])
  }
}
