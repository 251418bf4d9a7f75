import ./primes { Seats }

fn booked(fleet_seats: [Seats], day: Day, seed: u16) -> List<Party> {
  var rng = random.new(seed)
  book_parties(fleet_seats.map(seats => Boat { seats }), day, edit rng)
}

test "a fleet of 3, 5 and 11 only gets parties of 8, 14 and 16" (day: Day, seed: u16) {
  expect booked([3, 5, 11], day, seed).all(party => party.size is 8 | 14 | 16)
}

test "a coach's parties can all sail at once" (seed: u16) {
  parties = booked([3, 5, 7, 11, 13, 17], :tuesday, seed)
  expect parties.map(party => party.due_at) == [0, 0, 0, 48_000, 48_000, 48_000]
  expect parties.map(party => party.id) == [0, 1, 2, 3, 4, 5]

  // Three parties need all six boats, and so all 56 seats.
  expect parties[..3].sum(party => Int(party.size)) == 56
  expect parties[3..].sum(party => Int(party.size)) == 56
}

test "a party is put on a later coach if no two boats could be back in time" {
  expect booked([3, 5], :sunday, 1)[..3].map(party => party.due_at) == [0, 32_000, 64_000]
}

test "each day's queue is faster and less patient than the last" (day: Day) {
  next = day.next() else return
  expect next.gap < day.gap and next.patience < day.patience
}

expect Day.saturday.next() == :sunday
expect Day.sunday.next() is none

// Searches for a cut for each party, by which they'd all sail the moment that they're due. It only
// sees what a player does, and not the pairs that they were booked from.
pub fn timely_cuts(boats: [Boat], parties: [Party]) -> List<Int>? {
  party = parties.first() else return []
  var tried = Set<Int>()
  for b, large in boats {
    for a, small in boats[..b] {
      if small.seats + large.seats != party.size or tried.has(small.seats) { continue }
      if max(small.back_at, large.back_at) > party.due_at { continue }
      tried.add(small.seats)
      var after: List<Boat> = copy boats
      for berth in [a, b] { after[berth].back_at = party.due_at + 30_000 }
      if timely_cuts(after, parties[1..]) is some(rest) { return [Int(small.seats)] + rest }
    }
  }

  none
}

test "the search keeps a boat for a later coach, and finds nothing if that can't be done" {
  boats = [Seats(3), 5, 11, 13, 17].map(seats => Boat { seats })
  first = Party { id: 0, size: 16, due_at: 0, patience: 1 }
  expect timely_cuts(boats, [first, Party { ..first, size: 22, due_at: 30_000 }]) == [5, 5]
  expect timely_cuts(boats, [first, Party { ..first, size: 22, due_at: 29_999 }]) == [3, 5]
  expect timely_cuts(boats, [first, Party { ..first, size: 8, due_at: 29_999 }]) is none
}
