import ./primes { Seats }

fn booked(fleet_seats: [Seats], day: Day, seed: u16) -> List<Party> {
  var rng = random.new(seed)
  book_parties(fleet_seats.map(seats => Boat { seats }), day, edit rng)
}

test "a fleet of 3, 5 and 11 only gets parties of 8, 14 and 16" (day: Day, seed: u16) {
  expect booked([3, 5, 11], day, seed).all(party => party.size is 8 | 14 | 16)
}

test "a coach's parties can all sail at once" (seed: u16) {
  parties = booked([3, 5, 7, 11, 13, 17], :tuesday, seed)
  expect parties.map(party => party.due_at) == [0, 0, 0, 48_000, 48_000, 48_000]
  expect parties.map(party => party.id) == [0, 1, 2, 3, 4, 5]

  // Three parties need all six boats, and so all 56 seats.
  expect parties[..3].sum(party => Int(party.size)) == 56
  expect parties[3..].sum(party => Int(party.size)) == 56
}

test "a party is put on a later coach if no two boats could be back in time" {
  expect booked([3, 5], :sunday, 1)[..3].map(party => party.due_at) == [0, 32_000, 64_000]
}

test "each day's queue is faster and less patient than the last" (day: Day) {
  next = day.next() else return
  expect next.gap < day.gap and next.patience < day.patience
}

expect Day.saturday.next() == :sunday
expect Day.sunday.next() is none
