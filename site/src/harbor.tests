import ./primes { Seats }

// Trips take ten seconds, and patience lasts twenty. Each arrival is a party's size and the time
// that it's due, and is left out if the fleet has no pair for it.
pub fn harbor_of(fleet_seats: [Seats], arrivals: [(PartySize, Int)]) -> Harbor {
  boats = fleet_seats.map(seats => Boat { seats })
  var road = List<Party>()
  for id, (size, due_at) in arrivals {
    if fleet.has_pair(boats, 0, size) { road.push(Party { id, size, due_at, patience: 20_000 }) }
  }

  Harbor(boats, road, 10_000)
}

pub fn three_waiting() -> Harbor {
  harbor_of([3, 5, 7, 11, 13, 17, 19], [(24, 0), (18, 0), (20, 0)])
}

// An empty pier counts as 0.
fn sizes(harbor: Harbor) -> List<Int> {
  harbor.piers.map(pier => if pier is some(waiting) { Int(waiting.party.size) } else { 0 })
}

fn boats_out(harbor: Harbor) -> List<Int> {
  harbor.boats.filter(boat => not boat.is_in(harbor.now)).map(boat => Int(boat.seats))
}

test "a party leaves in the two boats that it fills, which are away for a trip" {
  var harbor = three_waiting()
  expect harbor.launch(Split { pier: 0, cut: 19 }) == Pair { left: 6, right: 1 }
  expect sizes(harbor) == [0, 18, 20, 0]
  _ = harbor.advance(9999)
  expect boats_out(harbor) == [5, 19]
  _ = harbor.advance(1)
  expect boats_out(harbor) == []
}

test "a split is refused if a side has no boat, a boat is out or the pier is empty" {
  var harbor = three_waiting()
  expect harbor.launch(Split { pier: 0, cut: 3 }) is none
  expect harbor.launch(Split { pier: each(-1, 3, 4), cut: 5 }) is none
  expect harbor.launch(Split { pier: 0, cut: 5 }) is not none
  expect harbor.launch(Split { pier: 0, cut: 7 }) is none
  expect harbor.launch(Split { pier: 1, cut: 5 }) is none
  expect sizes(harbor) == [0, 18, 20, 0]
}

test "a party arrives when it's due, and gives up when its patience is over" {
  var harbor = harbor_of([3, 5], [(8, 500)])
  _ = harbor.advance(499)
  expect sizes(harbor) == [0, 0, 0, 0] and not harbor.is_deserted()
  _ = harbor.advance(1)
  expect harbor.advance(19_999) == []
  expect sizes(harbor) == [8, 0, 0, 0] and not harbor.is_deserted()
  expect harbor.advance(1).map(party => party.id) == [0]
  expect harbor.is_deserted()
}

test "a fifth party stays on the road until a pier is free, and loses no patience there" {
  var harbor = harbor_of([3, 5, 7, 11], [(8, 0), (10, 0), (12, 0), (14, 0), (16, 0)])
  _ = harbor.advance(4000)
  _ = harbor.launch(Split { pier: 1, cut: 3 })
  _ = harbor.advance(1000)
  expect sizes(harbor) == [8, 16, 12, 14]
  expect harbor.piers[1]?.gives_up_at == 25_000
}
