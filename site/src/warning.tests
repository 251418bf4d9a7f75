import ./harbor { harbor_of, three_waiting }
import ./primes { PartySize, Seats }

// A party's id is its place in the order of arrival.
fn stranded_by(harbor: Harbor, split: Split) -> List<Int> {
  warned = of(harbor, split)
  expect warned.stuck == []
  warned.stranded.map(party => party.id)
}

// The 18 needs 5 + 13 or 7 + 11, and the 20 needs 3 + 17 or 7 + 13.
test "of the three ways to split 24, two strand somebody" {
  expect stranded_by(three_waiting(), Split { pier: 0, cut: each(11, 13) }) == [1]
  expect stranded_by(three_waiting(), Split { pier: 0, cut: each(7, 17) }) == [2]
  expect stranded_by(three_waiting(), Split { pier: 0, cut: each(5, 19) }) == []
}

test "every other party of the same size is marked, but not the one that leaves" {
  harbor = harbor_of([3, 5], [(8, 0), (8, 0), (8, 0)])
  expect stranded_by(harbor, Split { pier: 1, cut: 3 }) == [0, 2]
}

test "a twin keeps a party from being stranded" {
  harbor = harbor_of([3, 3, 5, 7], [(8, 0), (10, 0), (6, 0)])
  expect stranded_by(harbor, Split { pier: 0, cut: 3 }) == [2]
}

test "a party that already has no pair is marked apart, unless the split can't sail" {
  var harbor = three_waiting()
  _ = harbor.launch(Split { pier: 0, cut: 11 })
  expect of(harbor, Split { pier: 2, cut: 3 }) == Warning { stuck: harbor.waiting()[..1] }
  expect of(harbor, Split { pier: 2, cut: 7 }) == Warning {}
}

test "a party on the road is marked from the moment that it's due, after those on the piers" {
  var harbor = harbor_of([3, 5], [(8, 0), (8, 0), (8, 0), (8, 0), (8, 1000), (8, 1001)])
  _ = harbor.advance(999)
  expect stranded_by(harbor, Split { pier: 1, cut: 3 }) == [0, 2, 3]
  _ = harbor.advance(1)
  expect stranded_by(harbor, Split { pier: 1, cut: 3 }) == [0, 2, 3, 4]
}

type Choice = Int where 0 <= it < 8

// The model crosses the two sizes off a list, and tries what's left.
pub fn without(seats: [Int], first: Int, second: Int) -> List<Int>? {
  var left: List<Int> = seats
  _ = left.remove(try left.find(first))
  _ = left.remove(try left.find(second))
  left
}

pub fn can_seat(free: [Int], size: Int) -> Bool {
  free.any(seats => without(free, seats, size - seats) is not none)
}

test "the warning agrees with a plain model, move after move" (
  parties: List<(Choice, Choice)>,
  moves: List<(Choice, Choice)>,
) {
  all: List<Seats> = [3, 5, 5, 7, 11, 13, 13, 17]
  sizes = parties.map(((a, b)) => (PartySize(all[a] + all[b]), 0))
  var harbor = harbor_of(all, sizes), free = all.map(seats => Int(seats))

  // Every party is due at once, so the fifth and later ones wait on the road.
  var unserved = harbor.piers.filter_map(place => place?.party) + harbor.road
  for (choice, boat) in moves {
    split = Split { pier: choice % 4, cut: all[boat] }
    party = harbor.party_on(split.pier) else continue
    rest = without(free, split.cut, party.size - split.cut)
    expected = unserved.filter(other => {
      left = rest else return false
      other != party and not can_seat(left, other.size)
    })

    expect of(harbor, split) == Warning {
      stranded: expected.filter(other => can_seat(free, other.size)),
      stuck: expected.filter(other => not can_seat(free, other.size)),
    }

    expect (harbor.launch(split) is none) == (rest is none)
    free = rest else continue
    unserved.retain(other => other != party)
  }
}
