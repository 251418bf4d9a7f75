import ./harbor { Split, harbor_of, three_waiting }
import ./primes { Seats }

test "the pointer picks the nearest odd cut, and never goes past the ends" {
  expect nearest(24, each(4.1, 5.0, 5.9) / 24.0) == 5
  expect nearest(24, 6.1 / 24.0) == 7
  expect nearest(24, each(-3.0, 0.0)) == 1
  expect nearest(24, each(1.0, 3.0)) == 23
}

test "in a cramped line, the pointer is drawn to the nearest cut that can sail" {
  harbor = three_waiting()
  expect under_pointer(harbor, 24, 4.0, 96.0) == 1
  expect under_pointer(harbor, 24, 12.0, 96.0) == 5
  expect under_pointer(harbor, 24, 26.0, 96.0) == 7
  expect under_pointer(harbor, 24, 84.0, 96.0) == 19
  expect under_pointer(harbor, 24, 78.0, 624.0) == 3
}

// A line is at least this long on a phone that's 320 pixels wide, as crowd.tests checks.
pub const shortest_line = 228

// No week has a larger party than 37 + 41, or more cuts that can sail than this fleet allows.
test "on a phone, every cut that can sail has 8 pixels in a row to itself, in a party of any size" {
  every_size: List<Seats> = [3, 5, 7, 11, 13, 17, 19, 23, 29, 31, 37, 41]
  harbor = harbor_of(every_size + every_size, [])
  size = PartySize(2 * each(3..40))
  width = min(26 * size, shortest_line + each(0, 40, 70))
  picked = List.filled_by(width, x => under_pointer(harbor, size, F64(x), F64(width)))
  expect picked == picked.sorted()
  for seats in every_size {
    if not every_size.any(other => seats + other == size) { continue }
    expect picked.count(cut => cut == seats) >= 8 and picked[seats * width / size] == seats
  }
}

fn problems(harbor: Harbor, size: PartySize, cut: Int) -> List<Text> {
  (left, right) = sides(harbor, size, cut)
  [left, right].filter_map(one => one.problem())
}

test "each side that can't sail says why" {
  var harbor = three_waiting()
  expect problems(harbor, 24, 5) == []
  expect problems(harbor, 24, 9) == ["9 is 3 × 3.", "15 is 3 × 5."]
  expect problems(harbor, 24, 1) == ["1 isn't prime.", "23 is prime, but you have no such boat."]
  expect problems(harbor, 14, 7) == ["You only own one 7."]
  _ = harbor.launch(Split { pier: 0, cut: 5 })
  _ = harbor.advance(2500)
  expect problems(harbor, 18, 13) == ["The 5 is back in 8 s."]
}

test "a cut has no problems just when it can sail" {
  var harbor = harbor_of([3, 5, 5, 7, 7, 11], [(10, 0), (14, 0), (10, 0), (18, 0)])
  _ = harbor.launch(Split { pier: 0, cut: each(0, 3, 5) })
  split = Split { pier: each(1..4), cut: each(1..18) }
  party = harbor.party_on(split.pier) else panic("the party is waiting")
  expect problems(harbor, party.size, split.cut).is_empty() == (harbor.launch(split) is not none)
}
