// The 11 is out until one second has passed.
const sample: List<Boat> = [
  Boat { seats: 3 },
  Boat { seats: 5 },
  Boat { seats: 7 },
  Boat { seats: 7 },
  Boat { seats: 11, back_at: 1000 },
]

test "a cut gets the boat for each of its sides" {
  expect find_pair(sample, 0, 8, 3) == Pair { left: 0, right: 1 }
  expect find_pair(sample, 0, 8, 5) == Pair { left: 1, right: 0 }
  expect find_pair(sample, 0, 8, each(-3, 0, 1, 4, 7, 8)) is none
}

test "equal halves need two boats of that size" {
  expect find_pair(sample, 0, 14, 7) == Pair { left: 2, right: 3 }
  expect find_pair(sample, 0, 10, 5) is none
  expect not has_pair(sample, 0, 6)
}

test "a boat can be used from the moment that it's back" {
  expect not has_pair(sample, 999, 16)
  expect has_pair(sample, 1000, 16)
}

expect not has_pair([], 0, 8)

test "a split is counted once, whichever twin or side it uses" {
  expect splits_for(sample, 0, 10) == [3]
  expect splits_for(sample, 0, 14) == [7]
  expect splits_for(sample, 1000, 14) == [3, 7]
  expect splits_for(sample, 0, 18) == []
}
