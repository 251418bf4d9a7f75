test "the primes below 50 are the familiar ones" {
  var found = List<Int>()
  for number in -5..50 {
    if is_prime(number) { found.push(number) }
  }

  expect found == [2, 3, 5, 7, 11, 13, 17, 19, 23, 29, 31, 37, 41, 43, 47]
}

expect least_factor(45) == 3
expect least_factor(49) == 7
expect least_factor(1) is none

expect Seats.of(41) == 41
expect Seats.of(each(-3, 1, 2, 9)) is none
expect PartySize.of(each(0, 7)) is none

expect next_seats(23) == 29
expect next_seats(29) == 31
