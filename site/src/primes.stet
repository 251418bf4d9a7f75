// The two kinds of number at the lake: a boat's seats and a party's size.

pub type PartySize = Int where it >= 2 and it % 2 == 0

// The lake has no two-seater, since 2 and any other prime add up to an odd number.
pub type Seats = Int where it % 2 == 1 and is_prime(it)

// The least number, other than 1 and itself, that divides this one.
pub fn least_factor(number: Int) -> Int? {
  claim (result is none) == (every divisor in 2..number { number % divisor != 0 })
  claim if result is some(factor) { 2 <= factor < number and number % factor == 0 }

  for divisor in 2..number {
    if number % divisor == 0 { return divisor }
  }

  none
}

pub fn is_prime(number: Int) -> Bool {
  claim result == (number >= 2 and every divisor in 2..number { number % divisor != 0 })

  number >= 2 and least_factor(number) is none
}

// The next size up.
pub fn next_seats(after: Seats) -> Seats {
  claim result > after and every seats: Seats { not (after < seats < result) }

  var candidate = after + 2
  loop {
    if Seats.of(candidate) is some(seats) { return seats }
    candidate += 2
  }
}
