// The week's trips, counted by the split that they used.
import ./primes { Seats }
import ./week { Trip }

pub data Tally { small: Seats, large: Seats, uses: Int, stranded: Int }

pub fn Tally.size(self) -> Int { @small + @large }

// Every split that the fleet can make, whether or not it was used.
pub fn all_splits(fleet_seats: [Seats], trips: [Trip]) -> List<Tally> {
  sorted = fleet_seats.sorted()
  var pairs = Set<(Seats, Seats)>()
  for berth, small in sorted {
    for large in sorted[berth + 1..] { pairs.add((small, large)) }
  }

  pairs.keys().map(((small, large)) => {
    made = trips.filter(trip => trip.small == small and trip.large == large)
    Tally { small, large, uses: made.size, stranded: made.sum(trip => trip.stranded) }
  })
}

pub fn Tally.description(self) -> Text {
  sum = "{@size()} = {@small} + {@large}"
  if @uses == 0 { return "{sum}, never used" }
  used = "{sum}, used {@uses.with_noun("time", "times")}"
  if @stranded == 0 {
    used
  } else {
    "{used}, stranding {@stranded.with_noun("party", "parties")}"
  }
}
