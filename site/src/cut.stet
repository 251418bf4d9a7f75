// Where a cut falls in a party, and how each side of it stands for a boat.
import ./fleet
import ./harbor { Harbor }
import ./primes { PartySize, is_prime, least_factor }

// A cut that can sail attracts the pointer from this many pixels away.
const reach = 11.0

pub type Outlook = ready | away(seconds: Int) | needs_twin | not_owned | not_prime
pub data Side { people: Int, outlook: Outlook }

// The cut that's nearest to a point, which is from 0 to 1 along the party. Every boat is odd, so
// even cuts are skipped, and that makes the others twice as easy to hit.
pub fn nearest(size: PartySize, along: F64) -> Int {
  claim 0 < result < size and result % 2 == 1

  couples = size / 2
  2 * (along * F64(couples)).floor().to_int_clamped(0, couples - 1) + 1
}

// The cut for a pointer that's `x` pixels along a line. On a phone, a large party's cuts are closer
// together than a finger can manage, so those that can sail are favored.
pub fn under_pointer(harbor: Harbor, size: PartySize, x: F64, width: F64) -> Int {
  pitch = width / F64(size)
  fleet.splits_for(harbor.boats, harbor.now, size)
      .flat_map(seats => [Int(seats), size - seats])
      .filter(cut => (F64(cut) * pitch - x).abs() <= reach)
      .min_by(cut => (F64(cut) * pitch - x).abs())
    else nearest(size, x / width)
}

pub fn sides(harbor: Harbor, size: PartySize, cut: Int) -> (Side, Side) {
  // With equal halves, the left side takes the first boat of that size.
  (side(harbor, cut, 0), side(harbor, size - cut, if 2 * cut == size { 1 } else { 0 }))
}

fn side(harbor: Harbor, people: Int, already_taken: Size) -> Side {
  boats = harbor.boats.filter(boat => boat.seats == people).sorted_by(boat => boat.back_at)
  outlook: Outlook = match boats.get(already_taken) {
    some(boat) if boat.is_in(harbor.now) => :ready
    some(boat) => :away(harbor.seconds_until(boat.back_at))
    none if not boats.is_empty() => :needs_twin
    none if is_prime(people) => :not_owned
    none => :not_prime
  }

  Side { people, outlook }
}

// Why this side can't sail, or none if it can.
pub fn Side.problem(self) -> Text? {
  match @outlook {
    :ready => none
    :away(seconds) => "The {@people} is back in {seconds} s."
    :needs_twin => "You only own one {@people}."
    :not_owned => "{@people} is prime, but you have no such boat."
    :not_prime => match least_factor(@people) {
      some(factor) => "{@people} is {factor} × {@people / factor}."
      none => "{@people} isn't prime."
    }
  }
}
