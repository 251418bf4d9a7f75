// Boats, and the search for two that a party fills. A boat is known by its berth, which is its
// position in the fleet, since two boats can have the same number of seats.
import ./primes { PartySize, Seats }

// Times are in milliseconds since the harbor opened.
pub data Boat { seats: Seats, back_at: Int = 0 }

// The berths of the boats that take the two sides of a cut.
pub data Pair { left: Int, right: Int }

pub fn Boat.is_in(self, now: Int) -> Bool { @back_at <= now }

// Whether two of the boats, in or out, seat exactly this many.
pub spec fn owns_pair(boats: [Boat], size: Int) -> Bool {
  any a in 0..boats.size {
    any b in 0..boats.size { a != b and boats[a].seats + boats[b].seats == size }
  }
}

// Whether these berths hold two different boats that are both in, and seat exactly this many.
pub spec fn can_carry(boats: [Boat], now: Int, a: Int, b: Int, size: Int) -> Bool {
  0 <= a < boats.size
    and 0 <= b < boats.size
    and a != b
    and boats[a].back_at <= now
    and boats[b].back_at <= now
    and boats[a].seats + boats[b].seats == size
}

// Two boats that are in, for a party that's cut with this many people on the left.
pub fn find_pair(boats: [Boat], now: Int, size: PartySize, cut: Int) -> Pair? {
  claim match result {
    some(pair) =>
      can_carry(boats, now, pair.left, pair.right, size) and boats[pair.left].seats == cut
    none => every a in 0..boats.size {
      every b in 0..boats.size {
        not (can_carry(boats, now, a, b, size) and boats[a].seats == cut)
      }
    }
  }

  left = try boats.find_where(boat => boat.is_in(now) and boat.seats == cut)
  for right, boat in boats {
    if right != left and boat.is_in(now) and boat.seats == size - cut {
      return Pair { left, right }
    }
  }

  none
}

// Whether a party of this size could leave now, by any cut.
pub fn has_pair(boats: [Boat], now: Int, size: PartySize) -> Bool {
  claim result == (any a in 0..boats.size {
    any b in 0..boats.size { can_carry(boats, now, a, b, size) }
  })

  boats.any(boat => find_pair(boats, now, size, boat.seats) is not none)
}

// The splits by which a party could leave now, each named by its smaller boat.
pub fn splits_for(boats: [Boat], now: Int, size: PartySize) -> List<Seats> {
  claim every seats: Seats {
    result.has(seats)
      == (2 * seats <= size and any a in 0..boats.size {
        any b in 0..boats.size {
          can_carry(boats, now, a, b, size) and boats[a].seats == seats
        }
      })
  }

  claim every later, seats in result { not result[..later].has(seats) }

  var found = List<Seats>()
  for boat in boats {
    if 2 * boat.seats > size or found.has(boat.seats) { continue }
    if find_pair(boats, now, size, boat.seats) is not none { found.push(boat.seats) }
  }

  found
}
