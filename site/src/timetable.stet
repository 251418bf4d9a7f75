// The days of the week, and the parties that each one brings.
import random { Rng }
import ./fleet { Boat, Pair, owns_pair }
import ./harbor { Party }
import ./primes { PartySize }

pub const trip_time = 30_000

// A coach comes every `gap` milliseconds, with up to `per_coach` parties. Only Tuesday's parties
// are patient enough to wait out a whole trip, so a beginner's mistakes are forgiven.
pub table Day | title: Str  | parties: Int | per_coach: Int | gap: Int | patience: Int {
  tuesday     | "Tuesday"   | 6            | 3              | 48_000   | 45_000
  wednesday   | "Wednesday" | 8            | 4              | 44_000   | 30_000
  thursday    | "Thursday"  | 12           | 4              | 36_000   | 28_000
  friday      | "Friday"    | 12           | 4              | 24_000   | 26_000
  saturday    | "Saturday"  | 16           | 4              | 19_000   | 24_000
  sunday      | "Sunday"    | 20           | 4              | 16_000   | 22_000
}

pub fn Day.next(self) -> Day? { Day.all.get(Int(self) + 1) }

// Books a day's parties by playing the day through: each party is made to fill two boats that would
// be in when it arrives. So someone who found those same splits would keep nobody waiting.
pub fn book_parties(boats: [Boat], day: Day, edit rng: Rng) -> List<Party> {
  require boats.size >= 2
  claim result.size == day.parties
  claim every party in result { owns_pair(boats, party.size) }

  var planned: List<Boat> = copy boats
  var parties = List<Party>(), now = 0, on_coach = 0
  while parties.size < day.parties {
    if on_coach < day.per_coach and draw_pair(planned, now, edit rng) is some(pair) {
      size = PartySize(boats[pair.left].seats + boats[pair.right].seats)
      parties.push(Party { id: parties.size, size, due_at: now, patience: day.patience })
      planned[pair.left].back_at = now + trip_time
      planned[pair.right].back_at = now + trip_time
      on_coach += 1
    } else {
      now += day.gap
      on_coach = 0
    }
  }

  parties
}

// Any two boats that are in.
fn draw_pair(boats: [Boat], now: Int, edit rng: Rng) -> Pair? {
  claim if result is some(pair) { pair.left != pair.right }

  var berths = List<Int>()
  for berth, boat in boats {
    if boat.is_in(now) { berths.push(berth) }
  }

  left = try rng.choice(berths)
  right = try rng.choice(berths.filter(berth => berth != left))
  Pair { left, right }
}
