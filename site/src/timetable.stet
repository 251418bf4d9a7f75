// The days of the week, and the parties that each one brings.
import random { Rng }
import ./fleet { Boat, Pair, owns_pair }
import ./harbor { Party, pier_count }
import ./primes { PartySize }

pub const trip_time = 30_000

// A coach comes every `gap` milliseconds, with up to `per_coach` parties. Only Tuesday's parties
// are patient enough to wait out a whole trip, so a beginner's mistakes are forgiven.
pub table Day | title: Str  | parties: Int | per_coach: Int | gap: Int | patience: Int {
  tuesday     | "Tuesday"   | 6            | 3              | 48_000   | 45_000
  wednesday   | "Wednesday" | 8            | 4              | 44_000   | 30_000
  thursday    | "Thursday"  | 12           | 4              | 36_000   | 28_000
  friday      | "Friday"    | 12           | 4              | 24_000   | 26_000
  saturday    | "Saturday"  | 16           | 4              | 19_000   | 24_000
  sunday      | "Sunday"    | 20           | 4              | 16_000   | 22_000
}

pub fn Day.next(self) -> Day? { Day.all.get(Int(self) + 1) }

// There's a pier for every party on a coach.
claim every day: Day { 1 <= day.per_coach <= pier_count }

spec fn sends(pair: Pair, berth: Int) -> Bool { berth == pair.left or berth == pair.right }

// Whether each party fills its pair in the plan, and no boat is needed again before it's back.
pub spec fn is_timely(plan: [Pair], boats: [Boat], parties: [Party]) -> Bool {
  plan.size == parties.size and every turn, pair in plan {
    0 <= pair.left < boats.size
      and 0 <= pair.right < boats.size
      and pair.left != pair.right
      and boats[pair.left].seats + boats[pair.right].seats == parties[turn].size
      and every earlier in 0..turn {
        if sends(plan[earlier], pair.left) or sends(plan[earlier], pair.right) {
          parties[earlier].due_at + trip_time <= parties[turn].due_at
        }
      }
  }
}

// Books a day's parties by playing the day through: each party is made to fill two boats that would
// be in when it arrives. So someone who made those same splits, each as its party came, would keep
// nobody waiting.
pub fn book_parties(boats: [Boat], day: Day, edit rng: Rng) -> List<Party> {
  require boats.size >= 2
  claim result.size == day.parties
  claim every party in result { owns_pair(boats, party.size) }
  claim any plan: List<Pair> { is_timely(plan, boats, result) }
  claim every turn, party in result { party.id == turn and party.patience == day.patience }
  claim every party in result { 0 <= party.due_at <= Int.max_value() - trip_time }

  // The clock waits for the first slice, so the first party can't wait for the clock.
  claim if boats.all(boat => boat.back_at == 0) { result[0].due_at == 0 }

  // They're in the order that they're due, and no coach is overfull.
  claim every turn in 1..result.size { result[turn - 1].due_at <= result[turn].due_at }
  claim every turn in day.per_coach..result.size {
    result[turn - day.per_coach].due_at + day.gap <= result[turn].due_at
  }

  var planned: List<Boat> = copy boats
  var parties = List<Party>(), now = 0, on_coach = 0

  // The plan that the claim asks for is the pairs that were drawn.
  spec var pairs = List<Pair>()
  while parties.size < day.parties {
    invariant if boats.all(boat => boat.back_at == 0) {
      if parties.is_empty() {
        now == 0 and on_coach == 0 and planned == boats
      } else {
        parties[0].due_at == 0
      }
    }

    invariant is_timely(pairs, boats, parties)
    invariant every turn, sent in pairs {
      parties[turn].due_at + trip_time
        <= min(planned[sent.left].back_at, planned[sent.right].back_at)
    }

    invariant every turn, party in parties {
      party.due_at <= if turn < parties.size - on_coach { now - day.gap } else { now }
    }

    if on_coach < day.per_coach and draw_pair(planned, now, edit rng) is some(pair) {
      size = PartySize(boats[pair.left].seats + boats[pair.right].seats)
      parties.push(Party { id: parties.size, size, due_at: now, patience: day.patience })
      spec pairs = pairs + [pair]
      planned[pair.left].back_at = now + trip_time
      planned[pair.right].back_at = now + trip_time
      on_coach += 1
    } else {
      now += day.gap
      on_coach = 0
    }
  }

  parties
}

// Any two boats that are in.
fn draw_pair(boats: [Boat], now: Int, edit rng: Rng) -> Pair? {
  claim if result is some(pair) { pair.left != pair.right }
  claim if boats.size >= 2 and boats.all(boat => boat.back_at <= now) { result is not none }
  claim if result is some(pair) {
    max(boats[pair.left].back_at, boats[pair.right].back_at) <= now
  }

  var berths = List<Int>()
  for berth, boat in boats {
    if boat.is_in(now) { berths.push(berth) }
  }

  left = try rng.choice(berths)
  prove if boats.size >= 2 and boats.all(boat => boat.back_at <= now) {
    berths.has(0) and berths.has(1)
  }

  right = try rng.choice(berths.filter(berth => berth != left))
  Pair { left, right }
}
