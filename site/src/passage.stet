// Proofs that tie a way through to the rest of the game. Nothing here runs.
import random { Rng }
import ./fleet { Boat, Pair, can_carry, find_pair }
import ./harbor { Harbor, Party, Split }
import ./primes { Seats }
import ./timetable { Day, book_parties, is_timely, trip_time }
import ./way { can_keep, is_way, sent }
import ./week { launched }

// The harbor takes a way's first split when that party is due, and the rest is then still a way.
pub proof fn sails_on_time(today: Harbor, pier: Int, way: [Seats], parties: [Party]) {
  require is_way(way, today.boats, parties) and today.trip_time == trip_time
  require parties.first() is some(party)
    and today.party_on(pier) == party
    and today.now == party.due_at

  spec split = Split { pier, cut: way[0] }
  claim today.boats_for(split) is not none
  claim is_way(way[1..], launched(today, split).boats, parties[1..])
}

// Whatever the fleet and the seed, a day that's booked has a way through.
pub proof fn every_day_has_a_way(boats: [Boat], day: Day, rng: Rng) {
  require boats.size >= 2 and every boat in boats { boat.back_at == 0 }
  claim if booked(boats, day, rng) is some(parties) { can_keep(boats, parties, []) }

  if booked(boats, day, rng) is some(parties) { has_way(boats, parties) }
}

// A claim can't call a function that edits, or rely on one that grows a list unless it's optional.
fn booked(boats: [Boat], day: Day, rng: Rng) -> List<Party>? {
  var drawn = copy rng
  book_parties(boats, day, edit drawn)
}

// A plan names berths, and a launch takes whichever twin comes first. That makes no difference,
// since either choice leaves as many boats of each size in at any later time.
spec data Planned { seats: Int, back_at: Int }

spec fn boats_in(boats: [Boat], seats: Int, time: Int) -> Int {
  boats.count(boat => boat.seats == seats and boat.back_at <= time)
}

spec fn planned_in(planned: [Planned], seats: Int, time: Int) -> Int {
  planned.count(boat => boat.seats == seats and boat.back_at <= time)
}

spec fn smaller_boats(plan: [Pair], fleet: [Boat]) -> [Seats] {
  require every pair in plan { 0 <= pair.left < fleet.size and 0 <= pair.right < fleet.size }
  claim result.size == plan.size

  plan.map(pair => min(fleet[pair.left].seats, fleet[pair.right].seats))
}

spec fn away(planned: [Planned], berth: Int, until: Int) -> [Planned] {
  planned.with_item_at(berth, Planned { seats: planned[berth].seats, back_at: until })
}

// How many boats of this size a party that sailed when it was due still has out at this time.
spec fn taken(party: Party, small: Int, seats: Int, time: Int) -> Int {
  if time < party.due_at + trip_time {
    Int(seats == small) + Int(seats == party.size - small)
  } else {
    0
  }
}

proof fn can_send(boats: [Boat], party: Party, small: Seats) {
  require boats_in(boats, small, party.due_at) >= taken(party, small, small, party.due_at)
  require boats_in(boats, party.size - small, party.due_at)
    >= taken(party, small, party.size - small, party.due_at)
  require party.due_at + trip_time <= Int.max_value()
  claim sent(boats, party, small) is not none
}

proof fn planning_takes(
  planned: [Planned],
  pair: Pair,
  party: Party,
  small: Int,
  seats: Int,
  time: Int,
) {
  require 0 <= pair.left < planned.size
    and 0 <= pair.right < planned.size
    and pair.left != pair.right
  require max(planned[pair.left].back_at, planned[pair.right].back_at) <= party.due_at <= time
  require planned[pair.left].seats + planned[pair.right].seats == party.size
  require small == min(planned[pair.left].seats, planned[pair.right].seats)

  spec until = party.due_at + trip_time
  claim planned_in(away(away(planned, pair.left, until), pair.right, until), seats, time)
    == planned_in(planned, seats, time) - taken(party, small, seats, time)
}

// `planned` is the fleet as the plan would have left it, and `boats` as the launches have.
proof fn follows(
  plan: [Pair],
  fleet: [Boat],
  parties: [Party],
  planned: [Planned],
  boats: [Boat],
  from: Int,
) {
  require is_timely(plan, fleet, parties) and planned.size == fleet.size
  require every berth, boat in fleet { planned[berth].seats == boat.seats }
  require every party in parties {
    from <= party.due_at and party.due_at + trip_time <= Int.max_value()
  }

  require every later, party in parties {
    every turn in 0..later { parties[turn].due_at <= party.due_at }
  }

  require every turn, pair in plan {
    max(planned[pair.left].back_at, planned[pair.right].back_at) <= parties[turn].due_at
  }

  require every seats: Int, time: Int {
    if time >= from {
      boats_in(boats, seats, time) == planned_in(planned, seats, time)
    }
  }

  claim is_way(smaller_boats(plan, fleet), boats, parties)

  party = parties.first() else return
  pair = plan[0]
  small = min(fleet[pair.left].seats, fleet[pair.right].seats)
  until = party.due_at + trip_time
  next = away(away(planned, pair.left, until), pair.right, until)
  can_send(boats, party, small)
  after = sent(boats, party, small) else return

  // The plan and the launch send out the same two sizes, so the counts still agree.
  prove every seats: Int, time: Int {
    if time >= party.due_at {
      boats_in(after, seats, time) == planned_in(next, seats, time)
    }
  } by {
    planning_takes(planned, pair, party, small, seats, time)
  }

  follows(plan[1..], fleet, parties[1..], next, after, party.due_at)
  prove smaller_boats(plan, fleet)[1..] == smaller_boats(plan[1..], fleet)
}

proof fn plan_is_way(plan: [Pair], boats: [Boat], parties: [Party]) {
  require is_timely(plan, boats, parties) and every boat in boats { boat.back_at == 0 }
  require every party in parties {
    0 <= party.due_at and party.due_at + trip_time <= Int.max_value()
  }

  require every turn in 1..parties.size { parties[turn - 1].due_at <= parties[turn].due_at }
  claim is_way(smaller_boats(plan, boats), boats, parties)

  follows(
    plan,
    boats,
    parties,
    boats.map(boat => Planned { seats: boat.seats, back_at: 0 }),
    boats,
    0,
  )
}

proof fn has_way(boats: [Boat], parties: [Party]) {
  require any plan: List<Pair> { is_timely(plan, boats, parties) }
  require every boat in boats { boat.back_at == 0 }
  require every party in parties {
    0 <= party.due_at and party.due_at + trip_time <= Int.max_value()
  }

  require every turn in 1..parties.size { parties[turn - 1].due_at <= parties[turn].due_at }
  claim can_keep(boats, parties, [])

  prove every plan: List<Pair> {
    if is_timely(plan, boats, parties) { can_keep(boats, parties, []) }
  } by {
    plan_is_way(plan, boats, parties)
  }
}
