// A way through a day gives each party a split by which it could sail the moment that it's due. It
// lists their smaller boats, in the order of the timetable.
import ./fleet { Boat, find_pair, splits_for }
import ./harbor { Party }
import ./primes { Seats }
import ./timetable { trip_time }

// A split that the player made.
pub data Choice { party: Party, small: Seats }

// `wrong_turn` is the position of the first choice that the way doesn't keep.
pub data Verdict { way: List<Seats>, wrong_turn: Size? }

pub fn sum(party: Party, small: Seats) -> Text { "{small} + {party.size - small}" }
pub fn Choice.equation(self) -> Text { "{@party.size} = {sum(@party, @small)}" }

// The fleet once this party has sailed on time, or none if its boats wouldn't be in.
pub fn sent(take boats: List<Boat>, party: Party, small: Seats) -> List<Boat>? {
  pair = try find_pair(boats, party.due_at, party.size, small)
  boats[pair.left].back_at = party.due_at + trip_time
  boats[pair.right].back_at = party.due_at + trip_time
  boats
}

pub spec fn is_way(way: [Seats], boats: [Boat], parties: [Party]) -> Bool {
  claim if result { way.size == parties.size }

  party = parties.first() else return way.is_empty()
  small = way.first() else return false
  2 * small <= party.size
    and sent(boats, party, small) is some(after)
    and is_way(way[1..], after, parties[1..])
}

pub spec fn keeps(way: [Seats], parties: [Party], made: [Choice]) -> Bool {
  every turn, party in parties {
    every choice in made { choice.party != party or way.get(turn) == choice.small }
  }
}

pub spec fn can_keep(boats: [Boat], parties: [Party], made: [Choice]) -> Bool {
  any way: List<Seats> { is_way(way, boats, parties) and keeps(way, parties, made) }
}

// A way through that keeps all of these choices.
fn search(boats: [Boat], parties: [Party], made: [Choice]) -> List<Seats>? {
  claim match result {
    some(way) => is_way(way, boats, parties) and keeps(way, parties, made)
    none => not can_keep(boats, parties, made)
  }

  party = parties.first() else return []
  open = splits_for(boats, party.due_at, party.size)
  for tried, small in open {
    // No way that keeps them begins with a split that has been tried.
    invariant every way: List<Seats> {
      if is_way(way, boats, parties) and keeps(way, parties, made) { not open[..tried].has(way[0]) }
    }

    if made.any(choice => choice.party == party and choice.small != small) { continue }
    after = sent(copy boats, party, small) else continue
    if search(after, parties[1..], made) is some(rest) { return [small] + rest }
  }

  none
}

// A way through that keeps these choices for as long as any can, or none if the day has no way.
pub fn judge(boats: [Boat], parties: [Party], made: [Choice]) -> Verdict? {
  claim (result is none) == not can_keep(boats, parties, [])
  claim if result is some(verdict) {
    is_way(verdict.way, boats, parties)
      and keeps(verdict.way, parties, made[..verdict.wrong_turn else made.size])
  }

  // A choice is the wrong turn just when some way keeps all the earlier ones, and none it as well.
  claim if result is some(verdict) {
    every turn in 0..made.size {
      (verdict.wrong_turn == turn)
        == (can_keep(boats, parties, made[..turn])
          and not can_keep(boats, parties, made[..turn + 1]))
    }
  }

  // The more choices a search has to keep, the less it has to try, so those come first.
  for kept in reverse 0..=made.size {
    if search(boats, parties, made[..kept]) is some(way) {
      return Verdict { way, wrong_turn: if kept < made.size { kept } else { none } }
    }
  }

  none
}
