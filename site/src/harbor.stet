// One day at the harbor: parties come down the road, wait on the piers, and sail or give up.
import ./fleet { Boat, Pair, can_carry, find_pair, has_pair, owns_pair }
import ./primes { PartySize }

pub const pier_count = 4
const no_parties: List<Waiting?> = List.filled(pier_count, none)

// A party takes a pier once it's due and one is free, and its patience only runs down there. Times
// are in milliseconds.
pub data Party { key id: Int, size: PartySize, due_at: Int, patience: Int }
pub data Waiting { party: Party, gives_up_at: Int }

// A proposal to slice the party on a pier, with `cut` people on the left.
pub data Split { pier: Int, cut: Int }

pub type Harbor {
  pub readonly boats: List<Boat>,
  pub readonly road: List<Party>,
  pub readonly piers: List<Waiting?>,
  pub readonly trip_time: Int where it > 0,
  pub readonly now: Int = 0,
}
  claim @piers.size == pier_count
  // The fleet owns a pair for every party, whether it's on its way or waiting.
  claim every party in @road { owns_pair(@boats, party.size) }
  claim every pier in @piers {
    if pier is some(waiting) { owns_pair(@boats, waiting.party.size) }
  }

pub fn Harbor.new(take boats: List<Boat>, take road: List<Party>, trip_time: Int) -> Harbor {
  require trip_time > 0
  proved require every party in road { owns_pair(boats, party.size) }
  claim result.boats == boats and result.trip_time == trip_time and result.now == 0
  claim are_seated(road, no_parties, result)
  claim result.parties_left() == road.size

  var harbor = Harbor { boats, road, piers: no_parties, trip_time }
  harbor.fill_piers()
  harbor
}

pub fn Harbor.party_on(self, pier: Int) -> Party? {
  claim result == if 0 <= pier < pier_count { @piers[pier]?.party } else { none }

  waiting = try try @piers.get(pier)
  waiting.party
}

// A party is waiting from the moment that it's due. Those on the piers come first.
pub fn Harbor.waiting(self) -> List<Party> {
  claim every party: Party {
    result.has(party)
      == ((any place in @piers { place?.party == party })
        or (@road.has(party) and party.due_at <= @now))
  }

  @piers.filter_map(place => place?.party) + @road.filter(party => party.due_at <= @now)
}

pub spec fn Harbor.parties_left(self) -> Int {
  @road.size + @piers.count(place => place is not none)
}

pub fn Harbor.has_pair_for(self, party: Party) -> Bool {
  claim result == (any a in 0..@boats.size {
    any b in 0..@boats.size { can_carry(@boats, @now, a, b, party.size) }
  })

  has_pair(@boats, @now, party.size)
}

// The boats that a split would send out, or none if they aren't both in.
pub fn Harbor.boats_for(self, split: Split) -> Pair? {
  party = try @party_on(split.pier)
  find_pair(@boats, @now, party.size, split.cut)
}

// Sends a party out, and returns the boats that it took.
pub fn Harbor.launch(edit self, split: Split) -> Pair? {
  spec before = old self
  spec size = before.party_on(split.pier)?.size else 0

  // The party fills two different boats that were in, and the left one is the size of the cut.
  claim if result is some(pair) {
    can_carry(before.boats, @now, pair.left, pair.right, size)
      and @boats[pair.left].seats == split.cut
  }

  // Those two stay away for a whole trip, and no other boat moves.
  claim @boats.size == before.boats.size and @now == before.now
  claim if result is some(pair) {
    every berth, boat in before.boats {
      if berth == pair.left or berth == pair.right {
        @boats[berth].seats == boat.seats and @boats[berth].back_at == @now + before.trip_time
      } else {
        @boats[berth] == boat
      }
    }
  }

  // That party has gone, and the others wait just where and as long as they would have.
  claim @road == before.road and @trip_time == before.trip_time
  claim every pier, place in before.piers { pier == split.pier or @piers[pier] == place }
  claim if result is not none { @parties_left() == before.parties_left() - 1 }
  claim if result is not none {
    every pier: Int {
      @party_on(pier) == if pier == split.pier { none } else { before.party_on(pier) }
    }
  }

  // A split is only refused if no two boats fit it, and then nothing changes.
  claim if result is none { identical(self, before) }
  claim every a in 0..before.boats.size {
    every b in 0..before.boats.size {
      if can_carry(before.boats, @now, a, b, size) and before.boats[a].seats == split.cut {
        result is not none
      }
    }
  }

  pair = try @boats_for(split)
  @boats[pair.left].back_at = @now + @trip_time
  @boats[pair.right].back_at = @now + @trip_time
  @piers[split.pier] = none
  pair
}

spec fn has_given_up(place: Waiting?, now: Int) -> Bool {
  place is some(waiting) and waiting.gives_up_at <= now
}

// The parties on these piers whose patience is over by this time.
pub spec fn out_of_patience(piers: [Waiting?], now: Int) -> [Party] {
  piers.filter_map(place => if has_given_up(place, now) { place?.party } else { none })
}

// The piers once those parties have gone.
spec fn vacated(piers: [Waiting?], now: Int) -> [Waiting?] {
  piers.map(place => if has_given_up(place, now) { none } else { place })
}

// What a pier holds once the first few parties on the road have taken the free piers in turn.
spec fn holds(place: Waiting?, piers: [Waiting?], pier: Int, arrivals: [Party], now: Int) -> Bool {
  turn = piers[..pier].count(earlier => earlier is none)
  if piers[pier] is none and turn < arrivals.size {
    place is some(waiting)
      and waiting.party == arrivals[turn]
      and waiting.gives_up_at == now + arrivals[turn].patience
  } else {
    place == piers[pier]
  }
}

// Whether the parties that are due have left this road for the free piers, in their order.
spec fn are_seated(road: [Party], piers: [Waiting?], after: Harbor) -> Bool {
  seated = road.size - after.road.size

  // They come off the front of the road, none of them early, and no more than there's room for.
  0 <= seated <= piers.count(place => place is none)
    and after.road == road[seated..]
    and (every turn in 0..seated { road[turn].due_at <= after.now })
    // The next one isn't kept from a free pier once it's due.
    and (if after.road.first() is some(next) and next.due_at <= after.now {
      every place in after.piers { place is not none }
    })
    and after.piers.size == piers.size
    and every pier, place in after.piers { holds(place, piers, pier, road[..seated], after.now) }
}

// Lets time pass, and returns the parties that gave up.
pub fn Harbor.advance(edit self, elapsed: Size) -> List<Party> {
  claim @now == old @now + elapsed and @boats == old @boats and @trip_time == old @trip_time
  claim result == out_of_patience(old @piers, @now)
  claim are_seated(old @road, vacated(old @piers, @now), self)

  // Nobody vanishes, or is counted twice.
  claim @parties_left() + result.size == old @parties_left()

  // Nobody is moved off a pier while they still have patience.
  claim every pier, place in old @piers {
    if place is some(waiting) and waiting.gives_up_at > @now { @piers.get(pier) == some(place) }
  }

  @now += elapsed
  var lost = List<Party>()
  for pier in 0..@piers.size {
    if @piers[pier] is some(waiting) and waiting.gives_up_at <= @now {
      lost.push(waiting.party)
      @piers[pier] = none
    }
  }

  @fill_piers()
  lost
}

// Lets time pass only if no party would take a pier or give up, and returns whether it did.
pub fn Harbor.idle(edit self, elapsed: Size) -> Bool {
  claim if result {
    self == advanced(old self, elapsed) and out_of_patience(old @piers, @now).is_empty()
  }

  until = @now + elapsed
  if @piers.any(place => place is some(waiting) and waiting.gives_up_at <= until) { return false }
  if @piers.has(none) and @road.first() is some(next) and next.due_at <= until { return false }
  @now = until
  true
}

// What the harbor becomes, for claims, which can't call a method that edits.
pub fn advanced(take today: Harbor, elapsed: Size) -> Harbor {
  _ = today.advance(elapsed)
  today
}

fn Harbor.fill_piers(edit self) {
  claim identical(self, Harbor { ..old self, road: @road, piers: @piers })
  claim are_seated(old @road, old @piers, self)
  claim @parties_left() == old @parties_left()

  spec road = @road
  spec piers = @piers
  for pier in 0..@piers.size {
    spec seated = road.size - @road.size
    spec free = piers[..pier].count(place => place is none)

    invariant 0 <= seated <= free and @road == road[seated..]

    // No free pier is passed over while a party is due.
    invariant if @road.first() is some(next) and next.due_at <= @now {
      seated == free and every done in 0..pier { @piers[done] is not none }
    }

    if @piers[pier] is none and @road.first() is some(party) and party.due_at <= @now {
      @piers[pier] = Waiting { party, gives_up_at: @now + party.patience }
      _ = @road.remove(0)
    }
  }
}

// An untimed game's clock can still be at 0 after several launches.
pub fn Harbor.has_launched(self) -> Bool { @boats.any(boat => boat.back_at > 0) }

pub fn Harbor.is_deserted(self) -> Bool {
  claim result == (@parties_left() == 0)

  @road.is_empty() and @piers.all(pier => pier is none)
}

// This rounds up, so that a countdown only reaches 0 when its time has come.
pub fn Harbor.seconds_until(self, time: Int) -> Int { (time - @now).ceil_div(1000) }
