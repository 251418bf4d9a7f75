// A whole game: six days at the harbor, with a fleet that grows each evening.
import random { Rng }
import ./fleet { Boat, can_carry }
import ./harbor { Harbor, Party, Split, advanced, out_of_patience }
import ./primes { PartySize, Seats, next_seats }
import ./timetable { Day, book_parties, trip_time }
import ./warning

pub const max_stars = 5
const first_fleet: List<Seats> = [3, 5, 7, 11, 13, 17, 19]

pub type Stage = open | evening | finished | ruined

// A line of the logbook. `stranded` counts the parties that lost their last pair to this one.
pub data Trip { day: Day, size: PartySize, small: Seats, large: Seats, stranded: Int }
pub data Loss { day: Day, size: PartySize }

pub type Week {
  pub readonly day: Day,
  pub readonly harbor: Harbor,
  pub readonly stars: Int = max_stars,
  pub readonly trips: List<Trip> = [],
  pub readonly losses: List<Loss> = [],
  rng: Rng,
}
  claim 0 <= @stars <= max_stars
  // Nobody was ever left behind, and no seat ever sailed empty.
  claim every trip in @trips {
    trip.small + trip.large == trip.size and trip.small <= trip.large
  }
  claim @harbor.trip_time == trip_time
  claim @harbor.boats.size == first_fleet.size + 2 * Int(@day)
  // Each day's parties have all sailed, given up or are still to be served.
  claim every day: Day {
    settled = @trips.count(trip => trip.day == day) + @losses.count(loss => loss.day == day)
    if day == @day {
      settled + @harbor.parties_left() == day.parties
    } else {
      settled == if Int(day) < Int(@day) { day.parties } else { 0 }
    }
  }

// Whether the clock is at 0, with every boat in, and a party waiting for the slice that starts it.
spec fn is_morning(today: Harbor) -> Bool {
  today.now == 0 and today.piers[0] is not none and every boat in today.boats { boat.back_at == 0 }
}

// Whether two weeks agree in all that their later parties are drawn from.
pub spec fn are_in_step(a: Week, b: Week) -> Bool {
  a.day == b.day and a.fleet_seats() == b.fleet_seats() and identical(a.rng, b.rng)
}

pub fn Week.new(seed: Int) -> Week {
  claim result.day == :tuesday and result.stars == max_stars and is_morning(result.harbor)
  claim result.trips.is_empty() and result.losses.is_empty()
  claim is_permutation(result.harbor.boats.map(boat => boat.seats), first_fleet)

  var rng = random.new(seed)
  opened = open_harbor(first_fleet, :tuesday, edit rng)
  Week { day: :tuesday, harbor: opened, rng }
}

fn open_harbor(fleet_seats: [Seats], day: Day, edit rng: Rng) -> Harbor {
  claim is_morning(result) and result.trip_time == trip_time
  claim is_permutation(result.boats.map(boat => boat.seats), fleet_seats)
  claim result.parties_left() == day.parties

  boats = fleet_seats.sorted().map(seats => Boat { seats })
  Harbor(boats, book_parties(boats, day, edit rng), trip_time)
}

pub fn Week.stage(self) -> Stage {
  claim (result == :ruined) == (@stars == 0)
  claim (result == :open) == (@stars > 0 and @harbor.parties_left() > 0)
  claim if result is :evening | :finished { (result == :finished) == (@day == :sunday) }

  if @stars == 0 { return :ruined }
  if not @harbor.is_deserted() { return :open }
  if @day.next() is none { :finished } else { :evening }
}

pub fn Week.carried(self) -> Int { @trips.sum(trip => Int(trip.size)) }
pub fn Week.trips_today(self) -> List<Trip> { @trips.filter(trip => trip.day == @day) }
pub fn Week.lost_today(self) -> Int { @losses.count(loss => loss.day == @day) }
pub fn Week.fleet_seats(self) -> List<Seats> { @harbor.boats.map(boat => boat.seats) }

// The boat that the yard will deliver tonight.
pub fn Week.next_boat(self) -> Seats {
  // It's larger than any in the fleet, and no size is skipped.
  claim every boat in @harbor.boats { boat.seats < result }
  claim every seats: Seats {
    if seats < result {
      any boat in @harbor.boats { seats <= boat.seats }
    }
  }

  next_seats(@fleet_seats().max() else panic("the fleet is never empty"))
}

// A claim can't call a method that edits, so it names what the harbor should become by this.
pub fn launched(take today: Harbor, split: Split) -> Harbor {
  _ = today.launch(split)
  today
}

// Sends a party out if its boats are in. Ending a day without losing anybody wins back a star.
pub fn Week.launch(edit self, split: Split) -> Trip? {
  spec before = old @harbor
  spec people = before.party_on(split.pier)?.size else 0

  claim match result {
    some(trip) => @trips == old @trips + [trip]
    none => identical(self, old self)
  }

  // While there's a star left, a split is accepted just when two boats that are in fit it.
  claim (result is not none)
    == (old @stars > 0 and any a in 0..before.boats.size {
      any b in 0..before.boats.size {
        can_carry(before.boats, before.now, a, b, people) and before.boats[a].seats == split.cut
      }
    })

  // The trip that's logged is the party that left, in the two boats that left.
  claim if result is not none { @harbor == launched(before, split) }
  claim if result is some(trip) {
    trip.day == @day and trip.size == people and any a in 0..before.boats.size {
      any b in 0..before.boats.size {
        can_carry(before.boats, before.now, a, b, people)
          and before.boats[a].seats == trip.small
          and before.boats[b].seats == trip.large
          and every berth, boat in @harbor.boats {
            (boat != before.boats[berth]) == (berth == a or berth == b)
          }
      }
    }
  }

  // The warning comes true: the parties that it marked are the ones that now have no pair.
  claim if result is not none {
    every party: Party {
      (warning.of(before, split).mark_on(party) is not none)
        == (@harbor.waiting().has(party) and not @harbor.has_pair_for(party))
    }
  }

  // The trip is blamed for just the waiting parties that had a pair before it, and have none now.
  claim if result is some(trip) {
    trip.stranded == @harbor.waiting()
      .count(party => before.has_pair_for(party) and not @harbor.has_pair_for(party))
  }

  claim if result is not none and @harbor.is_deserted() and @losses.all(loss => loss.day != @day) {
    @stars == min(old @stars + 1, max_stars)
  } else {
    @stars == old @stars
  }

  claim @day == old @day and @losses == old @losses
  claim are_in_step(self, old self)

  if @stage() != :open { return none }
  size = (try @harbor.party_on(split.pier)).size
  stranded = warning.of(@harbor, split).stranded.size
  pair = try @harbor.launch(split)
  (left, right) = (@harbor.boats[pair.left].seats, @harbor.boats[pair.right].seats)
  trip = Trip { day: @day, size, small: min(left, right), large: max(left, right), stranded }
  @trips.push(trip)
  if @harbor.is_deserted() and @lost_today() == 0 { @stars = min(@stars + 1, max_stars) }
  trip
}

// Lets time pass, and returns the parties that gave up, each of which costs a star.
pub fn Week.advance(edit self, elapsed: Size) -> List<Party> {
  claim if old @stars == 0 {
    result.is_empty() and identical(self, old self)
  } else {
    @harbor == advanced(old @harbor, elapsed)
      and result == out_of_patience(old @harbor.piers, old @harbor.now + elapsed)
  }

  claim @losses == old @losses + result.map(party => Loss { day: @day, size: party.size })
  claim @stars == max(old @stars - result.size, 0)
  claim @day == old @day and @trips == old @trips
  claim are_in_step(self, old self)

  if @stage() == :ruined { return [] }
  lost = @harbor.advance(elapsed)
  for party in lost { @losses.push(Loss { day: @day, size: party.size }) }
  @stars = max(@stars - lost.size, 0)
  lost
}

// Lets time pass only if nothing but the clock would change, and returns whether it did.
pub fn Week.idle(edit self, elapsed: Size) -> Bool { @stars > 0 and @harbor.idle(elapsed) }

// Opens the next day with two more boats: the next prime, and a twin for one in the fleet.
pub fn Week.open_next_day(edit self, twin: Seats) {
  spec before = old self
  spec owned = before.harbor.boats.map(boat => boat.seats)
  spec is_allowed = before.stage() == :evening and owned.has(twin)

  claim if not is_allowed { identical(self, before) }
  claim if is_allowed { Int(@day) == Int(before.day) + 1 and is_morning(@harbor) }
  claim if is_allowed {
    is_permutation(@harbor.boats.map(boat => boat.seats), owned + [twin, before.next_boat()])
  }

  claim @stars == before.stars and @trips == before.trips and @losses == before.losses

  if @stage() != :evening or not @fleet_seats().has(twin) { return }
  grown_fleet = @fleet_seats() + [twin, @next_boat()]
  @day = @day.next() else panic("the last day has no evening")
  @harbor = open_harbor(grown_fleet, @day, edit @rng)
}
