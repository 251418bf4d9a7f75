// How fast the harbor's clock runs.
import ./fleet { has_pair }
import ./harbor { Harbor, Waiting, advanced }

// Boats take this many milliseconds to clear their berths.
pub const casting_off = 1200

pub table Pace | speed: Size {
  still        | 0
  normal       | 1
  hurried      | 6
}

// A hidden tab gets no frames, so a longer gap between two counts as this many milliseconds.
pub const longest_frame = 250

// How far the clock can move in one frame.
pub type Step = Int where 0 <= it <= longest_frame * Pace.hurried.speed

spec fn is_playable(today: Harbor) -> Bool {
  any pier in 0..today.piers.size {
    today.party_on(pier) is some(party) and has_pair(today.boats, today.now, party.size)
  }
}

// A day's clock starts with its first launch, and hurries whenever there's nothing to do.
pub fn of(today: Harbor, is_untimed: Bool) -> Pace {
  // It never races through the patience of a party that could sail.
  claim if is_playable(today) { result != :hurried }
  claim if is_playable(today) and is_untimed { result == :still }

  // Once a boat has sailed, it never stops for good with parties left and no move to make.
  claim if result == :still and today.boats.any(boat => boat.back_at > 0) {
    today.is_deserted() or (is_untimed and is_playable(today))
  }

  last_return = today.boats.map(boat => boat.back_at).max() else 0
  if last_return == 0 { return :still }
  if can_anyone_sail(today) {
    return if is_untimed { :still } else { :normal }
  }

  if today.now < last_return - today.trip_time + casting_off { return :normal }
  if today.is_deserted() { :still } else { :hurried }
}

// How far the harbor's clock moves in a frame of this many milliseconds.
pub fn step(today: Harbor, is_untimed: Bool, frame: Size) -> Size {
  // No chance to sail slips by in an untimed game, or faster than real time in any game.
  claim if is_untimed or result > frame {
    every elapsed: Size {
      if elapsed < result { not is_playable(advanced(today, elapsed)) }
    }
  }

  // A frame is only cut short to stop at something that happens, so the clock can't stall.
  spec after = advanced(today, result)
  claim result <= frame * of(today, is_untimed).speed
  claim if result < frame * of(today, is_untimed).speed {
    not is_playable(today)
      and (after.road.size < today.road.size
        or after.parties_left() < today.parties_left()
        or (result > 0 and any boat in after.boats { boat.back_at == after.now }))
  }

  whole = frame * of(today, is_untimed).speed
  if can_anyone_sail(today) { return whole }
  until = next_change(today, today.now + whole)
  moved = Size(max(until - today.now, 0))

  // Until then the same parties wait and the same boats are in, so still nobody can sail.
  prove every elapsed: Size {
    if elapsed < moved { not is_playable(advanced(today, elapsed)) }
  }

  if moved < whole {
    proof shows_change(today, moved, until)
  }

  moved
}

spec fn is_quiet_until(today: Harbor, time: Int) -> Bool {
  (every boat in today.boats { not (today.now < boat.back_at < time) })
    and every place in today.piers {
      not (pier_changes_at(today, place) is some(at) and at < time)
    }
}

spec fn changes_at(today: Harbor, time: Int) -> Bool {
  (any boat in today.boats { today.now < boat.back_at and boat.back_at == time })
    or any place in today.piers { pier_changes_at(today, place) == time }
}

proof fn shows_change(today: Harbor, elapsed: Size, until: Int) {
  require changes_at(today, until) and elapsed == max(until - today.now, 0)

  spec after = advanced(today, elapsed)
  claim after.road.size < today.road.size
    or after.parties_left() < today.parties_left()
    or (elapsed > 0 and any boat in after.boats { boat.back_at == after.now })
}

// When a pier's party gives up, or when the next party is due if the pier is free.
fn pier_changes_at(today: Harbor, place: Waiting?) -> Int? {
  if place is some(waiting) { waiting.gives_up_at } else { today.road.first()?.due_at }
}

// The first time, up to a limit, that a boat returns, or a party takes a pier or gives up.
fn next_change(today: Harbor, limit: Int) -> Int {
  claim result <= limit and is_quiet_until(today, result)
  claim result == limit or changes_at(today, result)

  var first = limit
  for boat in today.boats {
    if not boat.is_in(today.now) { first = min(first, boat.back_at) }
  }

  for place in today.piers {
    if pier_changes_at(today, place) is some(time) { first = min(first, time) }
  }

  first
}

fn can_anyone_sail(today: Harbor) -> Bool {
  today.piers.any(
    pier => pier is some(waiting) and has_pair(today.boats, today.now, waiting.party.size)
  )
}
