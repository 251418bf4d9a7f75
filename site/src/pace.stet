// How fast the harbor's clock runs.
import ./fleet { has_pair }
import ./harbor { Harbor, advanced }

// Boats take this many milliseconds to clear their berths.
pub const casting_off = 1200

pub table Pace | speed: Size {
  still        | 0
  normal       | 1
  hurried      | 6
}

spec fn is_playable(today: Harbor) -> Bool {
  any pier in 0..today.piers.size {
    today.party_on(pier) is some(party) and has_pair(today.boats, today.now, party.size)
  }
}

// A day's clock starts with its first launch, and hurries whenever there's nothing to do.
pub fn of(today: Harbor, is_untimed: Bool) -> Pace {
  // It never races through the patience of a party that could sail.
  claim if is_playable(today) { result != :hurried }
  claim if is_playable(today) and is_untimed { result == :still }

  // Once a boat has sailed, it never stops for good with parties left and no move to make.
  claim if result == :still and today.boats.any(boat => boat.back_at > 0) {
    today.is_deserted() or (is_untimed and is_playable(today))
  }

  last_return = today.boats.map(boat => boat.back_at).max() else 0
  if last_return == 0 { return :still }
  if today.now < last_return - today.trip_time + casting_off { return :normal }
  if today.is_deserted() { return :still }
  if not can_anyone_sail(today) { return :hurried }
  if is_untimed { :still } else { :normal }
}

// How far the harbor's clock moves in a frame of this many milliseconds.
pub fn step(today: Harbor, is_untimed: Bool, frame: Size) -> Size {
  // No chance to sail slips by in an untimed game, or faster than real time in any game.
  claim if is_untimed or result > frame {
    every elapsed: Size {
      if elapsed < result { not is_playable(advanced(today, elapsed)) }
    }
  }

  frame * of(today, is_untimed).speed
}

fn can_anyone_sail(today: Harbor) -> Bool {
  today.piers.any(
    pier => pier is some(waiting) and has_pair(today.boats, today.now, waiting.party.size)
  )
}
