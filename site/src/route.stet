// Where a boat is on the lake. Positions are percentages of the lake's width and height.
import math { tau }
import ./harbor { Harbor }
import ./pace { casting_off }

pub data Spot { x: F64, y: F64 }

const mooring_y = 97.0

// Boats shrink with distance.
pub fn Spot.scale(self) -> F64 { 1.0 - (mooring_y - @y) * 0.012 }

pub fn mooring(berth: Int, berth_count: Int) -> Spot {
  Spot { x: (F64(berth) + 1.0) * 100.0 / (F64(berth_count) + 1.0), y: mooring_y }
}

// A trip goes out to the front of the island, once round it, and back to the berth. A boat casts
// off in real time, of which `since_launch` has passed, so it leaves even while the clock is still.
pub fn whereabouts(today: Harbor, berth: Int, since_launch: Int) -> Spot {
  boat = today.boats[berth]
  home = mooring(berth, today.boats.size)
  if boat.is_in(today.now) { return home }

  time_left = boat.back_at - today.now
  time_out = today.trip_time - time_left

  // Boats that left together sail in line, in the order of their berths.
  angle = tau * F64(time_out) / F64(today.trip_time) + 0.016 * (home.x - 50.0)
  on_tour = Spot { x: 50.0 + 43.0 * angle.sin(), y: 53.0 + 10.0 * angle.cos() }
  between(home, on_tour, min(F64(min(since_launch, time_left)) / F64(casting_off), 1.0))
}

fn between(from: Spot, to: Spot, progress: F64) -> Spot {
  eased = progress * progress * (3.0 - 2.0 * progress)
  Spot { x: from.x + (to.x - from.x) * eased, y: from.y + (to.y - from.y) * eased }
}
