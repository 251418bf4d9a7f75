// The half second after a pier changes, in which its party boards and a press on it is ignored.
import ./harbor { Party, Split, pier_count }

const every_pier: List<Int> = List.filled_by(pier_count, pier => pier)

pub data Departure { party: Party, split: Split }

pub var departures: List<Departure> = []

// The piers that have only just changed or been uncovered, oldest first.
var unseen: List<Int> = []

pub action see_off(departure: Departure) {
  overlap if running

  @departures.push(departure)
  await sleep(500ms)
  @departures.retain(other => other != departure)
}

pub fn clear_departures() { @departures = [] }

// A press on such a pier was meant for whatever was there before: a party that has gone, or a
// dialog's button that's being double clicked.
pub fn is_unseen(pier: Int) -> Bool { @unseen.has(pier) }

pub action give_time_to_see(piers: List<Int>) {
  overlap if running

  @unseen += piers
  await sleep(500ms)
  @unseen.remove_range(0, piers.size)
}

pub fn give_time_to_see_all() { give_time_to_see(every_pier) }
