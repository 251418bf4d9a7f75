// What a hint does, in a practice week.
import ./harbor { Harbor, Party, Split }
import ./journal { Logged }
import ./review
import ./way { Choice }

// No way through is left for this party, since that wrong turn.
pub data DeadEnd { party: Party, wrong_turn: Choice }
pub type Hint = aim(Split) | dead_end(DeadEnd)

pub fn of(logged: Logged) -> Hint? {
  claim if not logged.journal.is_practice { result is none }

  if not logged.journal.is_practice or logged.week.stage() != :open { return none }
  (pier, party) = try earliest(logged.week.harbor)
  so_far = review.of(logged, logged.week.day)
  match so_far.wrong_turn {
    some(wrong_turn) => :dead_end(DeadEnd { party, wrong_turn })
    none => :aim(Split { pier, cut: so_far.rows[party.id].way })
  }
}

// The timetable's earliest party that's on a pier, and that pier.
fn earliest(today: Harbor) -> (Int, Party)? {
  claim (result is none) == today.piers.all(place => place is none)
  claim if result is some((pier, party)) {
    today.party_on(pier) == party and every place in today.piers {
      if place is some(other) { party.id <= other.party.id }
    }
  }

  var first: (Int, Party)? = none
  for pier, place in today.piers {
    party = place?.party else continue
    if first is some((_, earlier)) and earlier.id <= party.id { continue }
    first = (pier, party)
  }

  first
}
