// How the page opens, from its address and what the browser has kept. It opens in the same way
// again whenever it catches up with another tab.
import router
import ./journal { Logged }
import ./link { WeekNumber, first_week, week_count }
import ./saved
import ./scoring

// What followed `week=` as the page opened, which outlasts its place in the address.
pub type Link = absent | broken | week(WeekNumber)

// `offered` is the other week that the link names, until the player has said whether to abandon
// this one for it.
pub data Visit { link: Link, logged: Logged, is_paused: Bool, offered: WeekNumber? }

pub fn new_visit() -> Visit {
  followed = link_in_address()
  logged = week_to_open(followed)

  // A week that comes back in the middle of a day waits for the player.
  is_paused = logged.week.stage() == :open and logged.week.harbor.has_launched()
  offered: WeekNumber? = match followed {
    :week(named) if named != logged.journal.seed => named
    else => none
  }

  Visit { link: followed, logged, is_paused, offered }
}

pub fn link_in_address() -> Link {
  text = router.query("week") else return :absent
  :week(link.number_in(text) else return :broken)
}

// A week that's under way comes back whatever the link says, so opening one can't lose it.
fn week_to_open(followed: Link) -> Logged {
  if saved.week_under_way() is some(kept) { return kept }
  if followed is :week(named) { return linked_week(named) }
  if scoring.is_newcomer { Logged(first_week) } else { random_week() }
}

pub fn linked_week(number: WeekNumber) -> Logged { link.open(number, scoring.practiced_weeks) }
pub fn random_week() -> Logged { Logged(Random.below(week_count)) }
