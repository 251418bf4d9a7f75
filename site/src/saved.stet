// The week that the browser keeps. It isn't in a slot, since a page chooses when to take up what
// another has saved.
import json
import widgets/toasts
import ./journal { Journal, Logged }
import ./link { WeekNumber }
import ./scoring

const week_key = "week"

// This changes as each week is first kept, so one that came and went still leaves a trace.
const stamp_key = "week-stamp"

data Traces { week: Text?, stamp: Text? }

// How storage stood when this page last caught up with the week, or wrote it.
var seen = traces()
var is_week_refused = false

fn traces() -> Traces {
  Traces { week: Storage.get(:local, week_key), stamp: Storage.get(:local, stamp_key) }
}

// Whether another page has saved, ended or abandoned a week since then.
pub fn has_moved_on() -> Bool { traces() != @seen }

pub fn mark_seen() { @seen = traces() }

// This is none if the week can't be read, breaks the rules or has ended.
pub fn week_under_way() -> Logged? {
  var kept = try journal.replay(try json.try_decode<Journal>(try Storage.get(:local, week_key)))
  kept.mark_if_practiced(scoring.practiced_weeks)
  if kept.is_under_way() and WeekNumber.of(kept.journal.seed) is not none { kept } else { none }
}

// Only a week that's under way is kept, so this erases one that has ended.
pub fn store_week(logged: Logged) {
  if logged.is_under_way() { write_journal(logged.journal) } else { erase_week() }
}

// A week is saved every second, so the player only hears of the first failure in a row.
fn write_journal(kept: Journal) {
  is_stored = Storage.set(:local, week_key, json.encode(kept))
  if is_stored and @seen.week is none {
    _ = Storage.set(:local, stamp_key, "{(@seen.stamp?.to_int() else 0) +% 1}")
  }

  if not is_stored and not @is_week_refused {
    toasts.show("This week couldn't be saved, so a reload would set it back.", kind: :warning)
  }

  @is_week_refused = not is_stored
  mark_seen()
}

pub fn erase_week() {
  _ = Storage.set(:local, week_key, none)
  mark_seen()
}
