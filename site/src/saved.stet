// What the browser remembers between visits.
import json { Json }
import storage
import widgets/toasts
import ./journal { Journal }
import ./link { first_week }

data Practiced { weeks: List<Int> = [] }
Practiced is Json

live best_slot = storage.slot("best", 0)
live untimed_slot = storage.slot("untimed", false)
live muted_slot = storage.slot("muted", false)
live practiced_weeks_slot = storage.slot("practiced-weeks", Practiced {}, shows_notice: false)

// Earlier releases only kept whether there had been any practice, which may have been the first
// week.
live practiced_slot = storage.slot("practiced", false, shows_notice: false)

// The most people carried in a week that was played to its end, and wasn't practice.
pub live best = @best_slot.value
pub live is_untimed = @untimed_slot.value
pub live is_muted = @muted_slot.value

// The weeks whose practice storage has had no room for yet.
var unsaved_practice: List<Int> = []

pub live practiced_weeks: List<Int> = if @practiced_slot.value {
  @practiced_weeks_slot.value.weeks + @unsaved_practice + [first_week]
} else {
  @practiced_weeks_slot.value.weeks + @unsaved_practice
}

// The first week is always the same, so it can't come round for a score once it may have had hints.
pub live is_newcomer = @best == 0 and @practiced_weeks.is_empty()

pub fn record_practice(number: Int) {
  if not @unsaved_practice.has(number) { @unsaved_practice.push(number) }
  sync_practice()
}

// Reads the practice that other pages have stored, and stores any of this one's that's left.
pub fn sync_practice() {
  @practiced_weeks_slot.read_again()
  numbers = @unsaved_practice
  if numbers.is_empty() { return }
  @practiced_weeks_slot.change(it => it.weeks += numbers.filter(number => not it.weeks.has(number)))
  if not @practiced_weeks_slot.has_failed { @unsaved_practice = [] }
}

// Nothing says when there's room again, and the player may leave without another slice.
task retry_practice {
  run while not @unsaved_practice.is_empty()

  loop {
    await sleep(1s)
    sync_practice()
  }
}

task retry_practice_on_leaving {
  loop {
    await Window.wait_for(["visibilitychange", "pagehide"])
    sync_practice()
  }
}

pub fn record_score(carried: Int) { @best_slot.change(it => it = max(it, carried)) }
pub fn set_untimed(is_on: Bool) { @untimed_slot.set(is_on) }
pub fn toggle_muted() { @muted_slot.set(not @is_muted) }

// The week isn't in a slot, since a page chooses when to take up what another has saved.
const week_key = "week"

// This changes as each week is first kept, so one that came and went still leaves a trace.
const stamp_key = "week-stamp"

data Traces { week: Text?, stamp: Text? }

// How storage stood when this page last read or wrote the week.
var seen = traces()
var is_week_refused = false

fn traces() -> Traces {
  Traces { week: Storage.get(:local, week_key), stamp: Storage.get(:local, stamp_key) }
}

// Whether another page has saved, ended or abandoned a week since then.
pub fn has_moved_on() -> Bool { traces() != @seen }

// A page that's frozen, or waiting for Back, doesn't hear what the others store.
pub fn read_again() {
  @seen = traces()
  @best_slot.read_again()
  @untimed_slot.read_again()
  @muted_slot.read_again()
  sync_practice()
}

pub fn kept_week() -> Journal? { json.try_decode<Journal>(try Storage.get(:local, week_key)) }

// A week is saved every second, so the player only hears of the first failure in a row.
pub fn keep_week(kept: Journal) {
  is_stored = Storage.set(:local, week_key, json.encode(kept))
  if is_stored and @seen.week is none {
    _ = Storage.set(:local, stamp_key, "{(@seen.stamp?.to_int() else 0) +% 1}")
  }

  if not is_stored and not @is_week_refused {
    toasts.show("This week couldn't be saved, so a reload would set it back.", kind: :warning)
  }

  @is_week_refused = not is_stored
  @seen = traces()
}

pub fn forget_week() {
  _ = Storage.set(:local, week_key, none)
  @seen = traces()
}
