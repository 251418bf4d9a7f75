// What the browser remembers between visits.
import json { Json }
import storage
import widgets/toasts
import ./journal { Journal }
import ./link { first_week }

data Practiced { weeks: List<Int> = [] }
Practiced is Json

live best_slot = storage.slot("best", 0)
live untimed_slot = storage.slot("untimed", false)
live muted_slot = storage.slot("muted", false)
live practiced_weeks_slot = storage.slot("practiced-weeks", Practiced {}, shows_notice: false)

// Earlier releases only kept whether there had been any practice, which may have been the first
// week.
live practiced_slot = storage.slot("practiced", false, shows_notice: false)

// The most people carried in a week that was played to its end, and wasn't practice.
pub live best = @best_slot.value
pub live is_untimed = @untimed_slot.value
pub live is_muted = @muted_slot.value

pub live practiced_weeks: List<Int> = if @practiced_slot.value {
  @practiced_weeks_slot.value.weeks + [first_week]
} else {
  @practiced_weeks_slot.value.weeks
}

// The first week is always the same, so it can't come round for a score once it may have had hints.
pub live is_newcomer = @best == 0 and @practiced_weeks.is_empty()

pub fn record_practice(number: Int) {
  @practiced_weeks_slot.change(it => if not it.weeks.has(number) { it.weeks.push(number) })
}

pub fn record_score(carried: Int) { @best_slot.change(it => it = max(it, carried)) }
pub fn set_untimed(is_on: Bool) { @untimed_slot.set(is_on) }
pub fn toggle_muted() { @muted_slot.set(not @is_muted) }

// The week isn't in a slot, since each tab plays its own, and doesn't follow what another saves.
const week_key = "week"

var is_week_refused = false

pub fn kept_week() -> Journal? { json.try_decode<Journal>(try Storage.get(:local, week_key)) }

// A week is saved every second, so the player only hears of the first failure in a row.
pub fn keep_week(kept: Journal) {
  is_stored = Storage.set(:local, week_key, json.encode(kept))
  if not is_stored and not @is_week_refused {
    toasts.show("This week couldn't be saved, so a reload would set it back.", kind: :warning)
  }

  @is_week_refused = not is_stored
}

// This spares a different week that another tab has kept since.
pub fn forget_week(ended: Journal) {
  kept = kept_week() else return
  if kept.seed == ended.seed and kept.is_practice == ended.is_practice {
    _ = Storage.set(:local, week_key, none)
  }
}
