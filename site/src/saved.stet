// What the browser remembers between visits.
import storage

live best_slot = storage.slot("best", 0)
live untimed_slot = storage.slot("untimed", false)
live muted_slot = storage.slot("muted", false)

// The most people carried in a week that was played to its end.
pub live best = @best_slot.value
pub live is_untimed = @untimed_slot.value
pub live is_muted = @muted_slot.value

pub fn record_score(carried: Int) { @best_slot.change(it => it = max(it, carried)) }
pub fn set_untimed(is_on: Bool) { @untimed_slot.set(is_on) }
pub fn toggle_muted() { @muted_slot.set(not @is_muted) }
