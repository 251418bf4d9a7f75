// The two switches, which every tab shares.
import storage

live untimed_slot = storage.slot("untimed", false)
live muted_slot = storage.slot("muted", false)

pub live is_untimed = @untimed_slot.value
pub live is_muted = @muted_slot.value

pub fn set_untimed(is_on: Bool) { @untimed_slot.set(is_on) }
pub fn toggle_muted() { @muted_slot.set(not @is_muted) }

pub fn read_again() {
  @untimed_slot.read_again()
  @muted_slot.read_again()
}
