// Catching up with play in another tab, or in a page that Back or Forward has left.
import ./game
import ./opening
import ./saved
import ./scoring
import ./settings

// How many times the page has caught up. What depends on how it opened starts afresh each time.
pub var catch_ups = 0

// Shows what a reload would, if play has moved on elsewhere. Whatever was about to be done was
// meant for the old week, so it has to be dropped if this returns true.
pub fn catch_up() -> Bool {
  if not saved.has_moved_on() { return false }
  saved.mark_seen()

  // A page that's frozen, or waiting for Back, doesn't hear what the others store.
  settings.read_again()
  scoring.read_again()
  game.reopen()
  @catch_ups += 1
  true
}

// This is for just before a week is given up. A clock that's running in another window saves each
// second, and if that counted, no yes would ever come in time.
pub fn catch_up_ignoring_clock() -> Bool {
  if saved.week_under_way() is some(kept) and kept.has_same_moves(game.visit.logged) {
    return false
  }

  catch_up()
}

// This spares the player a look at old play. Results wait until they're left, and a link waits for
// its answer or its first slice, so that a question doesn't change unseen.
task catch_up_on_return {
  run while not game.is_over and opening.link_in_address() == :absent

  loop {
    await Window.wait_for(["pageshow", "visibilitychange", "focus"])
    if Window.is_visible() { _ = catch_up() }
  }
}

// A tap ends with a click, which would land on the dialog that catching up has just opened.
pub fn hold_back_click(touch: BasicEvent) {
  if saved.has_moved_on() { touch.prevent_default() }
}
