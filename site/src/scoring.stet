// The best score, and why a week that has been practiced never sets it.
//
// Sailing a day again marks the week's journal as practice, and `Logged.score` is then none. But a
// link can start that week afresh, and another tab may have a copy from before. So its number goes
// on a list too, and a week that's on the list is marked as it opens and at every save. A week
// always ends with a save, so none gets a score without that check.
import json { Json }
import storage
import ./journal { Logged }
import ./link { first_week }

data Practiced { weeks: List<Int> = [] }
Practiced is Json

live best_slot = storage.slot("best", 0)
live practiced_weeks_slot = storage.slot("practiced-weeks", Practiced {}, shows_notice: false)

// Nothing writes this now. Before there were links, it was all that was kept of practice. That may
// have been in the first week, so it counts for that one.
live legacy_practice_flag = storage.slot("practiced", false, shows_notice: false)

// The weeks whose practice storage has had no room for yet.
var unsaved_practice: List<Int> = []

// The most people carried in a week that was played to its end, and wasn't practice.
pub live best = @best_slot.value

pub live practiced_weeks: List<Int> = if @legacy_practice_flag.value {
  @practiced_weeks_slot.value.weeks + @unsaved_practice + [first_week]
} else {
  @practiced_weeks_slot.value.weeks + @unsaved_practice
}

// The first week is always the same, so it can't come round for a score once it may have had hints.
pub live is_newcomer = @best == 0 and @practiced_weeks.is_empty()

// Follows the week that's being played.
pub helper scorekeeper(number: Int, is_practice: Bool, score: Int?) {
  // This doesn't wait for the results to show, since the player may not.
  task keep_score {
    run while score is some(carried)

    record_score(carried)
  }

  // This also lists a practice week that an earlier release kept, whose link can now be copied.
  task keep_practice {
    run while is_practice
    restart on number

    record_practice(number)
  }
}

fn record_score(carried: Int) { @best_slot.change(it => it = max(it, carried)) }

fn record_practice(number: Int) {
  if not @unsaved_practice.has(number) { @unsaved_practice.push(number) }
  sync_practice()
}

// Another page may have practiced a week since it opened here, so a save asks for this.
pub fn latest_practiced_weeks() -> List<Int> {
  sync_practice()
  @practiced_weeks
}

pub fn read_again() {
  @best_slot.read_again()
  sync_practice()
}

// Reads the practice that other pages have stored, and stores any of this one's that's left.
fn sync_practice() {
  @practiced_weeks_slot.read_again()
  numbers = @unsaved_practice
  if numbers.is_empty() { return }
  @practiced_weeks_slot.change(it => it.weeks += numbers.filter(number => not it.weeks.has(number)))
  if not @practiced_weeks_slot.has_failed { @unsaved_practice = [] }
}

// Nothing says when there's room again, and the player may leave without another slice.
task retry_practice {
  run while not @unsaved_practice.is_empty()

  loop {
    await sleep(1s)
    sync_practice()
  }
}

task retry_practice_on_leaving {
  loop {
    await Window.wait_for(["visibilitychange", "pagehide"])
    sync_practice()
  }
}
