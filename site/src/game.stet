// The page's state: the week that's being played.
import router
import widgets/dialog
import widgets/toasts
import ./aiming
import ./harbor { Split }
import ./hint { Hint }
import ./journal { Logged }
import ./link { WeekNumber, first_week, week_count }
import ./pace { Step }
import ./primes { Seats }
import ./review { Review }
import ./saved
import ./scoring
import ./settings
import ./sound
import ./timetable { Day }
import ./turnover { Departure }
import ./week { Stage }

// What followed `week=` as the page opened or caught up, which outlasts its place in the address.
var link_text = router.query("week")

live linked: WeekNumber? = match @link_text {
  some(text) => link.number_in(text)
  none => none
}

var logged = opening_week()
pub live current = @logged.week
pub live number = @logged.journal.seed
pub live is_practice = @logged.journal.is_practice
live scorekeeper = scoring.scorekeeper(@number, @is_practice, @logged.score())
pub var is_paused = opens_paused()

// The other week that a link names, until the player has said whether to abandon this one for it.
pub var offered = opening_offer()

// How many times the page has caught up. What depends on how it opened starts afresh each time.
pub var catch_ups = 0

pub live clock_pace = pace.of(@current.harbor, settings.is_untimed)

// The last boats of a day are seen off before the page moves on.
pub live stage: Stage = if @current.stage() == :ruined or @clock_pace == :still {
  @current.stage()
} else {
  :open
}

pub live is_over = @stage is :finished | :ruined

// Returns false if the split can't sail.
pub fn slice(split: Split) -> Bool {
  if catch_up() { return false }
  party = @current.harbor.party_on(split.pier) else return false
  trip = @logged.launch(split) else return false
  sound.cast_off(trip)
  turnover.see_off(Departure { party, split })
  turnover.give_time_to_see([split.pier])

  // A party that's due takes the free pier, even if the clock is still.
  pass_time(0)
  save()
  true
}

pub fn pause() { @is_paused = true }

// Every way back to the lake from a dialog or the results ends here.
pub fn resume() {
  @is_paused = false
  aiming.clear()
  turnover.give_time_to_see_all()
}

pub fn open_next_day(twin: Seats) {
  if catch_up() { return }
  @logged.open_next_day(twin)
  save()
  resume()
}

pub fn next_hint() -> Hint? { hint.of(@logged) }
pub fn review_of(day: Day) -> Review { review.of(@logged, day) }

pub fn sail_again(day: Day) {
  if catch_up_on_moves() { return }

  // If storage is full, a reload mustn't find this week from before it was practice.
  if not @is_practice { saved.erase_week() }
  @logged.sail_again(day)
  turnover.clear_departures()
  save()
  resume()
}

pub fn start_over() {
  if not catch_up_on_moves() { change_week(random_week()) }
}

pub fn change_week(take next: Logged) {
  if @logged.is_under_way() { saved.erase_week() }
  @logged = next
  turnover.clear_departures()
  resume()
}

pub fn random_week() -> Logged { Logged(Random.below(week_count)) }

// A week that's under way comes back whatever the link says, so opening one can't lose it.
fn opening_week() -> Logged {
  if saved.week_under_way() is some(kept) { return kept }
  if @linked is some(named) { return link.open(named, scoring.practiced_weeks) }
  if scoring.is_newcomer { Logged(first_week) } else { random_week() }
}

// A week that comes back in the middle of a day waits for the player.
fn opens_paused() -> Bool { @current.stage() == :open and @current.harbor.has_launched() }

fn opening_offer() -> WeekNumber? {
  if @linked == @number { none } else { @linked }
}

// Shows what a reload would, if play has moved on elsewhere. Whatever was about to be done was
// meant for the old week, so it has to be dropped if this returns true.
pub fn catch_up() -> Bool {
  if not saved.has_moved_on() { return false }

  // A page that's frozen, or waiting for Back, doesn't hear what the others store.
  settings.read_again()
  scoring.read_again()
  saved.mark_seen()
  @link_text = router.query("week")
  @logged = opening_week()
  turnover.clear_departures()
  resume()
  @is_paused = opens_paused()
  @offered = opening_offer()
  @catch_ups += 1
  true
}

// The same, before a week is given up. A clock that's running in another window saves each second,
// and if that counted, no yes would ever come in time.
fn catch_up_on_moves() -> Bool {
  if saved.week_under_way() is some(kept) and kept.has_same_moves(@logged) {
    false
  } else {
    catch_up()
  }
}

// This spares the player a look at old play. Results wait until they're left, and a link waits for
// its answer or its first slice, so that a question doesn't change unseen.
task catch_up_on_return {
  run while not @is_over and router.query("week") is none

  loop {
    await Window.wait_for(["pageshow", "visibilitychange", "focus"])
    if Window.is_visible() { _ = catch_up() }
  }
}

task greet {
  restart on @catch_ups

  if @link_text is not none and @linked is none {
    toasts.show("There's no such week.", kind: :warning)
  }

  tell_of_practice()
  if @catch_ups > 0 { toasts.show("Play has moved on in another tab or page.") }
  if @offered is some(other) { await offer(other) }
}

fn tell_of_practice() {
  if @linked == @number and @is_practice {
    toasts.show("You've practiced this week, so it can't set your best score.")
  }
}

// A reload needs the link until the first slice keeps its week. After that, it would only bring
// back a question that has been answered, or a week that has been left.
task drop_link {
  run while @offered is none and (@linked != @number or not @current.trips.is_empty())

  clear_address()
}

fn clear_address() {
  if router.query("week") is not none { router.replace("/") }
}

fn offer(other: WeekNumber) {
  question = "Abandon this week for week {other}?"
  if await dialog.confirm(question, accept: "Abandon it", is_destructive: true) {
    if catch_up_on_moves() { return }
    change_week(link.open(other, scoring.practiced_weeks))
    tell_of_practice()
  } else {
    clear_address()
    if not catch_up() { turnover.give_time_to_see_all() }
  }

  @offered = none
}

fn save() {
  @logged.mark_if_practiced(scoring.latest_practiced_weeks())
  saved.store_week(@logged)
}

pub fn pass_time(elapsed: Step) {
  before = @current.harbor
  for party in @logged.advance(elapsed) {
    pier = before.piers.find_where(place => place?.party == party) else panic("it was on a pier")
    turnover.give_time_to_see([pier])
    sound.give_up()
    toasts.show("The party of {party.size} gave up. You lose a star.", kind: :warning)
  }

  // Saving every frame would be wasteful, so a reload may set the clock back by under a second.
  is_new_second = @current.harbor.now / 1000 != before.now / 1000
  if is_new_second or @current.harbor.piers != before.piers or @clock_pace == :still { save() }
}
