// The week on the page, and everything that changes it. Each change first catches up with any
// other tab, and is then saved.
import widgets/toasts
import ./aiming
import ./harbor { Split }
import ./journal { Logged }
import ./opening { Visit }
import ./other_tabs
import ./pace { Step }
import ./primes { Seats }
import ./review { Review }
import ./saved
import ./scoring
import ./settings
import ./sound
import ./timetable { Day }
import ./turnover { Departure }
import ./week { Stage }

pub var visit = opening.new_visit()

pub live current = @visit.logged.week
pub live number = @visit.logged.journal.seed
pub live is_practice = @visit.logged.journal.is_practice
pub live is_paused = @visit.is_paused
pub live clock_pace = pace.of(@current.harbor, settings.is_untimed)

// The last boats of a day are seen off before the page moves on.
pub live stage: Stage = if @current.stage() == :ruined or @clock_pace == :still {
  @current.stage()
} else {
  :open
}

pub live is_over = @stage is :finished | :ruined

// Nothing reads this, but its tasks record the best score and the weeks that are practiced.
live scorekeeper = scoring.scorekeeper(@number, @is_practice, @visit.logged.score())

pub fn review_of(day: Day) -> Review { review.of(@visit.logged, day) }

// Returns false if the split can't sail.
pub fn slice(split: Split) -> Bool {
  if other_tabs.catch_up() { return false }
  party = @current.harbor.party_on(split.pier) else return false
  trip = @visit.logged.launch(split) else return false
  sound.cast_off(trip)
  turnover.see_off(Departure { party, split })
  turnover.give_time_to_see([split.pier])

  // A party that's due takes the free pier, even if the clock is still.
  pass_time(0)
  save()
  true
}

// The caller has to have caught up.
pub fn pass_time(elapsed: Step) {
  before = @current.harbor
  for party in @visit.logged.advance(elapsed) {
    pier = before.piers.find_where(place => place?.party == party) else panic("it was on a pier")
    turnover.give_time_to_see([pier])
    sound.give_up()
    toasts.show("The party of {party.size} gave up. You lose a star.", kind: :warning)
  }

  // Saving every frame would be wasteful, so a reload may set the clock back by under a second.
  is_new_second = @current.harbor.now / 1000 != before.now / 1000
  if is_new_second or @current.harbor.piers != before.piers or @clock_pace == :still { save() }
}

pub fn open_next_day(twin: Seats) {
  if other_tabs.catch_up() { return }
  @visit.logged.open_next_day(twin)
  save()
  resume()
}

pub fn sail_again(day: Day) {
  if other_tabs.catch_up_ignoring_clock() { return }

  // If storage is full, a reload mustn't find this week from before it was practice.
  if not @is_practice { saved.erase_week() }
  var morning = copy @visit.logged
  morning.sail_again(day)
  show_week(morning)
  save()
}

pub fn start_over() {
  if not other_tabs.catch_up_ignoring_clock() { change_week(opening.random_week()) }
}

// The caller has to have caught up. The next week isn't saved until its first slice.
pub fn change_week(take next: Logged) {
  if @visit.logged.is_under_way() { saved.erase_week() }
  show_week(next)
}

fn save() {
  @visit.logged.mark_if_practiced(scoring.latest_practiced_weeks())
  saved.store_week(@visit.logged)
}

pub fn reopen() { show(opening.new_visit()) }
pub fn end_offer() { @visit.offered = none }
pub fn pause() { @visit.is_paused = true }

pub fn resume() {
  @visit.is_paused = false
  uncover_piers()
}

fn show_week(take logged: Logged) { show(Visit { ..@visit, logged, is_paused: false }) }

// Nothing of the week that was showing is left on the lake.
fn show(take next: Visit) {
  @visit = next
  turnover.clear_departures()
  uncover_piers()
}

// Every way back to the lake from a dialog or the results ends here.
fn uncover_piers() {
  aiming.clear()
  turnover.give_time_to_see_all()
}
