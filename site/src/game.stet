// The page's state: the week that's being played, and the cut that's being considered.
import router
import widgets/dialog
import widgets/toasts
import ./cut
import ./harbor { Party, Split, pier_count }
import ./hint { DeadEnd }
import ./journal { Logged }
import ./link { WeekNumber, first_week, week_count }
import ./pace { Step, longest_frame }
import ./primes { Seats }
import ./review { Review }
import ./saved
import ./scoring
import ./settings
import ./sound
import ./timetable { Day }
import ./warning { Warning }
import ./way { Choice }
import ./week { Stage }

const every_pier: List<Int> = List.filled_by(pier_count, pier => pier)

data Aim { party_id: Int, split: Split }
pub data Departure { party: Party, split: Split }

// What followed `week=` as the page opened or caught up, which outlasts its place in the address.
var link_text = router.query("week")

live linked: WeekNumber? = match @link_text {
  some(text) => link.number_in(text)
  none => none
}

var logged = opening_week()
pub live current = @logged.week
pub live number = @logged.journal.seed
pub live is_practice = @logged.journal.is_practice
live scorekeeper = scoring.scorekeeper(@number, @is_practice, @logged.score())
pub var is_paused = opens_paused()

// The other week that a link names, until the player has said whether to abandon this one for it.
pub var offered = opening_offer()

// How many times the page has caught up. What depends on how it opened starts afresh each time.
pub var catch_ups = 0
pub var departures: List<Departure> = []
var aim: Aim? = none
var dead_end: DeadEnd? = none

// The piers that have only just changed or been uncovered, oldest first.
var unseen: List<Int> = []

pub live clock_pace = pace.of(@current.harbor, settings.is_untimed)

// The last boats of a day are seen off before the page moves on.
pub live stage: Stage = if @current.stage() == :ruined or @clock_pace == :still {
  @current.stage()
} else {
  :open
}

pub live is_over = @stage is :finished | :ruined

// An aim lapses when its party goes, so it can't fall on the next party to use that pier.
pub live proposal: Split? = match @aim {
  some(aimed) if @current.harbor.party_on(aimed.split.pier)?.id == aimed.party_id => aimed.split
  else => none
}

// What the last hint said, until there's another aim or its party goes.
pub live wrong_turn: Choice? = match @dead_end {
  some(told) if @current.harbor.waiting().has(told.party) => told.wrong_turn
  else => none
}

pub live warned: Warning = match @proposal {
  some(split) => warning.of(@current.harbor, split)
  none => Warning {}
}

pub fn aim_at(split: Split) {
  party = @current.harbor.party_on(split.pier) else return
  @aim = Aim { party_id: party.id, split }
  @dead_end = none
}

pub fn give_hint() {
  if @is_paused { return }
  given = hint.of(@logged) else return
  match given {
    :aim(split) => {
      aim_at(split)
      Window.focus("party-{split.pier}")
    }
    :dead_end(told) => {
      @aim = none
      @dead_end = told
    }
  }
}

// The keys begin at the middle, and then step between the odd cuts.
pub fn nudge(pier: Int, step: Int) {
  party = @current.harbor.party_on(pier) else return
  people = match @proposal {
    some(split) if split.pier == pier => split.cut + step
    else => cut.nearest(party.size, 0.5)
  }

  aim_at(Split { pier, cut: people.clamp(1, party.size - 1) })
}

pub fn stop_aiming(pier: Int) {
  if @aim?.split.pier == pier { @aim = none }
}

// Returns false if the split can't sail.
pub fn slice(split: Split) -> Bool {
  if catch_up() { return false }
  party = @current.harbor.party_on(split.pier) else return false
  trip = @logged.launch(split) else return false
  sound.cast_off(trip)
  see_off(Departure { party, split })
  give_time_to_see([split.pier])

  // A party that's due takes the free pier, even if the clock is still.
  pass_time(0)
  save()
  true
}

action see_off(departure: Departure) {
  overlap if running

  @departures.push(departure)
  await sleep(500ms)
  @departures.retain(other => other != departure)
}

// A press on such a pier was meant for whatever was there before: a party that has gone, or a
// dialog's button that's being double clicked.
pub fn is_unseen(pier: Int) -> Bool { @unseen.has(pier) }

action give_time_to_see(piers: List<Int>) {
  overlap if running

  @unseen += piers
  await sleep(500ms)
  @unseen.remove_range(0, piers.size)
}

pub fn pause() { @is_paused = true }

// Every way back to the lake from a dialog or the results ends here.
pub fn resume() {
  @is_paused = false
  @aim = none
  @dead_end = none
  give_time_to_see(every_pier)
}

pub fn open_next_day(twin: Seats) {
  if catch_up() { return }
  @logged.open_next_day(twin)
  save()
  resume()
}

pub fn review_of(day: Day) -> Review { review.of(@logged, day) }

pub fn sail_again(day: Day) {
  if catch_up_on_moves() { return }

  // If storage is full, a reload mustn't find this week from before it was practice.
  if not @is_practice { saved.erase_week() }
  @logged.sail_again(day)
  @departures = []
  save()
  resume()
}

pub fn start_over() {
  if not catch_up_on_moves() { change_week(random_week()) }
}

pub fn change_week(take next: Logged) {
  if @logged.is_under_way() { saved.erase_week() }
  @logged = next
  @departures = []
  resume()
}

pub fn random_week() -> Logged { Logged(Random.below(week_count)) }

// A week that's under way comes back whatever the link says, so opening one can't lose it.
fn opening_week() -> Logged {
  if saved.week_under_way() is some(kept) { return kept }
  if @linked is some(named) { return link.open(named, scoring.practiced_weeks) }
  if scoring.is_newcomer { Logged(first_week) } else { random_week() }
}

// A week that comes back in the middle of a day waits for the player.
fn opens_paused() -> Bool { @current.stage() == :open and @current.harbor.has_launched() }

fn opening_offer() -> WeekNumber? {
  if @linked == @number { none } else { @linked }
}

// Shows what a reload would, if play has moved on elsewhere. Whatever was about to be done was
// meant for the old week, so it has to be dropped if this returns true.
fn catch_up() -> Bool {
  if not saved.has_moved_on() { return false }

  // A page that's frozen, or waiting for Back, doesn't hear what the others store.
  settings.read_again()
  scoring.read_again()
  saved.mark_seen()
  @link_text = router.query("week")
  @logged = opening_week()
  @departures = []
  resume()
  @is_paused = opens_paused()
  @offered = opening_offer()
  @catch_ups += 1
  true
}

// The same, before a week is given up. A clock that's running in another window saves each second,
// and if that counted, no yes would ever come in time.
fn catch_up_on_moves() -> Bool {
  if saved.week_under_way() is some(kept) and kept.has_same_moves(@logged) {
    false
  } else {
    catch_up()
  }
}

// This spares the player a look at old play. Results wait until they're left, and a link waits for
// its answer or its first slice, so that a question doesn't change unseen.
task catch_up_on_return {
  run while not @is_over and router.query("week") is none

  loop {
    await Window.wait_for(["pageshow", "visibilitychange", "focus"])
    if Window.is_visible() { _ = catch_up() }
  }
}

task greet {
  restart on @catch_ups

  if @link_text is not none and @linked is none {
    toasts.show("There's no such week.", kind: :warning)
  }

  tell_of_practice()
  if @catch_ups > 0 { toasts.show("Play has moved on in another tab or page.") }
  if @offered is some(other) { await offer(other) }
}

fn tell_of_practice() {
  if @linked == @number and @is_practice {
    toasts.show("You've practiced this week, so it can't set your best score.")
  }
}

// A reload needs the link until the first slice keeps its week. After that, it would only bring
// back a question that has been answered, or a week that has been left.
task drop_link {
  run while @offered is none and (@linked != @number or not @current.trips.is_empty())

  clear_address()
}

fn clear_address() {
  if router.query("week") is not none { router.replace("/") }
}

fn offer(other: WeekNumber) {
  question = "Abandon this week for week {other}?"
  if await dialog.confirm(question, accept: "Abandon it", is_destructive: true) {
    if catch_up_on_moves() { return }
    change_week(link.open(other, scoring.practiced_weeks))
    tell_of_practice()
  } else {
    clear_address()
    if not catch_up() { give_time_to_see(every_pier) }
  }

  @offered = none
}

fn save() {
  @logged.mark_if_practiced(scoring.latest_practiced_weeks())
  saved.store_week(@logged)
}

task keep_time {
  run while not @is_paused
    and @offered is none
    and @current.stage() != :ruined
    and @clock_pace != :still

  var last_frame = await next_frame()
  loop {
    now = await next_frame()
    frame = (now - last_frame).clamp(0, longest_frame)
    if not catch_up() {
      pass_time(Step(pace.step(@current.harbor, settings.is_untimed, frame)))
    }

    last_frame = now
  }
}

pub fn next_frame() -> Int {
  (await Window.next_frame()).round().to_int() else panic("a frame's time is a number")
}

fn pass_time(elapsed: Step) {
  before = @current.harbor
  for party in @logged.advance(elapsed) {
    pier = before.piers.find_where(place => place?.party == party) else panic("it was on a pier")
    give_time_to_see([pier])
    sound.give_up()
    toasts.show("The party of {party.size} gave up. You lose a star.", kind: :warning)
  }

  // Saving every frame would be wasteful, so a reload may set the clock back by under a second.
  is_new_second = @current.harbor.now / 1000 != before.now / 1000
  if is_new_second or @current.harbor.piers != before.piers or @clock_pace == :still { save() }
}
