// What's kept of a week: its seed, and all that has happened in it. Playing that again brings the
// week back, so a journal that has been tampered with can't hold a week that the rules don't allow.
import json { Json }
import ./harbor { Party, Split }
import ./pace { Step }
import ./primes { Seats }
import ./week { Trip, Week }

// A `tick` is a step of the clock in which a party takes a pier or gives up, and a `lull` is all
// the steps between. Both are in milliseconds.
pub type Entry = slice(pier: Int, cut: Int) | tick(Step) | lull(u32) | twin(Int)

pub data Journal { seed: Int, entries: List<Entry> }
pub Journal is Json { is_saved = true }

// The week after this entry, or none if the entry breaks the rules.
fn after(take played: Week, entry: Entry) -> Week? {
  match entry {
    :slice(pier, cut) => _ = try played.launch(Split { pier, cut })
    :tick(elapsed) => {
      if is_stopped(played) { return none }
      _ = played.advance(elapsed)
    }
    :lull(elapsed) => {
      if is_stopped(played) or not pace.is_lull(played.harbor, elapsed) { return none }
      _ = played.advance(elapsed)
    }
    :twin(size) => {
      if played.stage() != :evening { return none }
      played.open_next_day(try played.fleet_seats().first_where(seats => seats == size))
    }
  }

  played
}

// No time passes before a day's first slice, or once its last boats have gone.
fn is_stopped(played: Week) -> Bool { pace.of(played.harbor, false) == :still }

spec fn replayed(seed: Int, entries: [Entry]) -> Week? {
  last = entries.last() else return Week(seed)
  after(try replayed(seed, entries[..entries.size - 1]), last)
}

// A week that writes its own journal.
pub type Logged { pub readonly week: Week, pub readonly journal: Journal }
  claim identical(replayed(@journal.seed, @journal.entries), some(@week))

pub fn Logged.new(seed: Int) -> Logged {
  Logged { week: Week(seed), journal: Journal { seed, entries: [] } }
}

pub fn replay(take journal: Journal) -> Logged? {
  claim identical(result?.week, replayed(journal.seed, journal.entries))

  var played = Week(journal.seed)
  for done, entry in journal.entries {
    invariant identical(replayed(journal.seed, journal.entries[..done]), some(played))

    played = try after(played, entry)
  }

  Logged { week: played, journal }
}

// From its first slice until it ends.
pub fn Logged.is_under_way(self) -> Bool {
  not @week.trips.is_empty() and @week.stage() is :open | :evening
}

pub fn Logged.launch(edit self, split: Split) -> Trip? {
  trip = try @week.launch(split)
  @journal.entries.push(:slice(split.pier, split.cut))
  trip
}

pub fn Logged.advance(edit self, elapsed: Step) -> List<Party> {
  if is_stopped(@week) { return [] }
  if not pace.is_lull(@week.harbor, elapsed) {
    @journal.entries.push(:tick(elapsed))
  } else if @journal.entries.last() is some(:lull(earlier)) {
    @journal.entries[@journal.entries.size - 1] = :lull(earlier + u32(elapsed))
  } else {
    @journal.entries.push(:lull(u32(elapsed)))
  }

  @week.advance(elapsed)
}

pub fn Logged.open_next_day(edit self, twin: Seats) {
  if @week.stage() != :evening or not @week.fleet_seats().has(twin) { return }
  @week.open_next_day(twin)
  @journal.entries.push(:twin(twin))
}
