// What's kept of a week: its seed, and all that has happened in it. Playing that again brings the
// week back, so a journal that has been tampered with can't hold a week that the rules don't allow.
import json { Json }
import ./harbor { Party, Split, advanced, out_of_patience }
import ./pace { Step }
import ./primes { Seats }
import ./timetable { Day }
import ./week { Trip, Week, are_in_step }

// A `tick` is a step of the clock in which a party takes a pier or gives up, and a `lull` stands
// for all the steps between two entries. Both are in milliseconds.
pub type Entry = slice(pier: Int, cut: Int) | tick(Step) | lull(u32) | twin(Int)

pub data Journal { seed: Int, entries: List<Entry>, is_practice: Bool = false }
pub Journal is Json { is_saved = true }

// The week after this entry, or none if the entry breaks the rules.
pub fn after(take played: Week, entry: Entry) -> Week? {
  match entry {
    :slice(pier, cut) => _ = try played.launch(Split { pier, cut })
    :tick(elapsed) => {
      if is_stopped(played) { return none }
      _ = played.advance(elapsed)
    }
    :lull(elapsed) => if is_stopped(played) or not played.idle(elapsed) { return none }
    :twin(size) => {
      if played.stage() != :evening { return none }
      played.open_next_day(try played.fleet_seats().first_where(seats => seats == size))
    }
  }

  played
}

// No time passes before a day's first slice, or once its last boats have gone.
fn is_stopped(played: Week) -> Bool { pace.of(played.harbor, false) == :still }

// A proof can only call this through a function whose result is optional.
fn opening(seed: Int) -> Week? { Week(seed) }

spec fn replayed(seed: Int, entries: [Entry]) -> Week? {
  last = entries.last() else return opening(seed)
  after(try replayed(seed, entries[..entries.size - 1]), last)
}

// A week that writes its own journal.
pub type Logged { pub readonly week: Week, pub readonly journal: Journal }
  claim identical(replayed(@journal.seed, @journal.entries), some(@week))

pub fn Logged.new(seed: Int) -> Logged {
  claim not result.journal.is_practice

  Logged { week: Week(seed), journal: Journal { seed, entries: [] } }
}

pub fn replay(take journal: Journal) -> Logged? {
  claim identical(result?.week, replayed(journal.seed, journal.entries))
  claim if result is some(kept) { kept.journal == journal }

  var played = Week(journal.seed)
  for done, entry in journal.entries {
    invariant identical(replayed(journal.seed, journal.entries[..done]), some(played))

    played = try after(played, entry)
  }

  Logged { week: played, journal }
}

// Reading what was saved undoes no slice or loss, and leaves the same parties to come.
pub proof fn comes_back(saved: Logged) {
  claim json.try_decode<Journal>(json.encode(saved.journal)) == saved.journal
  claim identical(replay(saved.journal)?.week, some(saved.week))
}

spec fn twins_in(entries: [Entry]) -> [Entry] { entries.filter(entry => entry is :twin(_)) }

// Whether nothing has happened since the latest day opened.
spec fn is_morning(entries: [Entry]) -> Bool { entries.last() is none | some(:twin(_)) }

// The same seed and the same twins open the same day, with the same boats and parties, however the
// earlier days were played, and whether or not they were practice.
pub proof fn same_parties(mine: Logged, yours: Logged) {
  (my_entries, your_entries) = (mine.journal.entries, yours.journal.entries)

  require mine.journal.seed == yours.journal.seed and twins_in(my_entries) == twins_in(your_entries)
  require is_morning(my_entries) and is_morning(your_entries)

  claim mine.week.day == yours.week.day and mine.week.harbor == yours.week.harbor

  stay_in_step(mine.journal.seed, my_entries, your_entries)
}

// Taking off a slice or a step of the clock changes nothing that's drawn. Twins come off in pairs.
proof fn stay_in_step(seed: Int, mine: [Entry], yours: [Entry]) {
  require twins_in(mine) == twins_in(yours)
  claim if replayed(seed, mine) is some(a) and replayed(seed, yours) is some(b) {
    are_in_step(a, b) and (if is_morning(mine) and is_morning(yours) { a.harbor == b.harbor })
  }

  if not is_morning(mine) {
    stay_in_step(seed, mine[..mine.size - 1], yours)
  } else if not is_morning(yours) {
    stay_in_step(seed, mine, yours[..yours.size - 1])
  } else if not mine.is_empty() and not yours.is_empty() {
    stay_in_step(seed, mine[..mine.size - 1], yours[..yours.size - 1])
    if replayed(seed, mine[..mine.size - 1]) is some(a)
        and replayed(seed, yours[..yours.size - 1]) is some(b)
        and mine.last() is some(:twin(size)) {
      open_alike(a, b, size)
    }
  }
}

proof fn open_alike(a: Week, b: Week, size: Int) {
  require are_in_step(a, b)
  claim if after(a, :twin(size)) is some(next_a) and after(b, :twin(size)) is some(next_b) {
    are_in_step(next_a, next_b) and next_a.harbor == next_b.harbor
  }
}

// From its first slice, or from when it became practice, until it ends.
pub fn Logged.is_under_way(self) -> Bool {
  (@journal.is_practice or not @week.trips.is_empty()) and @week.stage() is :open | :evening
}

// Whether both are under way, and differ only in how far the clock has run.
pub fn Logged.has_same_moves(self, other: Logged) -> Bool {
  @is_under_way()
    and other.is_under_way()
    and without_clock(@journal) == without_clock(other.journal)
}

fn without_clock(journal: Journal) -> Journal {
  Journal { ..journal, entries: journal.entries.filter(entry => entry is not :tick(_) | :lull(_)) }
}

// What the week puts up for the best score.
pub fn Logged.score(self) -> Int? {
  claim (result is none) == (@journal.is_practice or @week.stage() is :open | :evening)

  if @journal.is_practice or @week.stage() is :open | :evening { none } else { @week.carried() }
}

// The week as it stood when this day opened.
pub fn Logged.morning_of(self, day: Day) -> Logged {
  require Int(day) <= Int(@week.day)
  claim is_opening(result, self, day)

  var played = Week(@journal.seed), done = 0
  while played.day != day {
    invariant identical(replayed(@journal.seed, @journal.entries[..done]), some(played))

    played = after(played, @journal.entries[done]) else panic("it has been played before")
    done += 1
  }

  Logged { week: played, journal: Journal { ..@journal, entries: @journal.entries[..done] } }
}

// Whether `morning` is the first moment of `later` that was on this day.
spec fn is_opening(morning: Logged, later: Logged, day: Day) -> Bool {
  (seed, entries) = (later.journal.seed, later.journal.entries)
  done = morning.journal.entries.size
  morning.journal.seed == seed
    and done <= entries.size
    and morning.journal.entries == entries[..done]
    and identical(replayed(seed, entries[..done]), some(morning.week))
    and morning.week.day == day
    and every earlier in 0..done { replayed(seed, entries[..earlier])?.day != day }
}

// Goes back to the morning of a day that has opened, and makes the week practice.
pub fn Logged.sail_again(edit self, day: Day) {
  require Int(day) <= Int(@week.day)
  claim is_opening(self, old self, day) and @journal.is_practice

  morning = @morning_of(day)
  self = Logged { week: morning.week, journal: Journal { ..morning.journal, is_practice: true } }
}

// A week that may have had hints can't come round again for a score, even if it's under way.
pub fn Logged.mark_if_practiced(edit self, practiced: [Int]) {
  spec before = old @journal
  claim @journal.is_practice == (before.is_practice or practiced.has(before.seed))
  claim @journal.seed == before.seed and @journal.entries == before.entries
  claim identical(@week, old @week)
  claim if practiced.has(before.seed) { @score() is none }

  if practiced.has(@journal.seed) { @journal.is_practice = true }
}

// These three do to the week just what its own methods would, and practice stays practice.
pub fn Logged.launch(edit self, split: Split) -> Trip? {
  spec sailed = after(old @week, :slice(split.pier, split.cut))
  claim if result is none {
    sailed is none and identical(self, old self)
  } else {
    identical(sailed, some(@week))
  }

  claim @journal.is_practice == old @journal.is_practice

  trip = try @week.launch(split)
  @journal.entries.push(:slice(split.pier, split.cut))
  trip
}

pub fn Logged.advance(edit self, elapsed: Step) -> List<Party> {
  spec today = old @week.harbor
  claim if not is_stopped(old @week) and old @week.stars > 0 {
    @week.harbor == advanced(today, elapsed)
      and result == out_of_patience(today.piers, today.now + elapsed)
  }

  claim @week.stars == max(old @week.stars - result.size, 0)
  claim @journal.is_practice == old @journal.is_practice

  if is_stopped(@week) { return [] }
  spec before = @week
  if not @week.idle(elapsed) {
    @journal.entries.push(:tick(elapsed))
    return @week.advance(elapsed)
  }

  // Nearly every frame is a lull, so those in a row share an entry.
  var lull = u32(elapsed)
  if @journal.entries.last() is some(:lull(earlier)) {
    lull += earlier
    spec start = replayed(@journal.seed, @journal.entries[..@journal.entries.size - 1])
    proof lulls_join(start, before, @week, earlier, u32(elapsed), lull)
    _ = @journal.entries.pop()
  }

  @journal.entries.push(:lull(lull))
  []
}

// One long lull does what two short ones did.
proof fn lulls_join(first: Week?, middle: Week, last: Week, a: u32, b: u32, whole: u32) {
  require first is some(start) and identical(after(start, :lull(a)), some(middle))
  require identical(after(middle, :lull(b)), some(last)) and whole == a + b
  claim first is some(start) and identical(after(start, :lull(whole)), some(last))
}

pub fn Logged.open_next_day(edit self, twin: Seats) {
  claim identical(@week, after(old @week, :twin(twin)) else old @week)
  claim @journal.is_practice == old @journal.is_practice

  if @week.stage() != :evening or not @week.fleet_seats().has(twin) { return }
  @week.open_next_day(twin)
  @journal.entries.push(:twin(twin))
}
