// What became of each of a day's parties, and what would have worked. It's all read from the
// journal, so a day that's sailed again leaves nothing behind.
import ./fleet { has_pair }
import ./harbor { Harbor, Party, Waiting }
import ./journal { Logged }
import ./primes { PartySize, Seats }
import ./timetable { Day }
import ./way { Choice }

// A party that gave up either had a pair in at its last moment, or had lost its last to a choice.
pub type Fate = sailed(small: Seats) | had_pair | lost_pair(taken_by: Choice) | unserved

// `way` is the smaller boat of the party's split in a way through.
pub data Row { party: Party, fate: Fate, way: Seats }
pub data Review { rows: List<Row>, wrong_turn: Choice? }

// A choice, with the harbor on either side of its launch.
data Sailing { choice: Choice, before: Harbor, after: Harbor }

// The day has to have opened. If it's still going, this is its review so far.
pub fn of(logged: Logged, day: Day) -> Review {
  morning = logged.morning_of(day)
  opened = morning.week.harbor
  parties = opened.piers.filter_map(place => place?.party) + opened.road
  var played = morning.week, sailings = List<Sailing>()
  var fates = List.filled(parties.size, Fate.unserved)
  for entry in logged.journal.entries[morning.journal.entries.size..] {
    if entry is :twin(_) { break }
    before = copy played.harbor
    played = journal.after(played, entry) else panic("it has been played before")
    if entry is :slice(pier, cut) {
      party = before.party_on(pier) else panic("a party sailed from there")
      small = Seats(min(cut, party.size - cut))
      sailings.push(Sailing { choice: Choice { party, small }, before, after: played.harbor })
      fates[party.id] = :sailed(small)
    }

    for place in before.piers {
      if place is some(waiting) and waiting.gives_up_at <= played.harbor.now {
        fates[waiting.party.id] = why_lost(waiting, before, sailings)
      }
    }
  }

  made = sailings.map(sailing => sailing.choice)
  verdict = way.judge(opened.boats, parties, made) else panic("every day has a way through")
  Review {
    rows: parties.map(party => Row { party, fate: fates[party.id], way: verdict.way[party.id] }),
    wrong_turn: verdict.wrong_turn.map(turn => made[turn]),
  }
}

// A frame can carry the clock past a party's last moment, so this goes by its patience.
fn why_lost(waiting: Waiting, today: Harbor, sailings: [Sailing]) -> Fate {
  size = waiting.party.size
  if has_pair(today.boats, waiting.gives_up_at - 1, size) { return :had_pair }
  latest = sailings.last_where(sailing => sailing.takes_last_pair(size))
    else panic("every party has a pair in the morning")
  :lost_pair(latest.choice)
}

fn Sailing.takes_last_pair(self, size: PartySize) -> Bool {
  has_pair(@before.boats, @before.now, size) and not has_pair(@after.boats, @after.now, size)
}
