// Tests of the week that the browser keeps.
import test_tabs { BrowserTab, becomes_true, css, open_tab, wait }
import ./player {
  abandon_week, headline, is_paused, key_in, lasting_state, lose_first_tuesday, notices, number,
  open_quick_tab, party, patience, pier_sizes, play_first_tuesday, stars, wait_for_party, waiting,
}
import ./primes { Seats }
import ./tally
import ./week { Week, known_seed, play_day_on_time }

with test_tabs

test "a week comes back paused in the day, and in the boatyard in the evening" {
  set_time_limit(2m)
  tab = open_quick_tab()
  key_in(tab, 0, 5)
  wait(10s)
  tab.reload()
  expect is_paused(tab) and tab.texts(css(".carried b")) == ["24"] and stars(tab) == "5 of 5 stars"
  expect pier_sizes(tab) == [0, 18, 20, 0] and tab.texts(css(".coach b")) == ["24", "30", "16"]
  for pier in [1, 2] {
    expect patience(tab, pier) is "Gives up in 35 s" | "Gives up in 36 s" | "Gives up in 37 s"
  }

  expect tab.texts(css(".marker b")) == ["5", "19"]
  expect tab.texts(css(".marker small")).all(left => left is "20 s" | "21 s" | "22 s")
  for is_muted in [false, true] {
    tab.press("m")
    expect tab.stored(:local, "muted") == "{is_muted}"
  }

  tab.click("Back to the lake")
  for (pier, people) in [(1, 7), (2, 3)] { key_in(tab, pier, people) }
  expect becomes_true(20s, () => waiting(tab) == ["24", "30", "16"])
  for pier, people in [19, 13, 5] { key_in(tab, pier, people) }
  expect becomes_true(1m, () => tab.count(css(".boatyard")) == 1)
  tab.reload()
  expect not is_paused(tab)
  tab.click("Twin the 7")
  tab.click("Open on Wednesday")
  expect waiting(tab) == ["24", "24", "20", "14"]
}

// The seconds left for each boat, party and coach, where one that has arrived has 0.
fn countdowns(tab: BrowserTab) -> List<Int> {
  boats = List.filled_by(tab.count(css(".boat")), berth => {
    tab.attribute(css(":nth-child({berth + 1} of .boat)"), "aria-label") else ""
  })

  piers = [0, 1, 2, 3].filter(pier => tab.count(party(pier)) == 1)
  (boats + piers.map(pier => patience(tab, pier)) + tab.texts(css(".due"))).map(text => {
    number((text.strip_suffix(" s") else return 0).cut_last(' ').1 else "")
  })
}

type Juncture =
  | first_slice
  | later_slice
  | between_slices
  | skipping_ahead
  | party_arrives
  | party_gives_up
  | untimed_stop
  | last_slice
  | evening
  | morning
  | second_day

fn play_until(tab: BrowserTab, juncture: Juncture) {
  if juncture is :evening | :morning | :second_day {
    play_first_tuesday(tab)
    if juncture == :evening { return }
    tab.click("Twin the 5")
    tab.click("Open on Wednesday")
    if juncture == :second_day { key_in(tab, 0, 5) }
    return
  }

  key_in(tab, 0, if juncture is :party_gives_up | :untimed_stop { 11 } else { 5 })
  if juncture == :first_slice { return }
  wait(7.75s)
  if juncture == :between_slices { return }
  key_in(tab, 2, 3)
  match juncture {
    :party_gives_up => expect becomes_true(1m, () => stars(tab) == "4 of 5 stars")
    :untimed_stop => {
      tab.click("Untimed")
      wait(20s)
    }
    :skipping_ahead | :party_arrives | :last_slice => {
      key_in(tab, 1, 7)
      wait(3.25s)
      if juncture == :skipping_ahead { return }
      expect becomes_true(1m, () => waiting(tab).size == 3)
      if juncture == :party_arrives { return }
      for pier, people in [7, 11, 3] { key_in(tab, pier, people) }
    }
    else => {}
  }
}

test "whenever the page is closed, the week comes back as it was, to within two seconds" {
  set_time_limit(2m)
  juncture = each(Juncture.all)
  old_tab = open_quick_tab()
  play_until(old_tab, juncture)
  before = lasting_state(old_tab)
  times_before = countdowns(old_tab)
  old_tab.close()
  wait(1h)
  tab = open_tab("/")
  expect lasting_state(tab) == before
  for i, seconds in countdowns(tab) { expect 0 <= seconds - times_before[i] <= 2 }
  if juncture is :first_slice | :later_slice | :party_gives_up | :second_day {
    expect countdowns(tab) == times_before
  }

  if juncture == :last_slice { wait(1.5s) }
  expect is_paused(tab) == (juncture is not :last_slice | :evening | :morning)
  expect tab.count(css(".boatyard")) == if juncture is :last_slice | :evening { 1 } else { 0 }
}

test "a week that's reloaded after every slice brings the same parties, and logs them all" {
  set_time_limit(10m)
  tab = open_quick_tab()
  var rehearsal = Week(known_seed)
  for twin in [Seats(7), 13, 5, 19, 37, 3] {
    for move in play_day_on_time(edit rehearsal) {
      if tab.texts(css(".carried b")) != ["0"] { tab.reload() }
      if is_paused(tab) { tab.click("Back to the lake") }
      wait_for_party(tab, move)
      key_in(tab, move.split.pier, move.split.cut)
    }

    wait(2s)
    if rehearsal.stage() == :finished { break }
    rehearsal.open_next_day(twin)
    tab.reload()
    tab.click("Twin the {twin}")
    tab.click(css(".boatyard .primary"))
  }

  expect tab.texts(css(".summary"))
    == ["You carried 2,190 people in 74 parties, and 0 parties gave up."]
  for split in tally.all_splits(rehearsal.fleet_seats(), rehearsal.trips) {
    expect tab.count(css(".dot[aria-label='{split.description()}']")) == 1
  }
}

fn is_new_week(tab: BrowserTab) -> Bool {
  headline(tab) == ["Tuesday", "0"]
    and stars(tab) == "5 of 5 stars"
    and waiting(tab).size == 3
    and not is_paused(tab)
}

test "a week that has ended or been abandoned doesn't come back, even if storage has filled up" {
  set_time_limit(2m)
  tab = open_quick_tab()
  key_in(tab, 0, 11)
  tab.set_storage_full(each(false, true))
  if each(false, true) { abandon_week(tab) } else { wait(2m) }
  tab.reload()
  expect is_new_week(tab)
}

// Each is the kept week of 24 = 5 + 19, with one piece of its text replaced by another.
const damage: List<(Text, Text)> = [
  (`{"seed"`, "nonsense"),
  ("2096", "1000000000"),
  ("[0,5]", "[0,9]"),
  ("[0,5]", "[9223372036854775807,-9223372036854775808]"),
  ("[0,5]", "[0,-9223372036854775808]"),
  ("[0,5]", `[0,5]},{"slice":[1,5]`),
  (`"lull":0`, `"lull":-1`),
  (`"lull":0`, `"lull":90000`),
  (`"lull":0`, `"tick":90000`),
  (`"lull":0`, `"twin":7`),
]

test "a kept week that can't be read, or breaks the rules, gives way, and the rest stays" {
  set_time_limit(2m)
  (good, bad) = each(damage)
  tab = open_quick_tab()
  lose_first_tuesday(tab)
  tab.reload()
  expect is_new_week(tab) and tab.stored(:local, "best") == "24"
  tab.click("Untimed")

  // Kept weeks are in browsers already, so this one has to go on coming back.
  kept = `{"seed":2096,"entries":[{"slice":[0,5]},{"lull":0}]}`
  tab.store(:local, "week", kept)
  tab.reload()
  expect pier_sizes(tab) == [0, 18, 20, 0]
  tab.store(:local, "week", kept.replace(good, bad))
  tab.reload()
  expect is_new_week(tab) and tab.stored(:local, "best") == "24"
  expect tab.is_checked("Untimed") and tab.is_visible("Unmute")
}

test "play goes on while storage is full, with one notice, and is all kept once there's room" {
  tab = open_quick_tab()
  tab.set_storage_full(true)
  key_in(tab, 0, 5)
  wait(3s)
  key_in(tab, 1, 7)
  expect tab.count(css(".toasts [data-kind]")) == 1
    and tab.has_text(css(".toasts"), "couldn't be saved")
  wait(7s)
  expect tab.count(css(".toasts [data-kind]")) == 0 and waiting(tab) == ["20"]
  tab.set_storage_full(false)
  wait(1s)
  tab.reload()
  expect tab.texts(css(".carried b")) == ["42"] and waiting(tab) == ["20"]
}

test "the notice of full storage comes again once a save has worked in between" {
  refusal = "This week couldn't be saved, so a reload would set it back."
  tab = open_quick_tab()
  tab.click("Untimed")
  tab.set_storage_full(true)
  key_in(tab, 0, 5)
  expect notices(tab) == [refusal] and becomes_true(1m, () => notices(tab) == [])
  tab.set_storage_full(false)
  key_in(tab, 1, 7)
  expect notices(tab) == []
  tab.set_storage_full(true)
  key_in(tab, 2, 3)
  expect notices(tab) == [refusal]
  tab.reload()
  expect headline(tab) == ["Tuesday", "42", "Week 2096"] and waiting(tab) == ["20"]
  expect is_paused(tab)
}
