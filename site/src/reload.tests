// Tests of the week that the browser keeps.
import test_tabs { BrowserTab, becomes_true, css, open_tab, wait }
import ./player {
  key_in, number, open_quick_tab, party, patience, pier_sizes, play_first_tuesday, stars,
  wait_for_party, waiting,
}
import ./primes { Seats }
import ./tally
import ./week { Week, known_seed, play_day_on_time }

with test_tabs

fn is_paused(tab: BrowserTab) -> Bool { tab.count(css(".pause")) == 1 }

test "a week comes back paused in the day, and in the boatyard in the evening" {
  set_time_limit(2m)
  tab = open_quick_tab()
  key_in(tab, 0, 5)
  wait(10s)
  tab.reload()
  expect is_paused(tab) and tab.texts(css(".carried b")) == ["24"] and stars(tab) == "5 of 5 stars"
  expect pier_sizes(tab) == [0, 18, 20, 0] and tab.texts(css(".coach b")) == ["24", "30", "16"]
  for pier in [1, 2] {
    expect patience(tab, pier) is "Gives up in 35 s" | "Gives up in 36 s" | "Gives up in 37 s"
  }

  expect tab.texts(css(".marker b")) == ["5", "19"]
  expect tab.texts(css(".marker small")).all(left => left is "20 s" | "21 s" | "22 s")
  for is_muted in [false, true] {
    tab.press("m")
    expect tab.stored(:local, "muted") == "{is_muted}"
  }

  tab.click("Back to the lake")
  for (pier, people) in [(1, 7), (2, 3)] { key_in(tab, pier, people) }
  expect becomes_true(20s, () => waiting(tab) == ["24", "30", "16"])
  for pier, people in [19, 13, 5] { key_in(tab, pier, people) }
  expect becomes_true(1m, () => tab.count(css(".boatyard")) == 1)
  tab.reload()
  expect not is_paused(tab)
  tab.click("Twin the 7")
  tab.click("Open on Wednesday")
  expect waiting(tab) == ["24", "24", "20", "14"]
}

// What a reload has to leave just as it is.
fn standing(tab: BrowserTab) -> (List<Text>, Text, List<Int>) {
  (tab.texts(css(".day b, .carried b, .boat text, .coach b")), stars(tab), pier_sizes(tab))
}

// The seconds left for each boat, party and coach, where one that has arrived has 0.
fn countdowns(tab: BrowserTab) -> List<Int> {
  boats = List.filled_by(tab.count(css(".boat")), berth => {
    tab.attribute(css(":nth-child({berth + 1} of .boat)"), "aria-label") else ""
  })

  piers = [0, 1, 2, 3].filter(pier => tab.count(party(pier)) == 1)
  (boats + piers.map(pier => patience(tab, pier)) + tab.texts(css(".due"))).map(text => {
    number((text.strip_suffix(" s") else return 0).cut_last(' ').1 else "")
  })
}

type Juncture =
  | first_slice
  | later_slice
  | between_slices
  | skipping_ahead
  | party_arrives
  | party_gives_up
  | untimed_stop
  | last_slice
  | evening
  | morning
  | second_day

fn play_until(tab: BrowserTab, juncture: Juncture) {
  if juncture is :evening | :morning | :second_day {
    play_first_tuesday(tab)
    if juncture == :evening { return }
    tab.click("Twin the 5")
    tab.click("Open on Wednesday")
    if juncture == :second_day { key_in(tab, 0, 5) }
    return
  }

  key_in(tab, 0, if juncture is :party_gives_up | :untimed_stop { 11 } else { 5 })
  if juncture == :first_slice { return }
  wait(7.75s)
  if juncture == :between_slices { return }
  key_in(tab, 2, 3)
  match juncture {
    :party_gives_up => expect becomes_true(1m, () => stars(tab) == "4 of 5 stars")
    :untimed_stop => {
      tab.click("Untimed")
      wait(20s)
    }
    :skipping_ahead | :party_arrives | :last_slice => {
      key_in(tab, 1, 7)
      wait(3.25s)
      if juncture == :skipping_ahead { return }
      expect becomes_true(1m, () => waiting(tab).size == 3)
      if juncture == :party_arrives { return }
      for pier, people in [7, 11, 3] { key_in(tab, pier, people) }
    }
    else => {}
  }
}

test "whenever the page is closed, the week comes back as it was, to within two seconds" {
  set_time_limit(2m)
  juncture = each(Juncture.all)
  old_tab = open_quick_tab()
  play_until(old_tab, juncture)
  before = standing(old_tab)
  times_before = countdowns(old_tab)
  old_tab.close()
  wait(1h)
  tab = open_tab("/")
  expect standing(tab) == before
  for i, seconds in countdowns(tab) { expect 0 <= seconds - times_before[i] <= 2 }
  if juncture is :first_slice | :later_slice | :party_gives_up | :second_day {
    expect countdowns(tab) == times_before
  }

  if juncture == :last_slice { wait(1.5s) }
  expect is_paused(tab) == (juncture is not :last_slice | :evening | :morning)
  expect tab.count(css(".boatyard")) == if juncture is :last_slice | :evening { 1 } else { 0 }
}

test "a week that's reloaded after every slice brings the same parties, and logs them all" {
  set_time_limit(5m)
  tab = open_quick_tab()
  var rehearsal = Week(known_seed)
  for twin in [Seats(7), 13, 5, 19, 37, 3] {
    for move in play_day_on_time(edit rehearsal) {
      if tab.texts(css(".carried b")) != ["0"] { tab.reload() }
      if is_paused(tab) { tab.click("Back to the lake") }
      wait_for_party(tab, move)
      key_in(tab, move.split.pier, move.split.cut)
    }

    wait(2s)
    if rehearsal.stage() == :finished { break }
    rehearsal.open_next_day(twin)
    tab.reload()
    tab.click("Twin the {twin}")
    tab.click(css(".boatyard .primary"))
  }

  expect tab.texts(css(".summary"))
    == ["You carried 2,190 people in 74 parties, and 0 parties gave up."]
  for split in tally.all_splits(rehearsal.fleet_seats(), rehearsal.trips) {
    expect tab.count(css(".dot[aria-label='{split.description()}']")) == 1
  }
}
