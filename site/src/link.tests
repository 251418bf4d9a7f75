// Tests of opening a link to a week.
import test_tabs { BrowserTab, becomes_true, css, open_blank_tab, open_tab, wait }
import ./player {
  abandon_week, boats_in, has_dialog, headline, key_in, lose_first_tuesday, open_kept,
  open_quick_tab, patience, practice_first_tuesday, serve_coach, slice, slice_somebody, stars,
  waiting,
}
import ./sample_weeks { evening_after, morning_after }

with test_tabs

const no_such_week = "There's no such week."

test "a link starts its week, and the twin decides the next day" {
  set_time_limit(2m)
  tab = open_quick_tab(address: "/?week=1742")
  expect headline(tab) == ["Tuesday", "0"] and waiting(tab) == ["24", "20", "26"]
  expect boats_in(tab).size == 7 and stars(tab) == "5 of 5 stars" and not has_dialog(tab)
  serve_coach(tab, ["24", "20", "26"], [11, 3, 7])
  serve_coach(tab, ["32", "14", "24"], [13, 3, 7])
  wait(2s)
  expect headline(tab) == ["Tuesday", "140"]
  tab.click("Twin the 7")
  tab.click("Open on Wednesday")
  expect waiting(tab) == ["26", "16", "16", "30"]
}

test "the least and greatest numbers are weeks, whatever else the address has" {
  (query, parties): (Str, List<Text>) = each(
    ("week=0", ["30", "10", "30"]),
    ("week=999999999", ["30", "20", "18"]),
    ("week=00000000000000000000007", ["18", "36", "18"]),
    ("from=chat&week=7#top", ["18", "36", "18"]),
  )

  tab = open_tab("/?{query}")
  expect waiting(tab) == parties and not tab.is_visible(no_such_week)
}

const not_numbers: List<Text> = [
  "1000000000", "-1", "17.5", "abc", "", "+7", "%2B7", "7%20", "-0", "1e3", "0x7", "1_742",
  "%D9%A7", "%", "18446744073709551623",
]

test "a link to no week says so, once, and the page opens as it does with no link" {
  set_time_limit(2m)
  tab = open_tab("/?week={each(not_numbers)}")
  expect tab.is_visible(no_such_week) and waiting(tab) == ["24", "18", "20"] and not has_dialog(tab)
  tab.reload()
  expect not tab.is_visible(no_such_week)
}

// Week 2096, with 24 = 5 + 19 on the lake.
fn open_begun_week() -> BrowserTab {
  tab = open_quick_tab()
  key_in(tab, 0, 5)
  tab
}

fn is_begun_week(tab: BrowserTab) -> Bool {
  headline(tab) == ["Tuesday", "24", "Week 2096"]
    and stars(tab) == "5 of 5 stars"
    and waiting(tab) == ["18", "20"]
}

test "the week that's under way carries on unasked, after a link to itself or to no week" {
  tab = open_begun_week()
  named = each("2096", "02096", "abc")
  tab.visit("/?week={named}")
  expect is_begun_week(tab) and tab.is_visible("Harbor rules") and tab.count(css("dialog")) == 1
  expect tab.is_visible(no_such_week) == (named == "abc") and tab.address() == "/"
}

test "a link to another week asks first, and the clock waits" {
  set_time_limit(2m)
  tab = open_begun_week()
  kept = tab.stored(:local, "week")
  tab.visit("/?week=7")
  expect tab.is_visible("Abandon this week for week 7?")
  wait(1m)
  if each(false, true) { tab.press("escape") } else { tab.click("Cancel") }
  for _ in 0..2 {
    expect is_begun_week(tab) and patience(tab, 1) == "Gives up in 45 s"
    expect tab.is_visible("Harbor rules") and tab.stored(:local, "week") == kept
    tab.reload()
  }

  tab.visit("/?week=7")
  tab.click("Abandon it")
  for _ in 0..2 {
    expect headline(tab) == ["Tuesday", "0"] and waiting(tab) == ["18", "36", "18"]
    expect not has_dialog(tab) and tab.stored(:local, "week") is none
    tab.reload()
  }
}

test "a question that's left unanswered costs nothing" {
  tab = open_begun_week()
  tab.visit("/?week=7")
  tab.reload()
  for key in ["p", "1", "h"] { tab.press(key) }
  expect tab.is_visible("Abandon this week for week 7?") and tab.count(css("dialog")) == 1
  tab.close()
  expect is_begun_week(open_tab("/"))
}

test "a link asks on a morning, on an evening and in practice, and Cancel leaves each as it was" {
  set_time_limit(2m)
  var kept = if each(false, true) { evening_after([7]) } else { morning_after([7]) }
  if each(false, true) { kept.sail_again(kept.week.day) }
  tab = open_kept(kept)
  before = tab.screen()
  stored = tab.stored(:local, "week")
  tab.visit("/?week=7")
  tab.set_frame_rate(4)
  wait(10s)
  expect tab.count(css("dialog")) == 1 and tab.stored(:local, "week") == stored
  tab.click("Cancel")
  wait(1.5s)
  expect tab.screen() == before
}

test "the rest of a double click on either answer slices nobody" {
  tab = open_kept(morning_after([7]))
  tab.visit("/?week=7")
  (answer, people) = each(("Cancel", 5), ("Abandon it", 7))
  tab.click(answer)
  before = waiting(tab)
  slice(tab, 0, people)
  expect waiting(tab) == before
  wait(1s)
  slice(tab, 0, people)
  expect waiting(tab) == before[1..]
}

test "a reload keeps a linked week before its first slice and after, but not once it's left" {
  set_time_limit(2m)
  tab = open_quick_tab(address: "/?week=1742")
  tab.reload()
  expect waiting(tab) == ["24", "20", "26"]
  if each(false, true) {
    key_in(tab, 0, 11)
    tab.reload()
    expect waiting(tab) == ["20", "26"] and tab.count(css(".confirm")) == 0
  } else {
    tab.press("p")
  }

  tab.click("Start a new week")
  tab.click("Abandon it")
  expect tab.address() == "/" and waiting(tab) != ["24", "20", "26"]
}

test "a link in a second tab leaves the first playing, and a yes from before a slice asks again" {
  first = open_begun_week()
  first.click("Untimed")
  second = open_tab("/?week=7")
  key_in(first, 1, 7)
  kept = first.stored(:local, "week")
  wait(3s)
  expect first.stored(:local, "week") == kept
  answer = each("Cancel", "Abandon it")
  second.click(answer)
  expect headline(second)
    == if answer == "Cancel" { ["Tuesday", "42", "Week 2096"] } else { ["Tuesday", "42"] }
  expect second.is_visible("Abandon this week for week 7?") == (answer == "Abandon it")
  key_in(first, 2, 3)
  first.reload()
  expect headline(first) == ["Tuesday", "62", "Week 2096"]
}

const practice_notice = "You've practiced this week, so it can't set your best score."

test "a link to a week that was practiced opens it as practice, which sets no best" {
  set_time_limit(2m)
  tab = open_quick_tab(address: "/?week=1742")
  key_in(tab, 0, 11)
  practice_first_tuesday(tab)
  if each(false, true) { abandon_week(tab) }

  // Another week is still for a score, and so is this one in a friend's browser.
  tab.visit("/?week=2096")
  if has_dialog(tab) { tab.click("Abandon it") }
  expect headline(tab) == ["Tuesday", "0"] and not tab.is_visible(practice_notice)
  expect headline(open_tab("/?week=1742", browser: "friend")) == ["Tuesday", "0"]
  is_begun = each(false, true)
  if is_begun { key_in(tab, 0, 5) }
  tab.visit("/?week=1742")
  if is_begun { tab.click("Abandon it") }
  expect headline(tab) == ["Tuesday", "0", "Practice"] and waiting(tab) == ["24", "20", "26"]
  expect tab.is_visible(practice_notice)
  lose_first_tuesday(tab)
  expect tab.count(css(".results")) == 1 and tab.stored(:local, "best") is none
}

test "a practice week that's under way carries on after its own link" {
  var kept = morning_after([7])
  kept.sail_again(:wednesday)
  tab = open_kept(kept)
  tab.visit("/?week=2096")
  expect headline(tab) == ["Wednesday", "132", "Practice"] and not has_dialog(tab)
}

test "practice from an earlier release counts for the first week, and for the one that it kept" {
  tab = open_blank_tab()
  tab.store(:local, "practiced", "true")
  tab.store(:local, "week", `{"seed":7,"entries":[],"is_practice":true}`)
  tab.visit("/")
  abandon_week(tab)
  tab.reload()
  expect waiting(tab) != ["24", "18", "20"]
  for number in [7, 2096, 1742] {
    tab.visit("/?week={number}")
    expect tab.is_visible("Practice") == (number != 1742)
  }
}

test "practice that began while storage was full is remembered once there's room" {
  set_time_limit(2m)
  tab = open_quick_tab(address: "/?week=1742")
  key_in(tab, 0, 11)
  tab.set_storage_full(true)
  practice_first_tuesday(tab)
  tab.set_storage_full(false)
  lose_first_tuesday(tab)
  tab.visit("/?week=1742")
  expect headline(tab) == ["Tuesday", "0", "Practice"] and tab.is_visible(practice_notice)
  lose_first_tuesday(tab)
  expect tab.count(css(".results")) == 1 and tab.stored(:local, "best") is none
}

type Sequel = slice | loss | slice_in_new_week | idle_moment | hiding | leaving
type Rival = later_link | waiting_link | week_under_way

test "once storage has worked since, a practiced week sets no best, however it comes round" {
  set_time_limit(2m)
  (sequel, rival) = (each(Sequel.all), each(Rival.all))
  tab = open_quick_tab(address: "/?week=1742")
  other = open_tab(if rival == :later_link { "/" } else { "/?week=1742" })

  // Until there's room again, neither tab can tell what the other has done.
  tab.set_storage_full(true)
  other.set_storage_full(true)
  if rival == :week_under_way { key_in(other, 0, 11) }
  other.hide()
  key_in(tab, 0, 11)
  practice_first_tuesday(tab)
  tab.press("h")
  if sequel == :slice_in_new_week { abandon_week(tab) }
  if sequel == :loss {
    key_in(tab, 0, 11)
    wait(44.5s)
  }

  tab.set_storage_full(false)
  other.set_storage_full(false)
  match sequel {
    :slice => key_in(tab, 0, 11)
    :loss => expect becomes_true(10s, () => stars(tab) != "5 of 5 stars")
    :slice_in_new_week => expect slice_somebody(tab)
    :idle_moment => wait(2s)
    :hiding => tab.hide()
    :leaving => tab.visit("/?week=7")
  }

  tab.close()
  other.show()
  if rival == :later_link or other.is_visible("Harbor rules") { other.visit("/?week=1742") }
  other.set_frame_rate(4)

  // The first try may only make the tab catch up.
  for _ in 0..2 {
    if other.is_visible("Abandon it") { other.click("Abandon it") }
    if other.is_visible("Harbor rules") { other.click("Back to the lake") }
    if headline(other)[1] == "0" { key_in(other, 0, 11) }
  }

  wait(3m)
  expect other.texts(css(".week-number, .practice")) == ["Practice", "Week 1742"]
  expect other.stored(:local, "best") is none
}
