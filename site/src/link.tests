// Tests of opening a link to a week.
import test_tabs { BrowserTab, css, open_tab, wait }
import ./player {
  boats_in, has_dialog, headline, key_in, open_kept, open_quick_tab, patience, serve_coach, slice,
  stars, waiting,
}
import ./sample_weeks { evening_after, morning_after }

with test_tabs

const no_such_week = "There's no such week."

test "a link starts its week, and the twin decides the next day" {
  set_time_limit(2m)
  tab = open_quick_tab(address: "/?week=1742")
  expect headline(tab) == ["Tuesday", "0"] and waiting(tab) == ["24", "20", "26"]
  expect boats_in(tab).size == 7 and stars(tab) == "5 of 5 stars" and not has_dialog(tab)
  serve_coach(tab, ["24", "20", "26"], [11, 3, 7])
  serve_coach(tab, ["32", "14", "24"], [13, 3, 7])
  wait(2s)
  expect headline(tab) == ["Tuesday", "140"]
  tab.click("Twin the 7")
  tab.click("Open on Wednesday")
  expect waiting(tab) == ["26", "16", "16", "30"]
}

test "the least and greatest numbers are weeks, whatever else the address has" {
  (query, parties): (Str, List<Text>) = each(
    ("week=0", ["30", "10", "30"]),
    ("week=999999999", ["30", "20", "18"]),
    ("week=00000000000000000000007", ["18", "36", "18"]),
    ("from=chat&week=7#top", ["18", "36", "18"]),
  )

  tab = open_tab("/?{query}")
  expect waiting(tab) == parties and not tab.is_visible(no_such_week)
}

const not_numbers: List<Text> = [
  "1000000000", "-1", "17.5", "abc", "", "+7", "%2B7", "7%20", "-0", "1e3", "0x7", "1_742",
  "%D9%A7", "%", "18446744073709551623",
]

test "a link to no week says so, once, and the page opens as it does with no link" {
  set_time_limit(2m)
  tab = open_tab("/?week={each(not_numbers)}")
  expect tab.is_visible(no_such_week) and waiting(tab) == ["24", "18", "20"] and not has_dialog(tab)
  tab.reload()
  expect not tab.is_visible(no_such_week)
}

// Week 2096, with 24 = 5 + 19 on the lake.
fn open_begun_week() -> BrowserTab {
  tab = open_quick_tab()
  key_in(tab, 0, 5)
  tab
}

fn is_begun_week(tab: BrowserTab) -> Bool {
  headline(tab) == ["Tuesday", "24", "Week 2096"]
    and stars(tab) == "5 of 5 stars"
    and waiting(tab) == ["18", "20"]
}

test "the week that's under way carries on unasked, after a link to itself or to no week" {
  tab = open_begun_week()
  named = each("2096", "02096", "abc")
  tab.visit("/?week={named}")
  expect is_begun_week(tab) and tab.is_visible("Harbor rules") and tab.count(css("dialog")) == 1
  expect tab.is_visible(no_such_week) == (named == "abc") and tab.address() == "/"
}

test "a link to another week asks first, and the clock waits" {
  set_time_limit(2m)
  tab = open_begun_week()
  kept = tab.stored(:local, "week")
  tab.visit("/?week=7")
  expect tab.is_visible("Abandon this week for week 7?")
  wait(1m)
  if each(false, true) { tab.press("escape") } else { tab.click("Cancel") }
  for _ in 0..2 {
    expect is_begun_week(tab) and patience(tab, 1) == "Gives up in 45 s"
    expect tab.is_visible("Harbor rules") and tab.stored(:local, "week") == kept
    tab.reload()
  }

  tab.visit("/?week=7")
  tab.click("Abandon it")
  for _ in 0..2 {
    expect headline(tab) == ["Tuesday", "0"] and waiting(tab) == ["18", "36", "18"]
    expect not has_dialog(tab) and tab.stored(:local, "week") is none
    tab.reload()
  }
}

test "a question that's left unanswered costs nothing" {
  tab = open_begun_week()
  tab.visit("/?week=7")
  tab.reload()
  for key in ["p", "1", "h"] { tab.press(key) }
  expect tab.is_visible("Abandon this week for week 7?") and tab.count(css("dialog")) == 1
  tab.close()
  expect is_begun_week(open_tab("/"))
}

test "a link asks on a morning, on an evening and in practice, and Cancel leaves each as it was" {
  set_time_limit(2m)
  var kept = if each(false, true) { evening_after([7]) } else { morning_after([7]) }
  if each(false, true) { kept.sail_again(kept.week.day) }
  tab = open_kept(kept)
  before = tab.screen()
  stored = tab.stored(:local, "week")
  tab.visit("/?week=7")
  tab.set_frame_rate(4)
  wait(10s)
  expect tab.count(css("dialog")) == 1 and tab.stored(:local, "week") == stored
  tab.click("Cancel")
  wait(1.5s)
  expect tab.screen() == before
}

test "the rest of a double click on either answer slices nobody" {
  tab = open_kept(morning_after([7]))
  tab.visit("/?week=7")
  (answer, people) = each(("Cancel", 5), ("Abandon it", 7))
  tab.click(answer)
  before = waiting(tab)
  slice(tab, 0, people)
  expect waiting(tab) == before
  wait(1s)
  slice(tab, 0, people)
  expect waiting(tab) == before[1..]
}

test "a reload keeps a linked week before its first slice and after, but not once it's left" {
  set_time_limit(2m)
  tab = open_quick_tab(address: "/?week=1742")
  tab.reload()
  expect waiting(tab) == ["24", "20", "26"]
  if each(false, true) {
    key_in(tab, 0, 11)
    tab.reload()
    expect waiting(tab) == ["20", "26"] and tab.count(css(".confirm")) == 0
  } else {
    tab.press("p")
  }

  tab.click("Start a new week")
  tab.click("Abandon it")
  expect tab.address() == "/" and waiting(tab) != ["24", "20", "26"]
}

test "a practice week that's under way carries on after its own link" {
  var kept = morning_after([7])
  kept.sail_again(:wednesday)
  tab = open_kept(kept)
  tab.visit("/?week=2096")
  expect headline(tab) == ["Wednesday", "132", "Practice"] and not has_dialog(tab)
}
