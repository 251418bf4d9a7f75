// Tests of a browser's one week, in several tabs.
import json
import test_tabs { BrowserTab, becomes_true, css, open_tab, role, wait }
import ./journal { Journal, Logged }
import ./player {
  abandon_week, has_dialog, headline, is_paused, key_in, lasting_state, lose_first_tuesday, notices,
  open_kept, open_over, open_quick_tab, party, patience, practice_first_tuesday, sail_again,
  serve_coach, slice_somebody, switch, waiting,
}
import ./sample_weeks { evening_after }

with test_tabs

const moved_on = "Play has moved on in another tab or page."

test "two tabs share one week, and each catches up before it slices" {
  first = open_quick_tab()
  first.click("Untimed")
  key_in(first, 0, 5)
  second = open_tab("/")
  second.click("Back to the lake")
  key_in(second, 1, 7)
  wait(3s)
  key_in(first, 2, 3)
  expect waiting(first) == ["20"] and is_paused(first)
  first.click("Back to the lake")
  key_in(first, 2, 3)
  second.reload()
  expect second.texts(css(".carried b")) == ["62"] and is_paused(second)
}

test "a tab that was left running catches up with the week that was chosen in another" {
  first = open_quick_tab()
  key_in(first, 0, 5)
  second = open_over(first, "/?week=1742")
  second.click("Abandon it")
  for pier, people in [11, 3] { key_in(second, pier, people) }
  second.press("p")
  wait(1m)
  switch(second, first)
  wait(2s)
  expect headline(first) == ["Tuesday", "44", "Week 1742"] and waiting(first) == ["26"]
  expect first.is_visible(moved_on)
  first.close()
  second.show()
  second.reload()
  expect headline(second) == ["Tuesday", "44", "Week 1742"] and waiting(second) == ["26"]
}

test "cancelling a link's question gives the week as another tab has left it" {
  first = open_quick_tab()
  key_in(first, 0, 5)
  second = open_over(first, "/?week=7")
  switch(second, first)
  for (pier, people) in [(1, 7), (2, 3)] { key_in(first, pier, people) }
  first.close()
  second.show()
  second.click("Cancel")
  expect headline(second) == ["Tuesday", "62", "Week 2096"] and second.is_visible(moved_on)
  second.click("Back to the lake")
  wait(2s)
  second.reload()
  expect headline(second) == ["Tuesday", "62", "Week 2096"]
}

test "a link in a second tab leaves the first playing, and a yes from before a slice asks again" {
  first = open_quick_tab()
  key_in(first, 0, 5)
  first.click("Untimed")
  second = open_tab("/?week=7")
  key_in(first, 1, 7)
  kept = first.stored(:local, "week")
  wait(3s)
  expect first.stored(:local, "week") == kept
  answer = each("Cancel", "Abandon it")
  second.click(answer)
  expect headline(second)
    == if answer == "Cancel" { ["Tuesday", "42", "Week 2096"] } else { ["Tuesday", "42"] }
  expect second.is_visible("Abandon this week for week 7?") == (answer == "Abandon it")
  key_in(first, 2, 3)
  first.reload()
  expect headline(first) == ["Tuesday", "62", "Week 2096"]
}

test "a first slice in a link's tab asks about the week that another has begun since" {
  first = open_quick_tab(address: "/?week=1742")
  second = open_over(first, "/")
  key_in(second, 0, 5)
  second.press("p")
  kept = second.stored(:local, "week")
  switch(second, first)
  key_in(first, 0, 11)
  expect first.is_visible("Abandon this week for week 1742?") and first.is_visible(moved_on)
  expect first.stored(:local, "week") == kept
  first.click("Cancel")
  expect headline(first) == ["Tuesday", "24", "Week 2096"] and waiting(first) == ["18", "20"]
}

test "the tap that brings a link's question doesn't answer it too" {
  set_time_limit(2m)
  first = open_quick_tab(address: "/?week=7")
  first.resize(360, 740)
  second = open_over(first, "/")
  key_in(second, 0, 5)
  second.press("p")
  kept = second.stored(:local, "week")

  // A third tab shows where the button will be, which is over the first pier.
  third = open_over(second, "/?week=7")
  third.resize(360, 740)
  wait(1s)
  button = third.bounding_box("Abandon it")
  switch(third, first)
  line = first.bounding_box(party(0))
  (x, y) = (button.x + 10.0 - line.x, button.y + button.height / 2.0 - line.y)
  expect 0.0 < x < line.width and 0.0 < y < line.height
  first.finger_down(party(0), x, y)
  first.finger_up()
  wait(1s)
  expect first.is_visible("Abandon this week for week 7?") and first.stored(:local, "week") == kept
}

test "a week that has ended or been abandoned elsewhere doesn't come back, and there's a notice" {
  set_time_limit(2m)
  first = open_quick_tab()
  second = open_tab("/")
  second.set_frame_rate(4)
  first.click("Untimed")
  key_in(second, 0, 11)

  // The first tab either has that week too, or never saw it.
  if each(false, true) {
    first.reload()
    first.click("Back to the lake")
  }

  if each(false, true) {
    abandon_week(second)
  } else {
    first.hide()
    second.click("Untimed")
    wait(2m)
    first.show()
  }

  if not first.is_visible(moved_on) { key_in(first, 2, 3) }
  expect first.is_visible(moved_on) and headline(first) == ["Tuesday", "0"]
  expect first.stored(:local, "week") is none
}

test "abandoning a week in one tab spares a different week that another has kept" {
  first = open_quick_tab()
  second = open_tab("/")
  third = open_tab("/?week=7")
  abandon_week(second)
  wait(1s)
  for people in [3, 5, 7, 11, 13, 17] {
    if second.count(party(0)) == 1 { key_in(second, 0, people) }
  }

  second.press("p")
  expect second.texts(css(".carried b")) != ["0"]
  kept = lasting_state(second)
  other = each(first, third)
  abandon_week(other)
  expect lasting_state(other) == kept
  second.reload()
  expect lasting_state(second) == kept
}

test "abandoning a week in one tab spares the practice that another has made of it" {
  first = open_quick_tab()
  first.click("Untimed")
  key_in(first, 0, 5)
  second = open_tab("/")
  practice_first_tuesday(first)
  abandon_week(second)
  first.reload()
  expect headline(first) == ["Tuesday", "0", "Practice"] and waiting(first) == ["24", "18", "20"]
}

test "a twin that's chosen in an old boatyard opens no day" {
  first = open_kept(evening_after([7]))
  second = open_tab("/")
  for tab in [first, second] { tab.click("Twin the 7") }
  second.click("Open on Wednesday")
  key_in(second, 0, 7)
  first.click("Open on Wednesday")
  expect headline(first) == ["Wednesday", "156", "Week 2096"] and first.is_visible(moved_on)
}

test "a paused page catches up as it's returned to, and its question goes" {
  set_time_limit(2m)
  first = open_quick_tab()
  key_in(first, 0, 11)
  first.press("p")
  question = each("Copy link", "Start a new week", "Sail Tuesday again")
  first.click(question)
  second = open_over(first, "/?week=2096")
  sail_again(second, "Tuesday")
  second.press("h")
  wait(1m)
  switch(second, first)
  expect headline(first) == ["Tuesday", "0", "Practice"] and waiting(first) == ["24", "18", "20"]
  expect notices(first) == [moved_on] and first.count(css("dialog")) == 0
  lose_first_tuesday(first)
  expect first.count(css(".results")) == 1 and first.stored(:local, "best") is none
}

test "a paused page catches up to an evening, and the other to the next morning" {
  set_time_limit(2m)
  first = open_quick_tab()
  key_in(first, 0, 5)
  first.press("p")
  second = open_over(first, "/")
  second.click("Back to the lake")
  for (pier, people) in [(1, 7), (2, 3)] { key_in(second, pier, people) }
  serve_coach(second, ["24", "30", "16"], [7, 11, 3])
  wait(2s)
  switch(second, first)
  expect notices(first) == [moved_on] and not is_paused(first)
  expect first.texts(css(".summary")) == ["6 parties sailed, with 132 people. Nobody gave up."]
  first.click("Twin the 7")
  first.click("Open on Wednesday")
  switch(first, second)
  expect notices(second) == [moved_on] and not has_dialog(second)
  expect waiting(second) == ["24", "24", "20", "14"]
}

test "a link to no week isn't told of again as the page catches up" {
  first = open_quick_tab(address: "/?week=abc")
  expect notices(first) == ["There's no such week."]
    and becomes_true(1m, () => notices(first) == [])
  second = open_over(first, "/")
  key_in(second, 0, 5)
  second.press("p")
  switch(second, first)
  expect headline(first) == ["Tuesday", "24", "Week 2096"] and is_paused(first)
  expect notices(first) == [moved_on]
}

test "tabs share the Untimed switch" {
  first = open_quick_tab()
  second = open_over(first, "/")
  second.click("Untimed")
  switch(second, first)
  expect first.is_checked("Untimed")
  key_in(first, 0, 5)
  wait(1m)
  expect notices(first) == [] and patience(first, 1) == "Gives up in 45 s"
}

test "a question, a review and a choice of twin don't outlast the week that they were for" {
  first = open_kept(evening_after([7]))
  first.click("Twin the 7")
  first.click("Review Tuesday")
  first.click("Sail Tuesday again")
  first.hide()
  first.store(:local, "week", json.encode(evening_after([7, 3]).journal), is_heard: false)
  first.store(:local, "untimed", "false", is_heard: false)
  first.show()
  wait(2s)
  expect first.count(css("dialog")) == 1 and first.is_disabled("Open on Thursday")
  expect notices(first) == [moved_on] and not first.is_checked("Untimed")
}

test "results stay until they're left or a day is sailed again, which brings the other tab's week" {
  set_time_limit(2m)
  first = open_quick_tab()
  lose_first_tuesday(first)

  // This week has the same number and slices as the one that has ended.
  second = open_over(first, "/?week=2096")
  key_in(second, 0, 11)
  second.press("p")
  kept = second.stored(:local, "week")
  switch(second, first)
  wait(2s)
  first.click("Review Tuesday")
  expect first.is_visible("Out of stars on Tuesday") and not first.is_visible(moved_on)
  if each(false, true) {
    sail_again(first, "Tuesday")
  } else {
    first.click("Close")
    first.click("Sail a new week")
  }

  expect headline(first) == ["Tuesday", "24", "Week 2096"] and first.is_visible(moved_on)
  expect first.count(css("dialog")) == 1 and first.stored(:local, "week") == kept
}

test "a yes counts though the week's clock is running in another window" {
  first = open_quick_tab()
  key_in(first, 0, 5)
  second = open_tab("/?week=1742")
  wait(3s)
  second.click("Abandon it")
  expect waiting(second) == ["24", "20", "26"] and second.count(css("dialog")) == 0
  wait(2s)
  expect first.is_visible(moved_on) and first.stored(:local, "week") is none
}

test "a tab carries on if another has only looked, even with full storage" {
  first = open_quick_tab()
  key_in(first, 0, 5)
  first.set_storage_full(each(false, true))
  key_in(first, 1, 7)
  second = open_over(first, each("/", "/?week=7"))
  wait(3s)
  switch(second, first)
  wait(2s)
  key_in(first, 2, 3)
  expect headline(first) == ["Tuesday", "62"] and not first.is_visible(moved_on)
}

type Move =
  | slice
  | short_wait
  | long_wait
  | pause
  | start_new_week
  | sail_again
  | yes
  | no
  | visit(Address)

table Address | path: Str {
  plain       | "/"
  first_week  | "/?week=2096"
  other_week  | "/?week=1742"
}

data Turn { is_in_second: Bool, move: Move }
type Turns = List<Turn> where it.size <= 12

fn has(tab: BrowserTab, selector: Str) -> Bool { tab.count(css(selector)) > 0 }

// Makes the move if the page offers it. A question is left open, for a later move to answer.
fn make(tab: BrowserTab, move: Move) {
  match move {
    :short_wait => wait(1.5s)
    :long_wait => wait(50s)
    :visit(address) => {
      tab.visit(address.path)
      tab.set_frame_rate(4)
    }
    :yes => for label in ["Abandon it", "Sail it again"] {
      if tab.is_visible(role(:button, label)) { tab.click(label) }
    }
    :no => if has(tab, ".confirm") { tab.click("Cancel") }
    _ if has(tab, ".confirm, .review") => {}
    _ if has(tab, ".boatyard") => {
      tab.click("Twin the 7")
      tab.click(css(".boatyard .primary"))
    }
    :slice => {
      if has(tab, ".pause") { tab.click("Back to the lake") }
      before = headline(tab)

      // A party that can sail does, unless the page says why it didn't.
      if not has(tab, "dialog, .results") and slice_somebody(tab) {
        expect headline(tab) != before or tab.is_visible(moved_on)
      }
    }
    :pause => tab.press("p")
    :start_new_week => if has(tab, ".results") and not has(tab, ".pause") {
      tab.click("Sail a new week")
    } else {
      tab.press("p")
      tab.click("Start a new week")
    }
    :sail_again => {
      tab.press("p")
      if tab.is_visible("Sail Tuesday again") { tab.click("Sail Tuesday again") }
    }
  }
}

fn stored_week(tab: BrowserTab) -> Logged? {
  journal.replay(try json.try_decode<Journal>(try tab.stored(:local, "week")))
}

// Whether a tab shows all of this week's slices, so that a yes there is about this week.
fn shows(tab: BrowserTab, kept: Logged) -> Bool {
  tab.texts(css(".day b, .carried b")) == [kept.week.day.title, "{kept.week.carried()}"]
    and has(tab, ".practice") == kept.journal.is_practice
    and not has(tab, ".results")
}

fn carries_on(earlier: Logged, later: Logged) -> Bool {
  (trips, losses) = (earlier.week.trips, earlier.week.losses)
  later.journal.seed == earlier.journal.seed
    and later.journal.is_practice == earlier.journal.is_practice
    and later.week.trips[..min(trips.size, later.week.trips.size)] == trips
    and later.week.losses[..min(losses.size, later.week.losses.size)] == losses
}

// Side by side, a tab is never told that it has been returned to, and both clocks can run at once.
test "whatever two tabs do, the kept week only goes forward, until it ends or there's a yes to it" (
  turns: Turns,
  is_side_by_side: Bool,
) {
  set_time_limit(5m)
  tabs = [open_quick_tab(), open_tab("/")]
  tabs[1].set_frame_rate(4)
  for turn in [Turn { is_in_second: false, move: :slice }] + turns + turns {
    (tab, other) = if turn.is_in_second { (tabs[1], tabs[0]) } else { (tabs[0], tabs[1]) }
    if not is_side_by_side { switch(other, tab) }
    before = stored_week(tab)
    is_agreed =
      turn.move == :yes and has(tab, ".confirm") and before is some(kept) and shows(tab, kept)
    were_over = tabs.count(it => has(it, ".results"))
    make(tab, turn.move)
    if before is some(earlier) and not is_agreed {
      match stored_week(tab) {
        some(later) => expect carries_on(earlier, later)
        none => expect tabs.count(it => has(it, ".results")) > were_over
      }
    }
  }
}
