// What page tests do with the game, and what they read from it.
import json
import test_tabs { BrowserTab, becomes_true, css, open_blank_tab, open_tab, wait }
import ./journal { Logged }
import ./primes { Seats }
import ./week { Move, Week, known_seed, play_day_on_time }

pub fn open_quick_tab(address: Str = "/") -> BrowserTab {
  tab = open_tab(address)
  tab.set_frame_rate(4)

  // Sound would move the test to Chromium, which is five times slower.
  tab.click("Mute")
  tab
}

// Opens a week where it was left, which is quicker than playing up to there. The game is untimed,
// so it stays as it is for as long as somebody can sail.
pub fn open_kept(kept: Logged) -> BrowserTab {
  tab = open_blank_tab()
  tab.store(:local, "week", json.encode(kept.journal))
  tab.store(:local, "muted", "true")
  tab.store(:local, "untimed", "true")
  tab.visit("/")
  tab.set_frame_rate(4)
  if tab.count(css(".pause")) == 1 { tab.click("Back to the lake") }
  wait(1.5s)
  tab
}

// Opens a tab in front of this one.
pub fn open_over(tab: BrowserTab, address: Str) -> BrowserTab {
  tab.hide()
  opened = open_tab(address)
  opened.set_frame_rate(4)
  opened
}

pub fn switch(from: BrowserTab, to: BrowserTab) {
  from.hide()
  to.show()
}

// A page catches up as it's returned to, if the stamp has changed. So this brings the notice and
// the pause screen, with the same week and no second tab. The stamp has to be a new one.
pub fn force_catch_up(tab: BrowserTab, stamp: Int) {
  tab.hide()
  tab.store(:local, "week-stamp", "{stamp}")
  tab.show()
}

// The day, the people carried and whether it's practice, and then the week's number if it shows.
pub fn headline(tab: BrowserTab) -> List<Text> {
  tab.texts(css(".day b, .carried b, .practice, .week-number"))
}

// What a reload has to leave just as it is.
pub fn lasting_state(tab: BrowserTab) -> (List<Text>, Text, List<Int>) {
  (tab.texts(css(".day b, .carried b, .boat text, .coach b")), stars(tab), pier_sizes(tab))
}

pub fn notices(tab: BrowserTab) -> List<Text> {
  tab.texts(css(".toast")).map(text => text.replace(" ×", ""))
}

pub fn is_paused(tab: BrowserTab) -> Bool { tab.count(css(".pause")) == 1 }
pub fn has_dialog(tab: BrowserTab) -> Bool { tab.count(css("dialog")) > 0 }
pub fn party(pier: Int) -> Text { css("#party-{pier}") }
pub fn waiting(tab: BrowserTab) -> List<Text> { tab.texts(css(".queue .size")) }
pub fn advice_line(tab: BrowserTab) -> Text { tab.texts(css(".advice")).join("") }

// In a wide window, each person takes up 26 pixels of a pier.
pub fn gap_after(people: Int) -> F64 { F64(people) * 26.0 }

pub fn point(tab: BrowserTab, pier: Int, people: Int) {
  tab.point_at(party(pier), gap_after(people), 30.0)
}

pub fn slice(tab: BrowserTab, pier: Int, people: Int) {
  point(tab, pier, people)
  tab.pointer_down()
  tab.pointer_up()
}

// Aims with the keys, which needs no layout and so is quicker.
pub fn key_to(tab: BrowserTab, pier: Int, people: Int) {
  tab.press("{pier + 1}")
  start = number(tab.attribute(party(pier), "aria-valuenow") else "")
  for _ in 0..(people - start).abs() / 2 {
    tab.press(if people < start { "left" } else { "right" })
  }
}

pub fn key_in(tab: BrowserTab, pier: Int, people: Int) {
  key_to(tab, pier, people)
  tab.press("enter")
}

pub fn number(text: Str) -> Int { text.to_int() else panic("that isn't a number") }
pub fn stars(tab: BrowserTab) -> Text { tab.name_of(css(".score .stars")) }
pub fn boats_in(tab: BrowserTab) -> List<Text> { tab.texts(css(".boat.moored text")) }

pub fn patience(tab: BrowserTab, pier: Int) -> Text {
  tab.attribute(css(".queue:has(#party-{pier}) .sign svg"), "aria-label") else ""
}

// The sizes on the piers, where 0 stands for an empty one.
pub fn pier_sizes(tab: BrowserTab) -> List<Int> {
  List.filled_by(4, pier => {
    if tab.count(party(pier)) == 0 { return 0 }
    number(tab.attribute(party(pier), "aria-valuemax") else "")
  })
}

// Slices the first party that two sizes of boat in harbor would fit, if there is one.
pub fn slice_somebody(tab: BrowserTab) -> Bool {
  boats = boats_in(tab).map(text => number(text))
  for pier, size in pier_sizes(tab) {
    small = boats.first_where(seats => 2 * seats < size and boats.has(size - seats)) else continue
    key_in(tab, pier, small)
    return true
  }

  false
}

// Sends out 5 + 19, 7 + 11 and 3 + 17, and then 5 + 19, 13 + 17 and, once they're back, 5 + 11.
pub fn play_first_tuesday(tab: BrowserTab) {
  tab.set_frame_rate(4)
  for pier, people in [5, 7, 3] { key_in(tab, pier, people) }
  wait(11s)
  for pier, people in [19, 13] { key_in(tab, pier, people) }
  wait(8s)
  key_in(tab, 2, 5)
  wait(2s)
}

// Sends out only 24 = 11 + 13, which strands the 18, and lets the other five parties give up.
pub fn lose_first_tuesday(tab: BrowserTab) {
  tab.set_frame_rate(4)
  key_in(tab, 0, 11)
  wait(2m)
}

pub fn wait_for_party(tab: BrowserTab, move: Move) {
  expect becomes_true(1m, () => tab.count(party(move.split.pier)) == 1)
  expect tab.name_of(party(move.split.pier)) == "Party of {move.size}"
}

// Makes each move as soon as its party shows, and then sees the day's last boats off.
pub fn play_moves(tab: BrowserTab, moves: [Move]) {
  for move in moves {
    wait_for_party(tab, move)
    key_in(tab, move.split.pier, move.split.cut)
    expect tab.count(party(move.split.pier)) == 0
  }

  wait(2s)
}

// Plays a day of the first week for each twin, keeping nobody waiting. It returns the moves that
// would do the same for the day that has then opened.
pub fn play_days_on_time(tab: BrowserTab, twins: [Seats]) -> List<Move> {
  var rehearsal = Week(known_seed)
  for twin in twins {
    play_moves(tab, play_day_on_time(edit rehearsal))
    rehearsal.open_next_day(twin)
    tab.click("Twin the {twin}")
    tab.click(css(".boatyard .primary"))
  }

  play_day_on_time(edit rehearsal)
}

// Slices the parties on the piers in turn, once these are the ones who are waiting.
pub fn serve_coach(tab: BrowserTab, sizes: List<Text>, cuts: [Int]) {
  expect becomes_true(2m, () => waiting(tab) == sizes)
  for pier, people in cuts { key_in(tab, pier, people) }
}

// Plays the first Tuesday by its one way through.
pub fn play_sound_tuesday(tab: BrowserTab) {
  serve_coach(tab, ["24", "18", "20"], [5, 7, 3])
  serve_coach(tab, ["24", "30", "16"], [7, 11, 3])
  wait(2s)
}

// The same, but the 20 is left to give up.
pub fn play_tuesday_but_one(tab: BrowserTab) {
  serve_coach(tab, ["24", "18", "20"], [5, 7])
  serve_coach(tab, ["24", "30", "16"], [7, 11, 3])
  wait(2s)
}

// An untimed week up to Wednesday evening, on which 24 = 7 + 17 loses the 20 and the 14.
pub fn play_careless_wednesday(tab: BrowserTab) {
  tab.click("Untimed")
  play_sound_tuesday(tab)
  tab.click("Twin the 7")
  tab.click("Open on Wednesday")
  serve_coach(tab, ["24", "24", "20", "14"], [11, 7])
  serve_coach(tab, ["18", "20", "42", "18"], [5, 3, 19, 7])
  wait(2s)
}

pub fn review_column(tab: BrowserTab, column: Int) -> List<Text> {
  tab.texts(css(".review td:nth-child({column})"))
}

// From a review or the pause screen.
pub fn sail_again(tab: BrowserTab, day: Str) {
  tab.click("Sail {day} again")
  tab.click("Sail it again")
}

pub fn practice_first_tuesday(tab: BrowserTab) {
  tab.press("p")
  sail_again(tab, "Tuesday")
}

pub fn abandon_week(tab: BrowserTab) {
  if not is_paused(tab) { tab.press("p") }
  tab.click("Start a new week")
  tab.click("Abandon it")
}
