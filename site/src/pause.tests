import test_tabs { BrowserTab, css, open_tab, role, wait }
import ./harbor { Split }
import ./measures { check_in_view, overlaps, phones }
import ./player {
  force_catch_up, gap_after, headline, is_paused, key_in, open_kept, open_quick_tab, party, waiting,
}
import ./sample_weeks { morning_after }

with test_tabs

test "no time passes while the game is paused" {
  tab = open_tab("/")
  key_in(tab, 0, 5)
  wait(2.5s)
  tab.press("p")
  wait(5m)
  tab.click("Back to the lake")
  wait(1s)
  expect tab.texts(css(".due")) == ["in 45 s"]
}

test "a finger that's held on a cut through pressing P still slices as it lifts" {
  tab = open_quick_tab()
  tab.finger_down(party(0), gap_after(5), 30.0)
  tab.press("p")
  tab.finger_up()
  expect headline(tab) == ["Tuesday", "24", "Week 2096"] and is_paused(tab)
}

test "a week is only abandoned after asking" {
  tab = open_tab("/")
  key_in(tab, 0, 5)
  tab.click("Pause and rules")
  tab.click("Start a new week")
  tab.click("Cancel")
  expect tab.is_visible("Harbor rules") and tab.texts(css(".carried b")) == ["24"]
  tab.click("Start a new week")
  tab.click("Abandon it")
  expect not tab.is_visible("Harbor rules")
  expect tab.texts(css(".carried b")) == ["0"] and waiting(tab).size == 3
}

test "the rules explain reviews, practice and the key for a hint" {
  tab = open_tab("/")
  tab.press("p")
  expect tab.texts(css(".pause li b"))[3..] == ["Review a day.", "Sail it again."]
  expect tab.has_text(css(".key-list"), "Practice hint")
}

// These show whole, inside the pause screen, and its number, its buttons and a notice don't cover
// them.
fn check_rules(tab: BrowserTab, rules: Str, count: Int, width: Int, height: Int) {
  wait(500ms)
  parts = "{rules}, .week-number, .pause :is(.share, footer) button"
  check_in_view(tab, parts, count, width, height)
  screen = tab.bounding_box(css(".pause"))
  boxes = tab.bounding_boxes(css(parts))
  expect boxes.all(box => box.y >= screen.y and box.y + box.height <= screen.y + screen.height)
  number = tab.bounding_box(css(".share"))
  expect tab.bounding_boxes(css(rules)).all(box => box.y + box.height <= number.y)
  expect overlaps(tab.bounding_boxes(css("{parts}, .toast:last-child"))) == []
}

const first_rule = ".pause h2, .pause li:first-child"

test "the rules open at their start, above the number and the buttons, and scroll to their end" {
  set_time_limit(2m)
  (width, height) = each((320, 680), (360, 740), (667, 375), (1280, 590))
  tab = open_quick_tab()
  tab.resize(width, height)
  key_in(tab, 0, 5)
  tab.press("p")
  check_rules(tab, first_rule, 7, width, height)
  expect tab.texts(css(".pause h2, .pause li:first-child b, .week-number"))
    == ["Harbor rules", "Every boat is prime, and every party is even.", "Week 2096"]
  if each(false, true) { tab.press("end") } else { tab.scroll_by(css(".pause"), 0.0, 5000.0) }
  check_rules(tab, ".key-list", 6, width, height)
  tab.press("enter")
  expect not tab.is_visible("Harbor rules")
}

type Cause = button | second_pause | reload | cancelled_link | catching_up

test "however the pause screen opens, in any window, its first rule and its buttons are in view" {
  set_time_limit(5m)
  cause = each(Cause.all)

  // Wednesday makes the longest button.
  var kept = morning_after([7])
  _ = kept.launch(Split { pier: 0, cut: 7 })
  tab = open_kept(kept)
  for (width, height) in phones + [(559, 680), (667, 500), (700, 500), (1280, 375), (1920, 1080)] {
    tab.resize(width, height)
    match cause {
      :button => tab.click(role(:button, "Pause and rules"))
      :second_pause => {
        for key in ["p", "end"] { tab.press(key) }
        wait(500ms)
        for key in ["escape", "p"] { tab.press(key) }
      }
      :reload => tab.reload()
      :cancelled_link => {
        tab.visit("/?week=7")
        tab.click("Cancel")
      }
      :catching_up => force_catch_up(tab, width + height)
    }

    check_rules(tab, first_rule, 7, width, height)
    tab.press("enter")
    wait(1s)
    expect not tab.is_visible("Harbor rules")
  }
}
