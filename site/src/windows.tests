// Tests of what shows without scrolling in windows of all shapes.
import test_tabs { BrowserTab, css, open_tab, wait }
import ./harbor { Harbor }
import ./measures { check_in_view, figures, overlaps }
import ./player { force_catch_up, key_to, open_kept }
import ./sample_weeks { careless_sunday, morning_after, splits, sunday_twins, wait_until }

with test_tabs

fn check_fit(tab: BrowserTab, today: Harbor, width: Int, height: Int) {
  tab.resize(width, height)
  wait(750ms)
  check_in_view(tab, "main, .advice, .pier", 6, width, height)
  check_in_view(tab, ".moored .sailboat, .marker", today.boats.size, width, height)
  coaches = min(2, Set.of(today.road.map(party => party.due_at)).size)
  check_in_view(tab, ".coach:nth-of-type(-n + 2)", coaches, width, height)
  if tab.is_visible("Practice") { check_in_view(tab, ".hint", 1, width, height) }
  expect overlaps(tab.bounding_boxes(css(figures))) == []
  expect tab.bounding_box(css(".score")).height < 30.0
}

test "a small laptop shows the boats, the advice, four piers and the coaches" {
  set_time_limit(2m)
  is_sunday = each(false, true)
  var kept = morning_after(sunday_twins[..if is_sunday { 5 } else { 0 }])
  if is_sunday { kept.sail_again(:sunday) }
  tab = open_kept(kept)
  for (width, height) in [(1280, 590), (1366, 625), (960, 540), (667, 500)] {
    check_fit(tab, kept.week.harbor, width, height)
    expect tab.is_visible("Hint") == is_sunday
    if not is_sunday { expect tab.texts(css(".coach b")) == ["24", "30", "16"] }
  }
}

test "in a short window, the marks, a long line of advice and a notice all show, and cover nothing" {
  set_time_limit(2m)
  (kept, split) = careless_sunday()
  (width, height) = each((1280, 590), (1000, 500), (700, 500), (667, 500))
  tab = open_kept(kept)

  // This is for its notice.
  force_catch_up(tab, 1)
  tab.click("Back to the lake")
  tab.resize(width, height)
  wait(1s)
  key_to(tab, split.pier, split.cut)
  check_fit(tab, kept.week.harbor, width, height)
  check_in_view(tab, ".toast, .coach .mark", 3, width, height)
}

// Wednesday has the longest name, and a full coach. Here the score's small print counts too.
test "in windows from a narrow phone's up, what a player reads is whole and uncovered" {
  set_time_limit(2m)
  kept = morning_after([7])
  tab = open_kept(kept)

  // A party that a resize moves from under the pointer loses its cut, so the pointer rests aside.
  tab.hover(css("h1"))
  tab.press("1")
  for (width, height) in [(320, 680), (360, 680), (390, 750), (768, 1024), (1280, 680)] {
    check_fit(tab, kept.week.harbor, width, height)
    coach = tab.bounding_boxes(css(".coach b"))
    rest = tab.bounding_boxes(css(".day, .carried, .stars, .advice, .count, .size, .tag, .due"))
    expect coach.size == 4 and rest.size == 15 and overlaps(coach + rest) == []
    for box in coach + rest {
      expect box.x >= 0.0 and box.x + box.width <= F64(width) and box.y + box.height <= F64(height)
    }
  }
}

// The least window, both sides of each step in the style sheets, and a large one.
const widths: List<Int> = [667, 699, 700, 859, 860, 999, 1000, 1920]
const heights: List<Int> = [375, 499, 500, 649, 650, 679, 680, 1080]

test "every window from 667 × 375 up shows all that a player needs, on every day" {
  set_time_limit(5m)
  var kept = morning_after(sunday_twins[..each(0..6)])
  kept.sail_again(kept.week.day)
  _ = kept.launch(splits(kept.week)[0])
  wait_until(edit kept, 16_000)
  tab = open_kept(kept)
  tab.hover(css(".day"))
  tab.press("2")
  for width in widths {
    for height in heights {
      check_fit(tab, kept.week.harbor, width, height)
      expect tab.count(css(".count")) == 2
    }
  }
}

test "the piers are two to a row under 650 pixels of height, or 680 in a window under 1000 wide" {
  (width, height, rows) =
    each((700, 679, 2), (999, 679, 2), (1000, 649, 2), (700, 680, 4), (1000, 650, 4))
  tab = open_tab("/")
  tab.resize(width, height)
  tops = tab.bounding_boxes(css(".pier")).map(box => box.y)
  expect tops.size == 4 and tops.all(top => tops.count(other => other == top) == 4 / rows)
}
