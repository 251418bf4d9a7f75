// Tests of what a phone shows, upright and on its side.
import test_tabs { BoundingBox, BrowserTab, css, wait }
import ./journal { morning_after }
import ./player { key_in, key_to, open_kept }

with test_tabs

const phones: List<(Int, Int)> = [(320, 680), (360, 680), (667, 375), (800, 380)]

fn is_within(box: BoundingBox, width: Int, height: Int) -> Bool {
  box.x >= -0.5
    and box.y >= -0.5
    and box.x + box.width <= F64(width) + 0.5
    and box.y + box.height <= F64(height) + 0.5
}

test "on a Sunday, a phone shows the whole fleet, all four piers and two coaches" {
  set_time_limit(2m)
  tab = open_kept(morning_after([5, 13, 19, 29, 37]))
  key_in(tab, 0, 11)
  key_to(tab, 1, 5)
  (width, height) = each(phones)
  tab.resize(width, height)
  wait(2s)
  coaches = tab.bounding_boxes(css(".coach"))[..2]
  boxes = coaches + tab.bounding_boxes(css(".moored .sailboat, .marker, .pier"))
  expect boxes.filter(box => not is_within(box, width, height)) == []
}

test "on a narrow phone, the logbook shows every column without a sideways scroll" {
  set_time_limit(2m)
  tab = open_kept(morning_after([5, 13, 19, 29, 37]))
  tab.click("Untimed")
  key_in(tab, 0, 11)
  wait(1m)
  tab.resize(320, 680)
  tab.click("Logbook")
  expect tab.bounding_boxes(css("th")).all(box => box.x + box.width <= 320.0)
}
