// How tests measure what a window shows.
import test_tabs { BoundingBox, BrowserTab, css }

// Two upright, and two on their side.
pub const phones: List<(Int, Int)> = [(320, 680), (360, 680), (667, 375), (800, 380)]

// The words and figures, and the ring that counts down a party's patience.
pub const figures = ".day b, .carried b, .stars, .controls > *, .moored text, .marker > *, .advice, .sign, .tag, .count, .due, .coach b, .toast:last-child, .practice, .hint"

pub fn is_within(box: BoundingBox, width: Int, height: Int) -> Bool {
  box.x >= -0.5
    and box.y >= -0.5
    and box.x + box.width <= F64(width) + 0.5
    and box.y + box.height <= F64(height) + 0.5
}

pub fn check_in_view(tab: BrowserTab, selector: Str, count: Int, width: Int, height: Int) {
  boxes = tab.bounding_boxes(css(selector))
  expect boxes.size == count and boxes.filter(box => not is_within(box, width, height)) == []
}

pub fn overlaps(boxes: [BoundingBox]) -> List<(BoundingBox, BoundingBox)> {
  var found = List<(BoundingBox, BoundingBox)>()
  for i, a in boxes {
    for b in boxes[..i] {
      across = min(a.x + a.width, b.x + b.width) - max(a.x, b.x)
      down = min(a.y + a.height, b.y + b.height) - max(a.y, b.y)
      if across > 0.5 and down > 0.5 { found.push((a, b)) }
    }
  }

  found
}
