// Tests of the warning's colors, as they're read from a screenshot. They need `--scripts`.
import test_tabs { BoundingBox, BrowserTab, css, wait }
import ./player { key_to, open_kept, open_quick_tab }
import ./sample_weeks { careless_sunday }

data Area { left: Int, top: Int, right: Int, bottom: Int }
data Color { r: Int, g: Int, b: Int }

port Pixels {
  // The color that most of each area has.
  commonest(screenshot: Str, areas: [Area]) -> List<Color>
}

with test_tabs, Pixels = process("../../test/drivers/pixels.mjs")

type Hue = red | lilac | white | other

fn Color.hue(self) -> Hue {
  if @r > 180 and max(@g, @b) < 80 { return :red }
  if min(@r, min(@g, @b)) > 245 { return :white }
  if @g > 160 and @r > @g and 20 < @b - @g < 70 { :lilac } else { :other }
}

fn colors(tab: BrowserTab, screenshot: Str, boxes: [BoundingBox]) -> List<Color> {
  tab.screenshot(screenshot)
  Pixels.commonest(screenshot, boxes.map(box => Area {
    left: pixel(box.x),
    top: pixel(box.y),
    right: pixel(box.x + box.width),
    bottom: pixel(box.y + box.height),
  }))
}

fn pixel(position: F64) -> Int {
  position.round().to_int() else panic("a position is a number")
}

fn hues(tab: BrowserTab, screenshot: Str, boxes: [BoundingBox]) -> List<Hue> {
  colors(tab, screenshot, boxes).map(color => color.hue())
}

// A few pixels, this far across a box and half way down it.
fn spot(box: BoundingBox, across: F64) -> BoundingBox {
  BoundingBox {
    x: box.x + box.width * across - 1.0,
    y: box.y + box.height / 2.0,
    width: 2.0,
    height: 2.0,
  }
}

test "the party that a cut would strand is red on the screen, and the others aren't" {
  set_time_limit(2m)
  tab = open_quick_tab()
  key_to(tab, 0, 11)
  wait(1s)
  expect tab.texts(css(".size")) == ["24", "18", "20"]
  signs = tab.bounding_boxes(css(".sign"))
  expect hues(tab, "tuesday-signs", signs) == [:other, :red, :other]
  expect hues(tab, "tuesday-tags", tab.bounding_boxes(css(".tag"))) == [:other, :red, :other]

  // Its ring of patience stands out from the red, and its whole pier glows.
  expect hues(tab, "tuesday-rings", signs.map(sign => spot(sign, 0.07))) == [:other, :white, :other]
  water =
    colors(tab, "tuesday-piers", tab.bounding_boxes(css(".pier")).map(pier => spot(pier, 0.95)))
  expect water[1].r > water[0].r + 30 and water[1].r > water[2].r + 30
}

test "both kinds of mark have their colors on the screen, on piers and coaches, in any window" {
  set_time_limit(2m)
  (kept, split) = careless_sunday()
  tab = open_kept(kept)
  for (width, height) in [(1280, 800), (320, 680), (667, 375)] {
    tab.resize(width, height)
    wait(1s)
    key_to(tab, split.pier, split.cut)
    wait(1s)
    on_piers: List<Hue> = [:lilac, :other, :red, :lilac]
    on_coach: List<Hue> = [:red, :lilac]
    on_next_coach = List.filled(4, Hue.other)
    boxes = [".sign", ".tag", ".coach:nth-of-type(-n + 2) b", ".coach .mark:has(svg)"].flat_map(
      part => tab.bounding_boxes(css(part))
    )
    expect hues(tab, "sunday-{width}", boxes)
      == on_piers + on_piers + on_coach + on_next_coach + on_coach
    expect tab.bounding_boxes(css(".coach .mark svg")).count(icon => icon.width >= 12.0) == 2

    // The third pier glows red, and the fourth doesn't.
    piers = tab.bounding_boxes(css(".pier"))
    water = colors(tab, "sunday-piers-{width}", piers.map(pier => spot(pier, 0.99)))
    expect water[3].b > water[2].b + 15
  }
}
