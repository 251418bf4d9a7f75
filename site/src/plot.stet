// The plot of the week's splits. A party's size runs across, and the gap between its two boats runs
// up, so each boat traces a V, and a split is where two of them cross.
import ./primes { Seats }
import ./tally { Tally }
import ./week { Week }

const left = 70.0
const right = 870.0
const top = 22.0
const bottom = 340.0

// The fleet's smallest and largest boats set the scale.
data Scale { least: Int, most: Int }

fn Scale.x(self, size: Int) -> F64 {
  left + (right - left) * F64(size - 2 * @least) / F64(2 * (@most - @least))
}

fn Scale.y(self, gap: Int) -> F64 { bottom - (bottom - top) * F64(gap) / F64(@most - @least) }
fn Scale.crossing(self, a: Int, b: Int) -> Text { "{@x(a + b)},{@y((a - b).abs())}" }

pub view Plot(played: Week) {
  var picked: Tally? = none
  live boats = Set.of(played.fleet_seats()).keys()
  live scale = Scale { least: @boats[0], most: @boats[@boats.size - 1] }
  live splits = tally.all_splits(played.fleet_seats(), played.trips)

  <figure>
    <svg viewBox="0 0 900 440" role="group" aria-label="Plot of splits">
      <Axes scale={@scale}/>
      for seats in @boats {
        <Wake
          scale={@scale}
          seats={seats}
          is_lit={@picked?.small == seats or @picked?.large == seats}
        />
      }
      for i, split in @splits key i {
        <Dot
          id="split-{i}"
          scale={@scale}
          split={split}
          on.pick={@picked = split}
          on.keydown.left.prevent={Window.focus("split-{max(i - 1, 0)}")}
          on.keydown.right.prevent={Window.focus("split-{min(i + 1, @splits.size - 1)}")}
        />
      }
    </svg>
    <figcaption>
      <p class="reading">
        match @picked {
          some(split) => "{split.description()}."
          none => "You used {@splits.count(split => split.uses > 0)} of your fleet's {@splits.size} splits. Point at one to trace its boats."
        }
      </p>
      <ul class="legend">
        <li class="used">"used, and larger if more often"</li>
        <li class="used costly">"stranded somebody"</li>
        <li>"never used"</li>
      </ul>
    </figcaption>
  </figure>
}

view Axes(scale: Scale) {
  <g class="axes" aria-hidden="true">
    for size in 10..=2 * scale.most by 10 {
      <path d="M {scale.x(size)} {top} V {bottom + 52.0}"/>
      <text class="across" x={scale.x(size)} y={bottom + 72.0}>"{size}"</text>
    }
    for gap in 0..=scale.most - scale.least by 10 {
      <path d="M {left - 12.0} {scale.y(gap)} H {right}"/>
      <text class="up" x={left - 26.0} y={scale.y(gap)}>"{gap}"</text>
    }
    <text x={(left + right) / 2.0} y={bottom + 92.0}>"People in the party"</text>
    <text transform="translate(10 {(top + bottom) / 2.0}) rotate(-90)">
      "Gap between its boats"
    </text>
  </g>
}

// The line through all of one boat's splits, with the boat at its point.
view Wake(scale: Scale, seats: Seats, is_lit: Bool) {
  live corners = [scale.least, seats, scale.most].map(other => scale.crossing(seats, other))

  <g class="wake" class.lit={is_lit} aria-hidden="true">
    <polyline points={@corners.join(" ")}/>
    <g transform="translate({scale.x(2 * seats)} {bottom + 30.0})">
      <path d="M -20 -12 h 40 q -2 18 -10 23 h -20 q -8 -5 -10 -23"/>
      <text>"{seats}"</text>
    </g>
  </g>
}

// Tab stops at the splits that were used, and the arrows go on to the others.
view Dot(scale: Scale, split: Tally, on.pick, ...circle) {
  <circle
    ...
    class="dot"
    class.used={split.uses > 0}
    class.costly={split.stranded > 0}
    cx={scale.x(split.size())}
    cy={scale.y(split.large - split.small)}
    r={4.0 + 3.5 * F64(split.uses).sqrt()}
    role="img"
    aria-label={split.description()}
    tabindex={if split.uses > 0 { 0 } else { -1 }}
    on.pointerenter={on.pick()}
    on.focus={on.pick()}
  />
}
