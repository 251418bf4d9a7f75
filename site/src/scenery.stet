// The parts of the lake that never move. Each day of the week has its own light, in style.css.

// This is far wider than a window, and is cropped at the sides so that the horizon stays put.
pub view Shore() {
  <svg
    class="shore"
    viewBox="-1800 0 3600 300"
    preserveAspectRatio="xMidYMid slice"
    aria-hidden="true"
  >
    <defs>
      <linearGradient id="sky" x2="0" y2="1">
        <stop class="high-sky"/>
        <stop class="low-sky" offset="0.8"/>
      </linearGradient>
      <linearGradient id="water" x2="0" y2="1">
        <stop class="far-water"/>
        <stop class="near-water" offset="0.7"/>
      </linearGradient>
    </defs>
    <rect x="-1800" width="3600" height="112" fill="url(#sky)"/>
    <circle class="sun" r="24"/>
    <rect x="-1800" y="110" width="3600" height="190" fill="url(#water)"/>
    for start in [-1800, -600, 600] { <Mountains start={start}/> }
    for i in 0..70 {
      <path
        class="glint"
        d="M {i * 487 % 3600 - 1800} {120 + i * i * 13 % 100} h {14 + i * 7 % 30}"
      />
    }
  </svg>
}

// A stretch of the far shore, 1200 wide, that joins up with itself.
view Mountains(start: Int) {
  <g transform="translate({start} 0)">
    <path class="cloud" d="M 250 26 h 70 m -46 -8 h 26 M 960 20 h 90 m -62 -8 h 34"/>
    <path
      class="peaks"
      d="M 0 110 V 70 L 60 46 L 100 62 L 180 16 L 260 68 L 320 48 L 380 70 L 460 22 L 550 80 L 660 92 L 760 70 L 800 78 L 890 20 L 970 66 L 1040 42 L 1130 82 L 1201 70 V 110 z"
    />
    for (x, y) in [(180, 16), (460, 22), (890, 20)] key x {
      <path
        class="snow"
        d="M {x} {y} l 30 18.5 l -14 -2 l -6 9 l -11 -10 l -11 7 l -4 -7 l -14 2 z"
      />
    }
    <path
      class="hills"
      d="M 0 111 V 92 Q 90 66 200 90 T 400 88 Q 480 70 580 100 Q 690 108 800 96 Q 900 72 1000 90 T 1201 92 V 111 z"
    />
    for i in 0..26 {
      <Pine x={i * i * 53 % 1180 + 10} y={111} height={14 + i % 4 * 3}/>
    }
  </g>
}

view Pine(x: Int, y: Int, height: Int) {
  <path class="pine" d="M {x - height / 3} {y} L {x} {y - height} L {x + height / 3} {y} z"/>
}

pub view Island() {
  <svg class="island" viewBox="-110 -110 220 116" aria-hidden="true">
    <ellipse class="surf" cy="-1" rx="108" ry="7"/>
    <path class="sand" d="M -96 -1 Q 0 -30 96 -1 Q 0 6 -96 -1"/>
    <path class="grass" d="M -78 -7 Q -10 -50 76 -7 Q 0 -2 -78 -7"/>
    <Pine x={-48} y={-12} height={32}/>
    <Pine x={-30} y={-16} height={44}/>
    <Pine x={48} y={-11} height={30}/>
    <path class="tower" d="M -2 -20 l 5 -62 h 14 l 5 62 z"/>
    <path class="paint" d="M -1 -32 l 1 -13 h 20 l 1 13 z M 1 -57 l 1 -13 h 16 l 1 13 z"/>
    <rect class="lamp" x="4" y="-94" width="12" height="11"/>
    <path class="paint" d="M 0 -81 v -3 h 20 v 3 z M 1 -94 l 9 -10 l 9 10 z"/>
  </svg>
}
