// A party standing in line, which the pointer or the keys can slice.
import ./cut { Side }
import ./game
import ./harbor { Party, Split }

// A drag that goes this many pixels past either end of the line is called off.
const overshoot = 24.0

pub view Crowd(party: Party, pier: Int) {
  var pressed_by: Int? = none
  live cut_at: Int? = if game.proposal?.pier == pier { game.proposal?.cut } else { none }

  fn split_under(event: PointerEvent) -> Split? {
    if not (-overshoot <= event.x <= event.width + overshoot) { return none }
    Split { pier, cut: cut.under_pointer(game.current.harbor, party.size, event.x, event.width) }
  }

  fn follow(event: PointerEvent) {
    if @pressed_by is some(pointer) and pointer != event.id { return }
    if split_under(event) is some(split) { game.aim_at(split) } else { game.stop_aiming(pier) }
  }

  fn press(event: PointerEvent) {
    if event.button != 0 or @pressed_by is not none or game.is_settling(pier) { return }
    @pressed_by = event.id
    follow(event)
  }

  // This slices where the cut is showing, even if the pointer slipped as it was let go.
  fn release(event: PointerEvent) {
    if @pressed_by != event.id { return }
    @pressed_by = none
    slice()
  }

  // The keys begin at the middle, and then step between the odd cuts.
  fn nudge(step: Int) {
    people = if @cut_at is some(now_at) { now_at + step } else { cut.nearest(party.size, 0.5) }
    game.aim_at(Split { pier, cut: people.clamp(1, party.size - 1) })
  }

  fn press_key(event: KeyEvent) {
    match event.key {
      "ArrowLeft" => nudge(-2)
      "ArrowRight" => nudge(2)
      "Enter" | " " => if not event.repeat { slice() }
      "Escape" => call_off()
      else => return
    }

    event.prevent_default()
  }

  fn call_off() {
    @pressed_by = none
    game.stop_aiming(pier)
  }

  fn slice() {
    people = @cut_at else return
    if not game.slice(Split { pier, cut: people }) { shake() }
  }

  action shake() {
    skip if running

    await sleep(300ms)
  }

  <div
    class="crowd"
    class.refused={shake.running}
    id="party-{pier}"
    style.max-width="{party.size * 26}px"
    tabindex="0"
    role="slider"
    aria-label="Party of {party.size}"
    aria-describedby="tag-{pier}"
    aria-valuemin="0"
    aria-valuemax={party.size}
    aria-valuenow={@cut_at else 0}
    on.focus={nudge(0)}
    on.blur={call_off()}
    on.keydown={press_key(event)}
    on.pointerdown={press(event)}
    on.pointermove={follow(event)}
    on.pointerup={release(event)}
    on.pointercancel={call_off()}
    on.pointerleave={if not event.touch and @pressed_by is none { call_off() }}
  >
    <svg aria-hidden="true">
      for place in 0..party.size {
        <Tourist party={party} place={place} cut_at={@cut_at}/>
      }
    </svg>
    if @cut_at is some(people) { <Blade party={party} people={people}/> }
  </div>
}

view Tourist(party: Party, place: Int, cut_at: Int?) {
  // This scatters the clothes and faces, in a way that stays put for each party.
  live variety = (place * place * 7 + place * 3 + party.id * 11) % 31

  <svg x="{(F64(place) + 0.5) * 100.0 / F64(party.size)}%" y="100%">
    <g
      class="tourist coat-{@variety % 5} skin-{@variety % 3}"
      class.behind={place % 2 == 0}
      class.left={cut_at is some(people) and place < people}
      class.right={cut_at is some(people) and place >= people}
    >
      <path class="legs" d="M -3 -1 v -9 M 3 -1 v -9"/>
      <path class="coat" d="M -8 -8 v -9 a 8 8 0 0 1 16 0 v 9 z"/>
      <circle class="face" cy="-30" r="6"/>
      if @variety % 4 == 0 {
        <path class="hat" d="M -10 -32 l 4 -2 q 6 -10 12 0 l 4 2 z"/>
      } else {
        <path class="hair" d="M -6.4 -30 a 6.4 6.6 0 0 1 12.8 0 q -5 -5 -12.8 0"/>
      }
    </g>
  </svg>
}

view Blade(party: Party, people: Int) {
  live sides = cut.sides(game.current.harbor, party.size, people)

  <div class="blade" style.left="{F64(people) * 100.0 / F64(party.size)}%">
    <Count side={@sides.0}/>
    <Count side={@sides.1}/>
  </div>
}

view Count(side: Side) {
  <b class="count" class.ready={side.outlook == :ready} class.away={side.outlook is :away(_)}>
    "{side.people}"
  </b>
}
