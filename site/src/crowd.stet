// A party standing in line, which the pointer or the keys can slice.
import ./aiming
import ./cut { Side }
import ./game
import ./harbor { Party, Split }
import ./other_tabs
import ./tourists { Line }
import ./turnover

// A line is squeezed if its pier is too short for this.
const pixels_per_person = 26

// A drag that goes this many pixels past either end of the line is called off.
const overshoot = 24.0

pub view Crowd(party: Party, pier: Int) {
  var pressed_by: Int? = none
  live cut_at: Int? = if aiming.proposal?.pier == pier { aiming.proposal?.cut } else { none }

  fn split_under(event: PointerEvent) -> Split? {
    if not (-overshoot <= event.x <= event.width + overshoot) { return none }
    Split { pier, cut: cut.under_pointer(game.current.harbor, party.size, event.x, event.width) }
  }

  fn follow(event: PointerEvent) {
    if @pressed_by is some(pointer) and pointer != event.id { return }
    if split_under(event) is some(split) { aiming.aim_at(split) } else { aiming.stop_on(pier) }
  }

  fn press(event: PointerEvent) {
    if event.button != 0 or @pressed_by is not none or turnover.is_unseen(pier) { return }
    @pressed_by = event.id

    // A mouse has already aimed, and its click is for the cut and the warning that are showing.
    if event.touch or event.pen or @cut_at is none { follow(event) }
  }

  // This slices where the cut is showing, even if the pointer slipped as it was let go.
  fn release(event: PointerEvent) {
    if @pressed_by != event.id { return }
    @pressed_by = none
    slice()
  }

  // The focus that a closing dialog hands back brings no cut, so a second Enter has none to slice.
  fn take_focus() {
    if not turnover.is_unseen(pier) { aiming.nudge(pier, 0) }
  }

  fn press_key(event: KeyEvent) {
    match event.key {
      "ArrowLeft" => aiming.nudge(pier, -2)
      "ArrowRight" => aiming.nudge(pier, 2)
      "Enter" | " " => if not event.repeat { slice() }
      "Escape" => call_off()
      else => return
    }

    event.prevent_default()
  }

  fn call_off() {
    @pressed_by = none
    aiming.stop_on(pier)
  }

  fn slice() {
    people = @cut_at else return
    if not game.slice(Split { pier, cut: people }) { shake() }
  }

  action shake() {
    skip if running

    await sleep(300ms)
  }

  <div
    class="crowd"
    class.refused={shake.running}
    id="party-{pier}"
    style.max-width="{party.size * pixels_per_person}px"
    tabindex="0"
    role="slider"
    aria-label="Party of {party.size}"
    aria-describedby="tag-{pier}"
    aria-valuemin="0"
    aria-valuemax={party.size}
    aria-valuenow={@cut_at else 0}
    on.focus={take_focus()}
    on.blur={call_off()}
    on.keydown={press_key(event)}
    on.touchstart={other_tabs.hold_back_click(event)}
    on.pointerdown={press(event)}
    on.pointermove={follow(event)}
    on.pointerup={release(event)}
    on.pointercancel={call_off()}
    on.pointerleave={if not event.touch and @pressed_by is none { call_off() }}
  >
    <Line party={party} cut_at={@cut_at}/>
    if @cut_at is some(people) { <Blade party={party} people={people}/> }
  </div>
}

view Blade(party: Party, people: Int) {
  live sides = cut.sides(game.current.harbor, party.size, people)

  <div class="blade" style.left="{F64(people) * 100.0 / F64(party.size)}%">
    <Count side={@sides.0}/>
    <Count side={@sides.1}/>
  </div>
}

view Count(side: Side) {
  <b class="count" class.ready={side.outlook == :ready} class.away={side.outlook is :away(_)}>
    "{side.people}"
  </b>
}

// A party that has just been sliced, on its way to the boats.
pub view Boarding(party: Party, people: Int) {
  <div class="leaving" style.max-width="{party.size * pixels_per_person}px">
    <Line party={party} cut_at={people} is_boarding={true}/>
  </div>
}
