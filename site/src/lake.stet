// The fleet, at its berths and out on the water.
import ./aiming
import ./clock
import ./fleet { Boat, Pair }
import ./game
import ./pace { casting_off }
import ./route
import ./scenery { Island, Shore }

pub view Lake() {
  live chosen: Pair? = if aiming.proposal is some(split) {
    game.current.harbor.boats_for(split)
  } else {
    none
  }

  <section class="lake" aria-label="Fleet">
    <Shore/>
    <div class="waters" class.crowded={game.current.harbor.boats.size > 7}>
      <Island/>
      for berth, boat in game.current.harbor.boats key berth {
        <Berth
          berth={berth}
          boat={boat}
          is_left={@chosen?.left == berth}
          is_right={@chosen?.right == berth}
        />
      }
    </div>
  </section>
}

// A boat, and while it's away, the marker that counts down to its return.
view Berth(berth: Int, boat: Boat, is_left: Bool, is_right: Bool) {
  var since_launch = 0
  live today = game.current.harbor
  live is_in = boat.is_in(@today.now)
  live seconds = @today.seconds_until(boat.back_at)
  live home = route.mooring(berth, @today.boats.size)
  live spot = route.whereabouts(@today, berth, @since_launch)

  task cast_off {
    restart on @is_in

    @since_launch = 0
    if @is_in { return }
    start = await clock.next_frame()
    while @since_launch < casting_off { @since_launch = await clock.next_frame() - start }
  }

  if not @is_in {
    <div
      class="marker"
      class.back-row={berth % 2 == 1}
      aria-hidden="true"
      style.left="{@home.x}%"
      style.top="{@home.y}%"
    >
      <b>"{boat.seats}"</b>
      <small>"{@seconds} s"</small>
    </div>
  }
  <div
    class="boat"
    class.moored={@is_in}
    class.back-row={@is_in and berth % 2 == 1}
    class.left={is_left}
    class.right={is_right}
    role="img"
    aria-label={
      if @is_in {
        "{boat.seats} seats, in harbor"
      } else {
        "{boat.seats} seats, back in {@seconds} s"
      }
    }
    style.left="{@spot.x}%"
    style.top="{@spot.y}%"
    style.scale="{@spot.scale()}"
    style.z-index="{@spot.y.to_int_clamped(0, 100) - berth % 2}"
  >
    <Sailboat seats={boat.seats}/>
  </div>
}

// The origin is the middle of the waterline. A boat with more seats has a longer hull.
pub view Sailboat(seats: Int) {
  live bow = 21 + seats / 3

  <svg
    class="sailboat"
    viewBox="-36 -82 72 86"
    aria-hidden="true"
    style.animation-delay="{seats * -370}ms"
  >
    <path class="mast" d="M 12 -10 V -80"/>
    <path class="pennant" d="M 12 -81 l -12 3.5 l 12 3.5 z"/>
    <path class="sail" d="M 10 -73 Q -24 -60 -28 -17 H 10 z"/>
    <path class="sail jib" d="M 15 -66 Q {@bow} -45 {@bow + 2} -17 H 15 z"/>
    <text x="-7" y="-24">"{seats}"</text>
    <path class="hull" d="M {-@bow} -13 H {@bow + 3} q -3 10 -11 13 H {7 - @bow} q -6 -4 -7 -13 z"/>
    <path class="stripe" d="M {2 - @bow} -9 H {@bow}"/>
    <path class="ripple" d="M {-@bow} 1 H {@bow}"/>
  </svg>
}
