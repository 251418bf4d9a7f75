// The evening's visit to the boatyard, where the fleet grows.
import widgets/dialog
import ./banner { Stars }
import ./debrief { Debrief }
import ./game
import ./keys
import ./lake { Sailboat }
import ./primes { Seats }
import ./timetable { Day }

pub view Boatyard(tomorrow: Day) {
  var twin: Seats? = none
  var is_reviewing = false
  live trips = game.current.trips_today()
  live lost = game.current.lost_today()
  live new_boat = game.current.next_boat()

  // The week can't go on without a twin, so there's nothing to close this onto.
  <dialog.AlertDialog
    class="boatyard"
    aria-label="Boatyard"
    on.close={}
    on.keydown={keys.press_in_dialog(event)}
  >
    <header>
      <h2>"{game.current.day.title} is done"</h2>
      <Stars/>
    </header>
    <p class="summary">
      "{@trips.size.with_noun("party", "parties")} sailed, with {@trips.sum(trip => Int(trip.size))} people. "
      if @lost == 0 { "Nobody gave up." } else { "{@lost.with_noun("party", "parties")} gave up." }
    </p>
    <div class="delivery">
      <div><Sailboat seats={@new_boat}/></div>
      <p>
        <b>"The yard has built you the {@new_boat}."</b>
        "{tomorrow.title} brings {tomorrow.parties} parties, who will wait {tomorrow.patience / 1000} seconds each."
      </p>
    </div>
    <h3 id="twin-question">"It will also build a twin. Which size do you keep running out of?"</h3>
    <div class="choices" role="group" aria-labelledby="twin-question">
      for seats in Set.of(game.current.fleet_seats()).keys() {
        used = @trips.count(trip => trip.small == seats) + @trips.count(trip => trip.large == seats)
        <button
          class="plain choice"
          aria-label="Twin the {seats}"
          aria-pressed={@twin == seats}
          on.click={@twin = seats}
        >
          <Sailboat seats={seats}/>
          <small>{used.with_noun("trip", "trips")}</small>
        </button>
      }
    </div>
    <footer>
      <button
        class="primary"
        disabled={@twin is none}
        on.click={if @twin is some(seats) { game.open_next_day(seats) }}
      >
        "Open on {tomorrow.title}"
      </button>
      <button on.click={@is_reviewing = true}>"Review {game.current.day.title}"</button>
    </footer>
  </dialog.AlertDialog>
  if @is_reviewing {
    <Debrief day={game.current.day} on.close={@is_reviewing = false}/>
  }
}
