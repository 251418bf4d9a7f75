// The road along the shore, where the next coaches show who's coming.
import ./aiming
import ./game
import ./harbor { Party }
import ./piers { MarkIcon }

const coaches_shown = 3

pub view Road() {
  live road = game.current.harbor.road

  // Parties that are due together share a coach.
  live due_times = Set.of(@road.map(party => party.due_at)).keys()

  <section class="road" aria-label="Still coming">
    <p>
      if @road.is_empty() { "No more coaches today" } else { "{@road.size} to come" }
    </p>
    for due_at in @due_times[..min(coaches_shown, @due_times.size)] {
      <Coach due_at={due_at} parties={@road.filter(party => party.due_at == due_at)}/>
    }
  </section>
}

view Coach(due_at: Int, parties: [Party]) {
  live seconds = game.current.harbor.seconds_until(due_at)

  <div class="coach">
    <span class="due">
      if @seconds > 0 { "in {@seconds} s" } else { "here" }
    </span>
    for party in parties { <Seat party={party}/> }
  </div>
}

view Seat(party: Party) {
  live mark = aiming.warned.mark_on(party)

  <b class.warned={@mark is not none} class.stuck={@mark == :stuck}>
    "{party.size}"
    if @mark is some(mark) {
      <span class="mark" role="img" aria-label={mark.tag}><MarkIcon mark={mark}/></span>
    }
  </b>
}
