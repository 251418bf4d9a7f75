// The piers, and the line of advice above them.
import icons { Icon }
import ./advice
import ./aiming
import ./crowd { Boarding, Crowd }
import ./fleet
import ./game
import ./harbor { Party, Waiting }
import ./turnover
import ./warning { Mark }

pub view Piers() {
  <section class="piers" aria-label="Piers">
    <p class="advice" role="status">
      {advice.line(game.current.harbor, aiming.proposal, aiming.wrong_turn, game.clock_pace)}
    </p>
    for pier, place in game.current.harbor.piers key pier {
      <div class="pier">
        if place is some(waiting) {
          <Queue key={waiting.party.id} waiting={waiting} pier={pier}/>
        }
        for gone in turnover.departures key gone.party.id {
          if gone.split.pier != pier { continue }
          <div class="departure"><Boarding party={gone.party} people={gone.split.cut}/></div>
        }
      </div>
    }
  </section>
}

view Queue(waiting: Waiting, pier: Int) {
  live mark = aiming.warned.mark_on(waiting.party)

  <div class="queue" class.warned={@mark is not none} class.stuck={@mark == :stuck}>
    <Sign waiting={waiting}/>
    <Crowd party={waiting.party} pier={pier}/>
    <Tag party={waiting.party} pier={pier} mark={@mark}/>
  </div>
}

// The party's size, in a ring that runs down with its patience.
view Sign(waiting: Waiting) {
  live seconds = game.current.harbor.seconds_until(waiting.gives_up_at)
  live degrees = (waiting.gives_up_at - game.current.harbor.now) * 360 / waiting.party.patience

  <div class="sign" class.restless={@seconds <= 7}>
    <svg viewBox="-25 -25 50 50" role="img" aria-label="Gives up in {@seconds} s">
      <circle class="patience" r="21.5" pathLength="360" stroke-dasharray="{@degrees} 360"/>
    </svg>
    <b class="size">"{waiting.party.size}"</b>
  </div>
}

// How many splits the party could leave by, or else the warning.
view Tag(party: Party, pier: Int, mark: Mark?) {
  live today = game.current.harbor
  live split_count = fleet.splits_for(@today.boats, @today.now, party.size).size

  <p class="tag" id="tag-{pier}" class.no-pair={@split_count == 0}>
    if mark is some(shown) {
      <MarkIcon mark={shown}/>
      {shown.tag}
    } else if @split_count == 0 {
      "No pair in"
    } else {
      {@split_count.with_noun("way", "ways")}
    }
  </p>
}

// The two marks differ in shape too, since a coach has no room for a tag.
pub view MarkIcon(mark: Mark) {
  <Icon name={if mark == :stranded { icons.triangle_alert } else { icons.circle_minus }}/>
}
