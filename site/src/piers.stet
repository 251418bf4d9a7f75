// The piers, and the line of advice above them.
import icons { Icon }
import ./advice
import ./crowd { Crowd }
import ./fleet
import ./game
import ./harbor { Party, Waiting }

pub view Piers() {
  <section class="piers" aria-label="Piers">
    <p class="advice" role="status">{advice.line(game.current.harbor, game.proposal)}</p>
    for pier, place in game.current.harbor.piers key pier {
      <div class="pier">
        if place is some(waiting) {
          <Queue key={waiting.party.id} waiting={waiting} pier={pier}/>
        }
      </div>
    }
  </section>
}

view Queue(waiting: Waiting, pier: Int) {
  <div class="queue" class.warned={game.warned.has(pier)}>
    <div class="sign"><b class="size">"{waiting.party.size}"</b></div>
    <Crowd party={waiting.party} pier={pier}/>
    <Tag party={waiting.party} pier={pier}/>
  </div>
}

// How many ways the party has to leave, or else the warning.
view Tag(party: Party, pier: Int) {
  live today = game.current.harbor
  live ways = fleet.ways(@today.boats, @today.now, party.size).size
  live is_warned = game.warned.has(pier)

  <p class="tag" id="tag-{pier}" class.stuck={@ways == 0}>
    if @is_warned {
      <Icon name={icons.triangle_alert}/>
      if @ways == 0 { "Still no pair" } else { "Stranded" }
    } else if @ways == 0 {
      "No pair in"
    } else {
      {@ways.with_noun("way", "ways")}
    }
  </p>
}
