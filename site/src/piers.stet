// The piers, and the line of advice above them.
import ./crowd { Crowd }
import ./cut
import ./game
import ./harbor { Harbor, Split, Waiting }

pub view Piers() {
  <section class="piers" aria-label="Piers">
    <p class="advice" role="status">{advice()}</p>
    for pier, place in game.current.harbor.piers key pier {
      <div class="pier">
        if place is some(waiting) {
          <Queue key={waiting.party.id} waiting={waiting} pier={pier}/>
        }
      </div>
    }
  </section>
}

view Queue(waiting: Waiting, pier: Int) {
  <div class="queue">
    <div class="sign"><b class="size">"{waiting.party.size}"</b></div>
    <Crowd party={waiting.party} pier={pier}/>
  </div>
}

fn advice() -> Text {
  if game.proposal is some(split) { return verdict(game.current.harbor, split) }
  "Slide along a party, and slice where both sides fill a boat."
}

fn verdict(today: Harbor, split: Split) -> Text {
  party = today.party_on(split.pier) else panic("a proposal always has a party")
  (left, right) = cut.sides(today, party.size, split.cut)
  sum = "{party.size} = {left.people} + {right.people}"
  problems = [left, right].filter_map(side => side.problem())
  match problems {
    [] => "{sum} fills two boats."
    [first, second] if first != second => "{sum} can't sail. {first} {second}"
    [first, ..] => "{sum} can't sail. {first}"
  }
}
