// The cut that's being considered, whether the player aimed it or a hint did.
import ./cut
import ./game
import ./harbor { Split }
import ./hint { DeadEnd }
import ./warning { Warning }
import ./way { Choice }

data Aim { party_id: Int, split: Split }

var aim: Aim? = none
var dead_end: DeadEnd? = none

// An aim lapses when its party goes, so it can't fall on the next party to use that pier.
pub live proposal: Split? = match @aim {
  some(aimed) if game.current.harbor.party_on(aimed.split.pier)?.id == aimed.party_id => aimed.split
  else => none
}

// What the last hint said, until there's another aim or its party goes.
pub live wrong_turn: Choice? = match @dead_end {
  some(told) if game.current.harbor.waiting().has(told.party) => told.wrong_turn
  else => none
}

pub live warned: Warning = match @proposal {
  some(split) => warning.of(game.current.harbor, split)
  none => Warning {}
}

pub fn aim_at(split: Split) {
  party = game.current.harbor.party_on(split.pier) else return
  @aim = Aim { party_id: party.id, split }
  @dead_end = none
}

// The keys begin at the middle, and then step between the odd cuts.
pub fn nudge(pier: Int, step: Int) {
  party = game.current.harbor.party_on(pier) else return
  people = match @proposal {
    some(split) if split.pier == pier => split.cut + step
    else => cut.nearest(party.size, 0.5)
  }

  aim_at(Split { pier, cut: people.clamp(1, party.size - 1) })
}

pub fn stop_on(pier: Int) {
  if @aim?.split.pier == pier { @aim = none }
}

pub fn clear() {
  @aim = none
  @dead_end = none
}

pub fn give_hint() {
  if game.is_paused { return }
  given = hint.of(game.visit.logged) else return
  match given {
    :aim(split) => {
      aim_at(split)
      Window.focus("party-{split.pier}")
    }
    :dead_end(told) => {
      @aim = none
      @dead_end = told
    }
  }
}
