// The page's state: the week that's being played, and the cut that's being considered.
import ./harbor { Split }
import ./warning
import ./week { Week }

// A first week opens with parties of 24, 18 and 20, which can all sail in just one way.
const first_seed = 2096

data Aim { party_id: Int, split: Split }

pub var current = Week(first_seed)
var aim: Aim? = none

// An aim lapses when its party goes, so it can't fall on the next party to use that pier.
pub live proposal: Split? = match @aim {
  some(aimed) if @current.harbor.party_on(aimed.split.pier)?.id == aimed.party_id => aimed.split
  else => none
}

// The piers that the warning marks.
pub live warned: List<Int> = match @proposal {
  some(split) => warning.stranded_by(@current.harbor, split)
  none => []
}

pub fn aim_at(split: Split) {
  party = @current.harbor.party_on(split.pier) else return
  @aim = Aim { party_id: party.id, split }
}

pub fn stop_aiming(pier: Int) {
  if @aim?.split.pier == pier { @aim = none }
}

// Returns false if the split can't sail.
pub fn slice(split: Split) -> Bool { @current.launch(split) is not none }
