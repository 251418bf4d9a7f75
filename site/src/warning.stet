// What a proposed split would do to the other parties that are waiting.
import ./fleet { Pair, can_carry }
import ./harbor { Harbor, Party, Split }

// A stranded party loses its last pair to the split, and turns red. A stuck one has none already,
// and turns lilac.
pub table Mark | tag: Str {
  stranded     | "Stranded"
  stuck        | "Still no pair"
}

pub data Warning { stranded: List<Party> = [], stuck: List<Party> = [] }

pub fn Warning.mark_on(self, party: Party) -> Mark? {
  claim (result == :stranded) == @stranded.has(party)
  claim (result is none) == not (@stranded + @stuck).has(party)

  if @stranded.has(party) { return :stranded }
  if @stuck.has(party) { :stuck } else { none }
}

// Everybody who's waiting but the party on this pier, with the piers first and then the road.
spec fn others(harbor: Harbor, pier: Int) -> [Party] {
  (harbor.piers[..pier] + harbor.piers[pier + 1..]).filter_map(place => place?.party)
    + harbor.road.filter(party => party.due_at <= harbor.now)
}

// Whether every pair that could take this party has one of these boats.
spec fn depends_on(harbor: Harbor, party: Party, taken: Pair) -> Bool {
  every a in 0..harbor.boats.size {
    every b in 0..harbor.boats.size {
      if can_carry(harbor.boats, harbor.now, a, b, party.size) {
        a == taken.left or a == taken.right or b == taken.left or b == taken.right
      }
    }
  }
}

// The waiting parties that would have no pair once this split had sailed.
pub fn of(harbor: Harbor, split: Split) -> Warning {
  claim if harbor.boats_for(split) is some(taken) {
    result.stranded == others(harbor, split.pier)
        .filter(party => harbor.has_pair_for(party) and depends_on(harbor, party, taken))
      and result.stuck == others(harbor, split.pier).filter(party => not harbor.has_pair_for(party))
  } else {
    result == Warning {}
  }

  // Trying the split on a copy means that the warning can't disagree with the launch.
  var after = copy harbor
  taken = after.launch(split) else return Warning {}

  // The launch leaves just the others waiting, and takes just its own two boats from them.
  prove after.piers == harbor.piers[..split.pier] + [none] + harbor.piers[split.pier + 1..]
  waiting = after.waiting()
  prove waiting == others(harbor, split.pier)
  prove every party: Party {
    after.has_pair_for(party) == not depends_on(harbor, party, taken)
  }

  Warning {
    stranded: waiting.filter(party => harbor.has_pair_for(party) and not after.has_pair_for(party)),
    stuck: waiting.filter(party => not harbor.has_pair_for(party)),
  }
}
