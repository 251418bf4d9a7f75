// What a proposed split would do to the other parties that are waiting.
import ./fleet { Pair, can_carry, has_pair }
import ./harbor { Harbor, Party, Split }

// Everybody who's waiting but the party on this pier, with the piers first and then the road.
spec fn others(harbor: Harbor, pier: Int) -> [Party] {
  (harbor.piers[..pier] + harbor.piers[pier + 1..]).filter_map(place => place?.party)
    + harbor.road.filter(party => party.due_at <= harbor.now)
}

// Whether every pair that could take this party has one of these boats.
spec fn depends_on(harbor: Harbor, party: Party, taken: Pair) -> Bool {
  every a in 0..harbor.boats.size {
    every b in 0..harbor.boats.size {
      if can_carry(harbor.boats, harbor.now, a, b, party.size) {
        a == taken.left or a == taken.right or b == taken.left or b == taken.right
      }
    }
  }
}

// The waiting parties that would have no pair once this split had sailed.
pub fn stranded_by(harbor: Harbor, split: Split) -> List<Party> {
  claim if harbor.boats_for(split) is some(taken) {
    result == others(harbor, split.pier).filter(party => depends_on(harbor, party, taken))
  } else {
    result.is_empty()
  }

  // Trying the split on a copy means that the warning can't disagree with the launch.
  var after = copy harbor
  taken = after.launch(split) else return []
  prove after.piers == harbor.piers[..split.pier] + [none] + harbor.piers[split.pier + 1..]
  waiting = after.waiting()
  prove waiting == others(harbor, split.pier)
  prove every party: Party {
    has_pair(after.boats, after.now, party.size) == not depends_on(harbor, party, taken)
  }

  waiting.filter(party => not has_pair(after.boats, after.now, party.size))
}
