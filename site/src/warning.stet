// What a proposed split would do to the other parties on the piers.
import ./fleet { can_carry, has_pair }
import ./harbor { Harbor, Split }

// Whether a party is waiting on this pier, and no two boats that are in could take it.
pub fn is_stuck(harbor: Harbor, pier: Int) -> Bool {
  claim result
    == (harbor.party_on(pier) is some(party) and every a in 0..harbor.boats.size {
      every b in 0..harbor.boats.size { not can_carry(harbor.boats, harbor.now, a, b, party.size) }
    })

  party = harbor.party_on(pier) else return false
  not has_pair(harbor.boats, harbor.now, party.size)
}

// The piers whose parties would have no pair once this split had sailed.
pub fn stranded_by(harbor: Harbor, split: Split) -> List<Int> {
  // A party is marked just when every pair that could take it has one of the split's boats.
  claim if harbor.boats_for(split) is some(taken) {
    every pier: Int {
      result.has(pier)
        == (pier != split.pier
          and harbor.party_on(pier) is some(party)
          and every a in 0..harbor.boats.size {
            every b in 0..harbor.boats.size {
              if can_carry(harbor.boats, harbor.now, a, b, party.size) {
                a == taken.left or a == taken.right or b == taken.left or b == taken.right
              }
            }
          })
    }
  } else {
    result.is_empty()
  }

  // Each is listed once, in the order of the piers.
  claim result == range_list(0, harbor.piers.size).filter(pier => result.has(pier))

  // Trying the split on a copy means that the warning can't disagree with the launch.
  var after = copy harbor
  if after.launch(split) is none { return [] }
  stuck_piers(after)
}

fn stuck_piers(harbor: Harbor) -> List<Int> {
  claim every pier: Int { result.has(pier) == is_stuck(harbor, pier) }
  claim result == range_list(0, harbor.piers.size).filter(pier => is_stuck(harbor, pier))

  var piers = List<Int>()
  for pier in 0..harbor.piers.size {
    invariant every other: Int {
      piers.has(other) == (other < pier and is_stuck(harbor, other))
    }

    if is_stuck(harbor, pier) { piers.push(pier) }
  }

  piers
}
