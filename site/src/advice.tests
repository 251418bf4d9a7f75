import ./primes { PartySize }

fn parties(sizes: [Int]) -> List<Party> {
  List.filled_by(sizes.size, id => Party { id, size: PartySize(sizes[id]), due_at: 0, patience: 1 })
}

fn told(stranded: [Int], stuck: [Int]) -> Text {
  consequence(Warning { stranded: parties(stranded), stuck: parties(stuck) })
}

test "each sentence names up to three parties, and counts more" {
  expect told([40, 26, 40], []) == "would leave the 40, the 26 and the 40 without a pair."
  expect told([], [18, 12]) == "fills two boats. The 18 and the 12 still have no pair."
  expect told([8, 8, 8, 8], [40, 26, 40])
    == "would leave 4 parties without a pair. The 40, the 26 and the 40 still have no pair."
  expect told([32, 8], [6, 6, 6, 6, 6])
    == "would leave the 32 and the 8 without a pair. 5 parties still have no pair."
}
