import ./harbor { Split, three_waiting }

test "the clock waits for the first launch, and hurries once nobody can sail" {
  var today = three_waiting()
  expect of(today, false) == :still
  _ = today.launch(Split { pier: 0, cut: 11 })
  expect of(today, true) == :normal
  _ = today.advance(1200)
  expect of(today, false) == :normal and of(today, true) == :still
  _ = today.launch(Split { pier: 2, cut: 3 })
  expect of(today, false) == :normal
  _ = today.advance(1200)
  expect of(today, each(false, true)) == :hurried
}
