import ./harbor { Split, harbor_of, three_waiting }

test "the clock waits for the first launch, and hurries once nobody can sail" {
  var today = three_waiting()
  expect of(today, false) == :still
  _ = today.launch(Split { pier: 0, cut: 11 })
  expect of(today, false) == :normal and of(today, true) == :still
  _ = today.advance(1200)
  expect of(today, false) == :normal and of(today, true) == :still
  _ = today.launch(Split { pier: 2, cut: 3 })
  expect of(today, each(false, true)) == :normal
  _ = today.advance(1200)
  expect of(today, each(false, true)) == :hurried
}

test "skipping ahead stops as a party takes a pier, or a boat returns" {
  var today = harbor_of([3, 5], [(8, 0), (8, 0), (8, 4000), (8, 30_000)])
  _ = today.launch(Split { pier: 0, cut: 3 })
  _ = today.advance(1200)
  expect step(today, false, 250) == 1500
  _ = today.advance(2700)
  expect step(today, false, 250) == 100
  _ = today.advance(100)
  _ = today.advance(5800)
  expect step(today, false, 250) == 200
  _ = today.advance(200)
  expect step(today, false, 250) == 250 and step(today, true, 250) == 0
  _ = today.launch(Split { pier: 0, cut: 3 })
  _ = today.advance(9700)
  expect step(today, true, 250) == 300
}
