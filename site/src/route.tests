import ./harbor { Split, three_waiting }

test "a boat goes behind the island and comes home, without a jump" {
  var today = three_waiting(), last = mooring(1, 7), furthest = 100.0
  _ = today.launch(Split { pier: 0, cut: 5 })
  for _ in 0..1000 {
    _ = today.advance(10)
    spot = whereabouts(today, 1, today.now)
    expect (spot.x - last.x).abs() < 1.0 and (spot.y - last.y).abs() < 1.0
    furthest = min(furthest, spot.y)
    last = spot
  }

  expect furthest < 44.0 and last == Spot { x: 25.0, y: 97.0 }
}
