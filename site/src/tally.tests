test "each split is listed once, and equal halves only if there's a twin" {
  trips = [
    Trip { day: :tuesday, size: 8, small: 3, large: 5, stranded: 2 },
    Trip { day: :friday, size: 10, small: 5, large: 5, stranded: 0 },
    Trip { day: :friday, size: 8, small: 3, large: 5, stranded: 1 },
  ]
  expect all_splits([7, 5, 3, 5], trips).map(one => one.description()) == [
    "8 = 3 + 5, used 2 times, stranding 3 parties",
    "10 = 3 + 7, never used",
    "10 = 5 + 5, used 1 time",
    "12 = 5 + 7, never used",
  ]
}
