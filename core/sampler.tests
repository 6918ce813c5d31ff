test "by default, a walk has at least 3 sweeps and 48 moves" {
  counts = [0, 1, 2, 5, 8, 100].map(dimensions => sweep_count(Settings { dimensions, seed: 1 }))
  expect counts == [24, 24, 12, 5, 3, 3]
  expect sweep_count(Settings { dimensions: 2, seed: 1, sweeps: 1 }) == 1
}

test "the defaults are those that the README gives" {
  settings = Settings { dimensions: 1, seed: 1 }
  expect settings.population == 500 and settings.tolerance == 0.01 and settings.max_calls is none
}
