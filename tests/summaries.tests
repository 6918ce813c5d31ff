// What a caller can ask of a run: its means, its effective draws, its text and equality.
import nested { NoFit, Run, Settings }
import ./models {
  bent_coin, fair_coin, log_normal, no_fit_run, on_unit_line, small, tosses, unfinished_coin,
}

test "a mean is weighted by the posterior" {
  expect bent_coin().mean(heads => heads).is_near(31.0 / 42.0, 0.015)
  expect no_fit_run().mean(heads => heads) fails NoFit {}
}

test "a parameter that's large beside its uncertainty has the right mean" {
  // An event's time, in seconds since 1970, is known to within 10 microseconds.
  time = 1_442_224_245.4
  run = nested.sample(
    Settings { dimensions: 1, seed: each(1..=4) },
    uniforms => time + (uniforms[0] - 0.5),
    guess => log_normal(guess, time, 1e-5),
  )

  expect run.mean(guess => guess).is_near(time, 1e-6)
}

fn small_coin(seed: Int) -> Run<F64> {
  on_unit_line(Settings { dimensions: 1, seed, population: 20, sweeps: 1 }, tosses)
}

test "a mean is never outside the values that it's taken over" (
  seed: Int,
  values: [F64; 2],
  heads_per_256: u8,
) {
  run = small_coin(seed)
  var seen = List<F64>()
  mean = run.mean(heads => {
    seen.push(values[Int(256.0 * heads < F64(heads_per_256))])
    seen[seen.size - 1]
  })

  has_both_infinities = seen.has(F64.infinity()) and seen.has(-F64.infinity())
  if has_both_infinities or seen.any(value => value.is_nan()) {
    expect mean.is_nan()
  } else {
    expect seen.any(value => value <= mean) and seen.any(value => value >= mean)
  }
}

test "moving a quantity's zero moves its mean by as much, to the last digits" (
  seed: Int,
  offset: i32,
) {
  run = small_coin(seed)
  zero = 1000.0 * F64(offset)
  rounding = F64.epsilon() * zero.abs() + 1e-12
  expect (run.mean(heads => zero + heads) - zero).is_near(run.mean(heads => heads), rounding)
}

test "a mean counts even the lightest draws" {
  run = bent_coin()
  expect run.mean(_ => 1.0).is_near(1.0, 1e-12)

  // The worst draw's weight is tiny, but a quantity can be large enough there to matter.
  worst = run.draws[0]
  expect 0.0 < worst.weight < 1e-20
  expect run.mean(heads => if heads == worst.parameters { 1.0 } else { 0.0 }) == worst.weight
}

test "a mean leaves out impossible parameters" {
  run = on_unit_line(small(1), x => if x > 0.5 { 0.0 } else { nested.impossible })
  expect run.mean(x => (x - 0.5).sqrt()).is_near(0.5.sqrt() * 2.0 / 3.0, 0.05)
}

test "equal weights are worth as many draws as there are" {
  expect fair_coin().effective_draws().is_near(100.0, 1e-9)
  expect no_fit_run().effective_draws() == 0.0

  bent = bent_coin()
  expect 100.0 < bent.effective_draws() < 0.8 * F64(bent.draws.size)
}

test "unequal weights are worth their sum squared over the sum of their squares" {
  run = on_unit_line(small(1), x => if x < 0.5 { 0.0 } else { 1.0 })
  [low, high] = run.layers[..] else panic("there are two scores")
  squares = low.weight.powi(2) / F64(low.count) + high.weight.powi(2) / F64(high.count)
  expect run.effective_draws().is_near(1.0 / squares, 1e-9)
}

expect "{NoFit {}}" == "no draw fits the data, so there's nothing to average"

test "a run is printed with its reason for stopping" {
  expect "{fair_coin()}"
    == "log evidence -27.73 ± 0.00, stopped because all the live points have the same score"

  merged = nested.merge([bent_coin(), unfinished_coin(4), unfinished_coin(5)])
  expect "{merged}".ends_with(", 1 of 3 converged, 2 of 3 stopped because it reached max_calls")
}

test "runs can be compared with ==" {
  expect bent_coin() == bent_coin() and bent_coin() != unfinished_coin(2)
}
