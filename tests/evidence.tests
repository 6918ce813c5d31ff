import nested { Score, Settings }
import ./checks { evidence, expect_evidence }
import ./models { Drawn, Model, boxed, hump, log_normal, on_unit_line, small }

data Pair { x: F64, y: F64 }

fn in_square(uniforms: [F64]) -> Pair {
  Pair { x: 20.0 * uniforms[0] - 10.0, y: 20.0 * uniforms[1] - 10.0 }
}

test "a bell in a square has the evidence and the posterior that it should" {
  run = nested.sample(small(2), in_square, p => {
    log_normal(p.x, 1.0, 0.5) + log_normal(p.y, -2.0, 1.0)
  })

  expect run.is_converged() and run.error < 0.25
  expect_evidence(run, -(400.0.ln()))
  expect run.draws.sum(draw => draw.weight * draw.parameters.x).is_near(1.0, 0.1)
  expect run.draws.sum(draw => draw.weight * (draw.parameters.y + 2.0).powi(2)).is_near(1.0, 0.2)
}

test "each draw has the score of its own parameters" {
  expect on_unit_line(small(1), hump).draws.all(draw => draw.score == hump(draw.parameters))
}

test "a very low score isn't taken for an impossible one" {
  draws = boxed(seed: 1).draws
  expect draws.size == 6066 and draws.count(draw => draw.score == -1e30) == 499
  expect draws.all(draw => draw.score != nested.impossible)
}

// The model gives one score on each half of the line.
fn expect_scores_kept(halves: [F64; 2]) {
  settings = Settings { dimensions: 1, seed: 1, population: 20, sweeps: 1 }
  draws = on_unit_line(settings, x => halves[Int(x >= 0.5)]).draws
  expect draws.any(draw => draw.parameters < 0.5) and draws.any(draw => draw.parameters >= 0.5)
  for draw in draws {
    expect draw.score.bits() == halves[Int(draw.parameters >= 0.5)].bits()
  }
}

test "a draw has the very score that the model gave, whatever that is" (one: Score, other: Score) {
  expect_scores_kept([one, other])
}

test "a draw has the very score that the model gave, at every size that an F64 has" {
  sizes = List.filled_by(308, power => 10.0.powi(power)) + [F64.max_value(), 5e-324, 0.0]
  for size in sizes { expect_scores_kept([-size, size]) }
}

test "a seed repeats its run, and another seed doesn't" {
  run = on_unit_line(small(1, seed: 1), hump)
  expect run.draws == on_unit_line(small(1, seed: 1), hump).draws
  expect run.draws != on_unit_line(small(1, seed: 2), hump).draws
}

// A merge trusts that runs with different seeds are independent.
test "no two seeds share a point, whichever bits they differ in" {
  seeds = [0, -1, Int.min_value(), Int.max_value()] + List.filled_by(63, bit => 1 << bit)
  points = seeds.flat_map(seed => {
    run = on_unit_line(Settings { dimensions: 1, seed, population: 10 }, _ => 0.0)
    run.draws.map(draw => draw.parameters.bits())
  })

  expect Set.of(points).size == 10 * seeds.size
}

test "each sweep lengthens the walks" {
  // Every place but the first beats the threshold, so each move takes one call.
  sweeps = each(1, 2, 30)
  var first: F64? = none
  run = on_unit_line(Settings { dimensions: 1, seed: 1, population: 2, sweeps }, x => {
    if first is none { first = x }
    if first == x { 0.0 } else { 1.0 }
  })

  expect run.draws.size == 3 and run.endings[0].calls == 2 + sweeps
}

test "a floor that covers most of the prior retires as one layer" {
  floor = each(nested.impossible, -1e300)
  run = on_unit_line(small(1), x => if 0.3 < x < 0.5 { hump(x) } else { floor })
  expect run.layers[0].count > 60 and run.layers[1].population == 100
  expect run.is_converged()
  expect_evidence(run, 0.0)
}

test "steps of equal score get their right weights" {
  // The fit is 1 on four fifths of the line, 10 on most of the rest, and 100 on a fiftieth.
  run = on_unit_line(Settings { dimensions: 1, seed: 1, population: 2000 }, x => {
    if x < 0.02 { 100.0.ln() } else if x < 0.2 { 10.0.ln() } else { 0.0 }
  })

  expect run.layers.map(layer => layer.population) == [2000, 2000, 2000]
  expect run.error < 0.1
  expect_evidence(run, (0.8 + 1.8 + 2.0).ln())
  expect run.draws.chunks_by(draw => draw.weight).size == 3
}

fn bell_run(population: Size, seed: Int) -> Drawn {
  Model.bell.run(Settings { dimensions: 1, seed, population })
}

test "a tiny population still runs, though its error can be far too small" {
  run = bell_run(population: 2, seed: 76)
  expect run.is_converged() and evidence(run) == "2.56 ± 0.02"
}

test "a population of 10 doesn't miss by five times its error" {
  set_time_limit(120s)
  for seed in 1..=2000 {
    run = bell_run(population: 10, seed)
    expect run.log_evidence.abs() < 5.0 * run.error
  }
}
