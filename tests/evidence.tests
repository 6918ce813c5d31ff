// The evidence, its error and the weights, for models whose answers are known.
import nested { Settings }
import ./checks { evidence, expect_evidence }
import ./models { Drawn, Model, hump, log_normal, on_unit_line, small }

data Pair { x: F64, y: F64 }

fn in_square(uniforms: [F64]) -> Pair {
  Pair { x: 20.0 * uniforms[0] - 10.0, y: 20.0 * uniforms[1] - 10.0 }
}

test "a bell in a square has the evidence and the posterior that it should" {
  run = nested.sample(small(2), in_square, p => {
    log_normal(p.x, 1.0, 0.5) + log_normal(p.y, -2.0, 1.0)
  })

  expect run.is_converged() and run.error < 0.25
  expect_evidence(run, -(400.0.ln()))
  expect run.draws.sum(draw => draw.weight * draw.parameters.x).is_near(1.0, 0.1)
  expect run.draws.sum(draw => draw.weight * (draw.parameters.y + 2.0).powi(2)).is_near(1.0, 0.2)
}

test "a floor that covers most of the prior retires as one layer" {
  floor = each(nested.impossible, -1e300)
  run = on_unit_line(small(1), x => if 0.3 < x < 0.5 { hump(x) } else { floor })
  expect run.layers[0].count > 60 and run.layers[1].population == 100
  expect run.is_converged()
  expect_evidence(run, 0.0)
}

test "steps of equal score get their right weights" {
  // The fit is 1 on four fifths of the line, 10 on most of the rest, and 100 on a fiftieth.
  run = on_unit_line(Settings { dimensions: 1, seed: 1, population: 2000 }, x => {
    if x < 0.02 { 100.0.ln() } else if x < 0.2 { 10.0.ln() } else { 0.0 }
  })

  expect run.layers.map(layer => layer.population) == [2000, 2000, 2000]
  expect run.error < 0.1
  expect_evidence(run, (0.8 + 1.8 + 2.0).ln())
  expect run.draws.chunks_by(draw => draw.weight).size == 3
}

fn bell_run(population: Size, seed: Int) -> Drawn {
  Model.bell.run(Settings { dimensions: 1, seed, population })
}

test "a tiny population still runs, though its error can be far too small" {
  run = bell_run(population: 2, seed: 76)
  expect run.is_converged() and evidence(run) == "2.56 ± 0.02"
}

test "a population of 10 doesn't miss by five times its error" {
  set_time_limit(120s)
  for seed in 1..=2000 {
    run = bell_run(population: 10, seed)
    expect run.log_evidence.abs() < 5.0 * run.error
  }
}
