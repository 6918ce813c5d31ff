import random

fn shapes(weighing: Weighing) -> List<(F64, Int, Int)> {
  weighing.layers.map(layer => (F64(layer.score), layer.count, layer.population))
}

test "replacements keep the population up until the last points leave" {
  weighing = weigh([1.0, 2.0, 3.0, 4.0], [none, none, 1.0, 2.0])
  expect shapes(weighing) == [(1.0, 1, 2), (2.0, 1, 2), (3.0, 1, 2), (4.0, 1, 1)]
}

test "a tie is one layer, and its replacements aren't counted in it" {
  weighing = weigh([1.0, 1.0, 2.0, 3.0, 3.0], [none, none, 1.0, none, 1.0])
  expect shapes(weighing) == [(1.0, 2, 3), (2.0, 1, 3), (3.0, 2, 2)]
}

test "a point that beat an impossible one isn't counted as drawn from the prior" {
  weighing = weigh([impossible, 0.0, 0.0], [none, none, impossible])
  expect shapes(weighing) == [(impossible, 1, 2), (0.0, 2, 2)]
  expect weighing.layers.map(layer => layer.weight) == [0.0, 1.0]
  expect weighing.log_evidence == -0.5
  expect weighing.error == 0.5
}

test "a constant fit is its own evidence, with no error" {
  weighing = weigh([7.0, 7.0, 7.0], [none, none, none])
  expect weighing.log_evidence == 7.0 and weighing.error == 0.0
}

test "if nothing fits, there's no evidence and no telling how wrong that is" {
  weighing = weigh([impossible, impossible], [none, none])
  expect weighing.log_evidence == impossible and weighing.error == F64.infinity()
  expect weighing.layers[0].weight == 0.0
}

test "the evidence above a score is the best fit over the volume that beats it" {
  layers = weigh([1.0, 1.0, 2.0, 5.0], [none, none, none, none]).layers
  outer = (-1.0 / 4.0 - 1.0 / 3.0).exp()
  inner = outer * (-0.5).exp()
  so_far = 1.0.exp() * (1.0 - outer) + 2.0.exp() * (outer - inner)
  expect remaining_above(layers, 2.0).is_near(5.0.exp() * inner / so_far, 1e-12)
  expect remaining_above(layers, 5.0) == 0.0
}

// Runs nested sampling exactly, on a fit that's a function of the volume inside its contour.
fn exact_run(seed: Int, population: Size, score_at: fn(F64) -> F64) -> Weighing {
  var rng = random.new(seed), scores = List<Score>(), thresholds = List<Threshold>()
  for _ in 0..population {
    var volume = 1.0, threshold: Threshold = none
    while volume > 1e-6 {
      volume *= 1.0 - rng.float()
      scores.push(score_at(volume))
      thresholds.push(threshold)
      threshold = score_at(volume)
    }
  }

  weigh(scores.sorted(), thresholds)
}

test "the stated error matches the scatter of exact runs around the true evidence" {
  runs = List.filled_by(400, seed => exact_run(seed, 40, volume => -1000.0 * volume))
  misses = runs.map(run => (run.log_evidence - 0.001.ln()) / run.error)
  expect (misses.sum() / 400.0).abs() < 0.2
  expect (misses.sum(miss => miss * miss) / 400.0).sqrt().is_near(1.0, 0.12)
  expect runs.all(run => run.layers.sum(layer => layer.weight).is_near(1.0, 1e-12))
}
