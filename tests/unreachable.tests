// Peaks that are too narrow, or too far out in a tail, for the uniform numbers to reach.
import nested { Settings }
import ./checks { evidence, expect_stuck, live_ones_share_a_number }
import ./models { Drawn, Landscape, Model, Peak, Trial, UpTo3, numbers, plane }

test "data too far out in a tail leaves a run stuck, in any number of dimensions" {
  set_time_limit(120s)
  (mean, dimensions, axis) =
    each((50.0, 1, 0), (50.0, 2, 0), (50.0, 10, 0), (40.0, 2, 0), (50.0, 3, 2))

  expect_stuck(Landscape { peak: :tail(mean), axis }.run(Settings { dimensions, seed: 1 }))
}

test "a needle leaves a run stuck, whether or not the other parameter matters" {
  expect_stuck(Landscape { peak: :needle(1e-18), ignores_others: each(false, true) }.run(plane))
}

// A save ends with a checksum of every point that its run made.
fn outline(run: Drawn) -> Text {
  "{run.endings[0].stop.name} {evidence(run)} {run.draws.size} {nested.save(run).last_bytes(8)}"
}

test "a peak that can just be reached is weighed" {
  set_time_limit(120s)
  (peak, expected) = each(
    (Peak.tail(30.0), "converged -29.52 ± 0.24 18402 d6dbda22"),
    (:mirrored_tail(50.0), "converged -49.92 ± 0.32 28601 f2fd6179"),
    (:needle(1e-14), "converged 0.29 ± 0.26 19613 47c191a7"),
  )

  expect outline(Landscape { peak }.run(plane)) == expected
}

test "a flat top that ignores a parameter is a plateau" {
  run = nested.sample(plane, numbers, at => Model.stairs.score(at[..1]))
  expect outline(run) == "plateau 13.14 ± 0.07 1267 e21a9509"
}

test "no run finishes with its live points sharing a number" (trial: Trial, tightening: UpTo3) {
  run = trial.landscape().run(trial.settings(tightening))
  if run.endings[0].stop is :converged | :plateau {
    expect not live_ones_share_a_number(run)
  } else {
    expect_stuck(run)
  }
}
