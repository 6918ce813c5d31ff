// Runs whose first points all tie, which can't tell a flat model from a floor around a small peak.
import nested { Run, Score, Settings, Stop, Unfinished }
import ./models { Drawn, Model, UpTo2, UpTo4, boxed, fixed, on_unit_line, staircase }

fn expect_compared<P: Owned>(run: Run<P>) {
  expect nested.compare(run, fixed()).log_bayes_factor == run.log_evidence + 2.0
  expect nested.compare(fixed(), run).log_bayes_factor == -2.0 - run.log_evidence
}

fn expect_refused<P: Owned>(run: Run<P>) {
  expect nested.compare(run, fixed()) fails Unfinished { stop: :flat_start }
  expect nested.compare(fixed(), run) fails Unfinished { stop: :flat_start }
}

test "a run that only saw the floor around a small box isn't compared" {
  run = boxed(seed: 2)
  expect run.endings[0].stop == :flat_start
  expect run.endings[0].calls == 500 and run.log_evidence == -1e30
  expect run.draws.size == 500 and run.draws.all(draw => draw.score == -1e30)
  expect_refused(run)
}

expect "{Unfinished { stop: :flat_start }}"
  == "can't compare a run that stopped because all of the first points have the same score"

test "a run that found the box is compared, even if it's merged with a flat start" {
  found = boxed(seed: 1)
  expect "{found}" == "log evidence 0.65 ± 0.81, converged"
  expect_compared(found)

  merged = nested.merge([found, boxed(seed: 2)])
  expect "{merged}".starts_with("log evidence -0.04 ± 0.81,") and not merged.is_converged()
  expect_compared(merged)
}

test "merging flat starts doesn't make a run that finished" {
  expect_refused(nested.merge([boxed(seed: 2), boxed(seed: 3)]))
}

test "a constant score is a plateau with no dimensions, and a flat start with one" {
  (max_calls, tolerance): (Size?, F64) = each((none, 0.01), (500, 0.01), (none, 1e300))
  settings = Settings { dimensions: 0, seed: 100, max_calls, tolerance }
  level = nested.sample(settings, _ => 0.0, _ => -2.0)
  expect level.endings[0].stop == :plateau and level.log_evidence == -2.0 and level.error == 0.0
  expect_compared(level)

  flat = nested.sample(Settings { ..settings, dimensions: 1 }, _ => 0.0, _ => -2.0)
  expect flat.endings[0].stop == :flat_start and flat.log_evidence == -2.0 and flat.error == 0.0
  expect flat.draws == level.draws and flat.endings[0].calls == level.endings[0].calls
  expect_refused(flat)
}

test "first points that are all impossible aren't a flat start" {
  run = on_unit_line(Settings { dimensions: 2, seed: 1 }, _ => nested.impossible)
  expect run.endings[0].stop == :no_fit
}

fn stairs_run(seed: Int, population: Size = 500) -> Drawn {
  Model.stairs.run(Settings { dimensions: 1, seed, population })
}

fn stop_and_scores(run: Drawn) -> (Stop, List<F64>) {
  (run.endings[0].stop, run.draws.map(draw => F64(draw.score)))
}

test "a tie that comes after some points have retired is a plateau" {
  run = stairs_run(seed: 1)
  expect run.endings[0].stop == :plateau and "{run}".starts_with("log evidence 13.18 ± 0.07,")
  expect_compared(run)
}

test "it's a plateau even if only impossible points have retired" {
  run = on_unit_line(Settings { dimensions: 1, seed: 1 }, x => if x < 0.5 {
    -1e30
  } else {
    nested.impossible
  })

  expect run.endings[0].stop == :plateau
  expect_compared(run)
}

test "a plateau vouches for a flat start, unless that got higher" {
  flat = stairs_run(seed: 18, population: 2)
  lower = stairs_run(seed: 32, population: 2)
  as_high = stairs_run(seed: 17, population: 2)
  expect stop_and_scores(flat) == (:flat_start, [12.0, 12.0])
  expect stop_and_scores(lower) == (:plateau, [6.0, 9.0, 9.0])
  expect stop_and_scores(as_high) == (:plateau, [9.0, 12.0, 12.0])
  for runs in [[flat, lower], [lower, flat]] { expect_refused(nested.merge(runs)) }
  for runs in [[flat, as_high], [as_high, flat]] { expect_compared(nested.merge(runs)) }
}

type FewScores = List<Score> where 1 <= it.size <= 4
data Plan { extra_points: UpTo4, spare_calls: u8?, is_loose: Bool }
type Plans = List<Plan> where 1 <= it.size <= 3

// The populations are so small that their first points often tie.
fn on_staircase(levels: FewScores, dimensions: Size, seed: Int, plan: Plan) -> Run<F64> {
  population = 2 + plan.extra_points
  max_calls = plan.spare_calls.map(calls => Size(population + calls))
  tolerance = if plan.is_loose { 1e300 } else { 0.01 }
  nested.sample(
    Settings { dimensions, seed, population, tolerance, sweeps: 1, max_calls },
    uniforms => uniforms.first() else 0.0,
    x => staircase(levels, x),
  )
}

test "whatever is merged, a side with parameters is only compared if its score changed" (
  levels: FewScores,
  dimensions: UpTo2,
  first_seed: u32,
  plans: Plans,
) {
  merged = nested.merge(List.filled_by(plans.size, at => {
    on_staircase(levels, dimensions, Int(first_seed) + at, plans[at])
  }))

  score = merged.draws[0].score
  if merged.draws.any(draw => draw.score != score) { return }

  if dimensions == 0 and score != nested.impossible {
    expect nested.compare(merged, fixed()) succeeds
    expect nested.compare(fixed(), merged) succeeds
  } else {
    expect nested.compare(merged, fixed()) fails Unfinished { .. }
    expect nested.compare(fixed(), merged) fails Unfinished { .. }
  }
}
