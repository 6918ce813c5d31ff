// Runs whose first points all tie, which can't tell a flat model from a floor around a small peak.
import nested { Run, Score, Settings, Unfinished }
import ./models { boxed, fixed }

test "a run that only saw the floor around a small box isn't compared" {
  run = boxed(seed: 2)
  expect run.endings[0].calls == 500 and run.log_evidence == -1e30
  expect run.draws.size == 500 and run.draws.all(draw => draw.score == -1e30)
  expect nested.compare(run, fixed()) fails Unfinished { .. }
  expect nested.compare(fixed(), run) fails Unfinished { .. }
}

type Levels = List<Score> where 1 <= it.size <= 4
type Dimensions = Size where it <= 2
type Few = Int where 0 <= it <= 4
data Plan { extra_points: Few, spare_calls: u8?, is_loose: Bool }
type Plans = List<Plan> where 1 <= it.size <= 3

// The populations are so small that their first points often tie.
fn on_staircase(levels: Levels, dimensions: Size, seed: Int, plan: Plan) -> Run<F64> {
  population = 2 + plan.extra_points
  max_calls = plan.spare_calls.map(calls => Size(population + calls))
  tolerance = if plan.is_loose { 1e300 } else { 0.01 }
  nested.sample(
    Settings { dimensions, seed, population, tolerance, sweeps: 1, max_calls },
    uniforms => uniforms.first() else 0.0,
    x => levels[(x * F64(levels.size)).to_int_clamped(0, levels.size - 1)],
  )
}

test "whatever is merged, a side with parameters is only compared if its score changed" (
  levels: Levels,
  dimensions: Dimensions,
  first_seed: u32,
  plans: Plans,
) {
  merged = nested.merge(List.filled_by(plans.size, at => {
    on_staircase(levels, dimensions, Int(first_seed) + at, plans[at])
  }))

  score = merged.draws[0].score
  if merged.draws.any(draw => draw.score != score) { return }

  if dimensions == 0 and score != nested.impossible {
    expect nested.compare(merged, fixed()) succeeds
    expect nested.compare(fixed(), merged) succeeds
  } else {
    expect nested.compare(merged, fixed()) fails Unfinished { .. }
    expect nested.compare(fixed(), merged) fails Unfinished { .. }
  }
}
