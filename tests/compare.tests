// Comparing two models: the Bayes factor, and which runs and merges are refused.
import nested { Run, Score, Settings, Stop, Unfinished }
import ./checks { evidence, expect_compared, expect_refused }
import ./models {
  Drawn, Model, UpTo2, UpTo4, bent_coin, boxed, fair_coin, fixed, hump, no_fit_run, on_unit_line,
  small, staircase, stopped_by, tosses, unfinished_coin,
}

test "a bent coin is compared with a fair one" {
  exact = 31.0.ln_gamma() + 11.0.ln_gamma() - 42.0.ln_gamma() - tosses(0.5)
  bent = bent_coin()
  comparison = nested.compare(bent, fair_coin())
  expect comparison.error == bent.error and comparison.error < 0.15
  expect comparison.log_bayes_factor.is_near(exact, 3.0 * comparison.error)
  expect nested.compare(fair_coin(), bent).log_bayes_factor == -comparison.log_bayes_factor
}

test "both models' errors count in a comparison" {
  (one, two) = (bent_coin(), on_unit_line(small(1), hump))
  expect nested.compare(one, two).error
    .powi(2)
    .is_near(one.error.powi(2) + two.error.powi(2), 1e-15)
}

test "a run that didn't finish isn't compared, unless it's merged with one that got to the top" {
  expect nested.compare(unfinished_coin(1), fair_coin()) fails Unfinished { stop: :out_of_calls }
  expect nested.compare(fair_coin(), no_fit_run()) fails Unfinished { stop: :no_fit }
  expect nested.compare(nested.merge([unfinished_coin(1), bent_coin()]), fair_coin()) succeeds
}

test "a run is compared just when it converged or reached a plateau, on either side" {
  stop = each(Stop.all)
  (run, other) = (stopped_by(stop), stopped_by(:converged, seed: 2))
  match stop {
    :converged | :plateau => {
      expect nested.compare(run, other).log_bayes_factor == run.log_evidence - other.log_evidence
      expect nested.compare(other, run).log_bayes_factor == other.log_evidence - run.log_evidence
    }
    :flat_start | :no_fit | :stuck | :out_of_calls => {
      expect nested.compare(run, other) fails Unfinished { stop }
      expect nested.compare(other, run) fails Unfinished { stop }
    }
  }
}

test "merging runs that didn't finish doesn't make one that did" {
  merged = nested.merge([stopped_by(:stuck), stopped_by(:no_fit, 2), stopped_by(:out_of_calls, 3)])
  expect nested.compare(merged, fair_coin()) fails Unfinished { stop: :stuck }
}

test "a refused merge gives the reason of the run that got highest, wherever it's listed" {
  runs = [stopped_by(:no_fit), stopped_by(:out_of_calls, 2), stopped_by(:stuck, 3)]
  turn = each(0..3)
  merged = nested.merge(List.filled_by(3, at => runs[(at + turn) % 3]))
  expect nested.compare(merged, fair_coin()) fails Unfinished { stop: :stuck }
}

expect "{Unfinished { stop: :stuck }}"
  == "can't compare a run that stopped because a search for a better point couldn't move"

test "a run that only saw the floor around a small box isn't compared" {
  run = boxed(seed: 2)
  expect run.endings[0].stop == :flat_start
  expect run.endings[0].calls == 500 and run.log_evidence == -1e30
  expect run.draws.size == 500 and run.draws.all(draw => draw.score == -1e30)
  expect_refused(run, :flat_start)
}

expect "{Unfinished { stop: :flat_start }}"
  == "can't compare a run that stopped because all of the first points have the same score"

test "a run that found the box is compared, even if it's merged with a flat start" {
  found = boxed(seed: 1)
  expect "{found}" == "log evidence 0.65 ± 0.81, converged"
  expect_compared(found)

  merged = nested.merge([found, boxed(seed: 2)])
  expect "{merged}".starts_with("log evidence -0.04 ± 0.81,") and not merged.is_converged()
  expect_compared(merged)
}

test "merging flat starts doesn't make a run that finished" {
  expect_refused(nested.merge([boxed(seed: 2), boxed(seed: 3)]), :flat_start)
}

fn stairs_run(seed: Int, population: Size = 500) -> Drawn {
  Model.stairs.run(Settings { dimensions: 1, seed, population })
}

fn stop_and_scores(run: Drawn) -> (Stop, List<F64>) {
  (run.endings[0].stop, run.draws.map(draw => F64(draw.score)))
}

test "a plateau vouches for a flat start, unless that got higher" {
  flat = stairs_run(seed: 18, population: 2)
  lower = stairs_run(seed: 32, population: 2)
  as_high = stairs_run(seed: 17, population: 2)
  expect stop_and_scores(flat) == (:flat_start, [12.0, 12.0])
  expect stop_and_scores(lower) == (:plateau, [6.0, 9.0, 9.0])
  expect stop_and_scores(as_high) == (:plateau, [9.0, 12.0, 12.0])
  for runs in [[flat, lower], [lower, flat]] { expect_refused(nested.merge(runs), :flat_start) }
  for runs in [[flat, as_high], [as_high, flat]] { expect_compared(nested.merge(runs)) }
}

type FewScores = List<Score> where 1 <= it.size <= 4
data Plan { extra_points: UpTo4, spare_calls: u8?, is_loose: Bool }
type Plans = List<Plan> where 1 <= it.size <= 3

// The populations are so small that their first points often tie.
fn on_staircase(levels: FewScores, dimensions: Size, seed: Int, plan: Plan) -> Run<F64> {
  population = 2 + plan.extra_points
  max_calls = plan.spare_calls.map(calls => Size(population + calls))
  tolerance = if plan.is_loose { 1e300 } else { 0.01 }
  nested.sample(
    Settings { dimensions, seed, population, tolerance, sweeps: 1, max_calls },
    uniforms => uniforms.first() else 0.0,
    x => staircase(levels, x),
  )
}

test "whatever is merged, a side with parameters is only compared if its score changed" (
  levels: FewScores,
  dimensions: UpTo2,
  first_seed: u32,
  plans: Plans,
) {
  merged = nested.merge(List.filled_by(plans.size, at => {
    on_staircase(levels, dimensions, Int(first_seed) + at, plans[at])
  }))

  score = merged.draws[0].score
  if merged.draws.any(draw => draw.score != score) { return }

  if dimensions == 0 and score != nested.impossible {
    expect nested.compare(merged, fixed()) succeeds
    expect nested.compare(fixed(), merged) succeeds
  } else {
    expect nested.compare(merged, fixed()) fails Unfinished { .. }
    expect nested.compare(fixed(), merged) fails Unfinished { .. }
  }
}

// Its log evidence is 0, with no error.
fn baseline() -> Run<F64> { nested.sample(small(0, seed: -1), _ => 0.5, _ => 0.0) }

// It's above 0 on a 5,000th of the line, and its log evidence is 86.9.
fn spire(x: F64) -> F64 { 100.0 - 1e6 * (x - 0.7).abs() }

// What a run sees if it misses the spire. None of them gets above 3.
type Ground = floor | ledges | hump

fn Ground.score(self, x: F64) -> F64 {
  match self {
    :floor => 0.0
    :ledges => -(4.0 * x).floor()
    :hump => hump(x)
  }
}

test "a run that missed a spire doesn't vouch for one that was cut short on its way up" {
  (ground, stop) = each((Ground.floor, Stop.flat_start), (:ledges, :plateau), (:hump, :converged))
  few = Settings { dimensions: 1, seed: 1, population: 10, sweeps: 1 }
  many = Settings { dimensions: 1, seed: 2, population: 10_000, max_calls: 10_000 }
  runs =
    [few, many].map(settings => { on_unit_line(settings, x => max(spire(x), ground.score(x))) })

  expect runs[0].endings[0].stop == stop
  merged = nested.merge(runs)
  expect 10.0 < merged.log_evidence < 86.9 - 10.0 * merged.error
  expect nested.compare(merged, baseline()) fails Unfinished { stop: :out_of_calls }
  expect nested.compare(baseline(), merged) fails Unfinished { stop: :out_of_calls }
}

// A scout has no limit on calls, but seldom finds the spire. A crowd mostly finds it, but has few
// calls to climb.
type Party = scout | crowd(u8)
type Parties = List<Party> where 1 <= it.size <= 4

test "whatever is merged, a comparison never leaves out a spire that a run has found" (
  ground: Ground,
  parties: Parties,
  first_seed: u32,
) {
  merged = nested.merge(List.filled_by(parties.size, at => {
    seed = Int(first_seed) + at
    settings = match parties[at] {
      :scout => Settings { dimensions: 1, seed, population: 20, sweeps: 2 }
      :crowd(spare) => Settings { dimensions: 1, seed, population: 5000, max_calls: 5000 + spare }
    }

    on_unit_line(settings, x => max(spire(x), ground.score(x)))
  }))

  other = baseline()
  comparison = nested.compare(merged, other) catch e {
    // A refusal gives the reason of a run that didn't finish.
    expect e.stop is :flat_start | :no_fit | :stuck | :out_of_calls
    expect merged.endings.any(ending => ending.stop == e.stop)
    return
  }

  expect merged.draws.all(draw => draw.score < 20.0) or comparison.log_bayes_factor > 80.0
}

fn run_on_humps(settings: Settings) -> Run<F64> {
  nested.sample(settings, uniforms => uniforms.sum(hump), score => score)
}

test "a run that got a little higher on the same hump before it was cut short isn't refused" {
  dimensions = each(1, 4)
  settings = Settings { ..small(dimensions), population: 50 }
  finished = run_on_humps(settings)
  max_calls = Size(finished.endings[0].calls)
  higher = List
    .filled_by(20, at => run_on_humps(Settings { ..settings, seed: 2 + at, max_calls }))
    .filter(run => not run.is_converged() and run.endings[0].best > finished.endings[0].best)

  expect not higher.is_empty()
  for run in higher {
    expect nested.compare(nested.merge([finished, run]), baseline()) succeeds
  }
}

// The log evidence is 4.62, and the broad peak tops out at 13.84.
test "a run that was cut short just after it reached a hidden peak passes for luck" {
  set_time_limit(120s)
  finished = Model.spike.run(Settings { dimensions: 10, seed: 3 })
  cut_short = Model.spike.run(Settings { dimensions: 10, seed: 8, max_calls: 1_500_000 })
  expect finished.is_converged() and finished.endings[0].best.to_fixed(2) == "13.45"
  expect cut_short.endings[0].stop == :out_of_calls
  expect cut_short.endings[0].best.to_fixed(2) == "18.63"

  merged = nested.merge([finished, cut_short])
  expect evidence(merged) == "-0.01 ± 0.09"
  expect nested.compare(merged, baseline()).log_bayes_factor == merged.log_evidence
}
