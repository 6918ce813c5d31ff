import nested { Run, Settings, Stop, Unfinished }
import ./checks { evidence }
import ./models { Model, hump, on_unit_line, small }

// Its log evidence is 0, with no error.
fn baseline() -> Run<F64> { nested.sample(small(0, seed: -1), _ => 0.5, _ => 0.0) }

// It's above 0 on a 5,000th of the line, and its log evidence is 86.9.
fn spire(x: F64) -> F64 { 100.0 - 1e6 * (x - 0.7).abs() }

// What a run sees if it misses the spire. None of them gets above 3.
type Ground = floor | ledges | hump

fn Ground.score(self, x: F64) -> F64 {
  match self {
    :floor => 0.0
    :ledges => -(4.0 * x).floor()
    :hump => hump(x)
  }
}

test "a run that missed a spire doesn't vouch for one that was cut short on its way up" {
  (ground, stop) = each((Ground.floor, Stop.flat_start), (:ledges, :plateau), (:hump, :converged))
  few = Settings { dimensions: 1, seed: 1, population: 10, sweeps: 1 }
  many = Settings { dimensions: 1, seed: 2, population: 10_000, max_calls: 10_000 }
  runs =
    [few, many].map(settings => { on_unit_line(settings, x => max(spire(x), ground.score(x))) })

  expect runs[0].endings[0].stop == stop
  merged = nested.merge(runs)
  expect 10.0 < merged.log_evidence < 86.9 - 10.0 * merged.error
  expect nested.compare(merged, baseline()) fails Unfinished { stop: :out_of_calls }
  expect nested.compare(baseline(), merged) fails Unfinished { stop: :out_of_calls }
}

// A scout has no limit on calls, but seldom finds the spire. A crowd mostly finds it, but has few
// calls to climb.
type Party = scout | crowd(u8)
type Parties = List<Party> where 1 <= it.size <= 4

test "whatever is merged, a comparison never leaves out a spire that a run has found" (
  ground: Ground,
  parties: Parties,
  first_seed: u32,
) {
  merged = nested.merge(List.filled_by(parties.size, at => {
    seed = Int(first_seed) + at
    settings = match parties[at] {
      :scout => Settings { dimensions: 1, seed, population: 20, sweeps: 2 }
      :crowd(spare) => Settings { dimensions: 1, seed, population: 5000, max_calls: 5000 + spare }
    }

    on_unit_line(settings, x => max(spire(x), ground.score(x)))
  }))

  other = baseline()
  comparison = nested.compare(merged, other) catch e {
    // A refusal gives the reason of a run that didn't finish.
    expect e.stop is :flat_start | :no_fit | :stuck | :out_of_calls
    expect merged.endings.any(ending => ending.stop == e.stop)
    return
  }

  expect merged.draws.all(draw => draw.score < 20.0) or comparison.log_bayes_factor > 80.0
}

fn run_on_humps(settings: Settings) -> Run<F64> {
  nested.sample(settings, uniforms => uniforms.sum(hump), score => score)
}

test "a run that got a little higher on the same hump before it was cut short isn't refused" {
  dimensions = each(1, 4)
  settings = Settings { ..small(dimensions), population: 50 }
  finished = run_on_humps(settings)
  max_calls = Size(finished.endings[0].calls)
  higher = List
    .filled_by(20, at => run_on_humps(Settings { ..settings, seed: 2 + at, max_calls }))
    .filter(run => not run.is_converged() and run.endings[0].best > finished.endings[0].best)

  expect not higher.is_empty()
  for run in higher {
    expect nested.compare(nested.merge([finished, run]), baseline()) succeeds
  }
}

// The log evidence is 4.62, and the broad peak tops out at 13.84.
test "a run that was cut short just after it reached a hidden peak passes for luck" {
  set_time_limit(120s)
  finished = Model.spike.run(Settings { dimensions: 10, seed: 3 })
  cut_short = Model.spike.run(Settings { dimensions: 10, seed: 8, max_calls: 1_500_000 })
  expect finished.is_converged() and finished.endings[0].best.to_fixed(2) == "13.45"
  expect cut_short.endings[0].stop == :out_of_calls
  expect cut_short.endings[0].best.to_fixed(2) == "18.63"

  merged = nested.merge([finished, cut_short])
  expect evidence(merged) == "-0.01 ± 0.09"
  expect nested.compare(merged, baseline()).log_bayes_factor == merged.log_evidence
}
