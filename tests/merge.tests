// Pooling runs that have different seeds. Lists that have a seed twice are in later_saves.tests.
import nested { MergeError, Run, Score, Settings }
import ./checks { expect_evidence, expect_rules }
import ./models { UpTo8, hump, hump_run, on_unit_line, small, staircase }

test "four runs merge into one with four times the population and half the error" {
  runs = List.filled_by(4, hump_run)
  merged = nested.merge(runs)
  expect merged.is_converged() and merged.layers[0].population == 400
  expect (merged.error / runs[0].error).is_near(0.5, 0.05)
  expect_evidence(merged, 0.0)

  kept = merged.draws.map(draw => draw.parameters).sorted()
  expect kept == runs.flat_map(run => run.draws.map(draw => draw.parameters)).sorted()
}

test "merging one run changes nothing" {
  run = hump_run(1)
  merged = nested.merge([run])
  expect merged.draws == run.draws and merged.layers == run.layers
  expect merged.log_evidence == run.log_evidence and merged.error == run.error
}

test "a run that stopped early helps as far as it got, and its reason is kept" {
  early = on_unit_line(Settings { dimensions: 1, seed: 2, population: 30, max_calls: 500 }, hump)
  merged = nested.merge([hump_run(1), early])
  expect merged.layers[0].population == 130
  expect merged.layers[merged.layers.size - 100].population == 100
  expect merged.endings.map(ending => ending.stop) == [:converged, :out_of_calls]
  expect not merged.is_converged()
  expect_evidence(merged, 0.0)
}

test "runs that found no fit still count against the evidence" {
  runs = List.filled_by(200, seed => {
    settings = Settings { dimensions: 1, seed, population: 10 }
    on_unit_line(settings, x => if x < 0.05 { 0.0 } else { nested.impossible })
  })

  merged = nested.merge(runs)
  expect runs.count(run => run.endings[0].stop == :no_fit) > 100
  expect merged.layers[0].population == 2000 and merged.error < 0.12
  expect_evidence(merged, 0.05.ln())
}

test "an empty list is refused, and so are runs that aren't of one model" {
  expect nested.merge(List<Run<F64>>()) fails :no_runs

  other_model = on_unit_line(small(2, seed: 3), hump)
  expect nested.merge([hump_run(1), other_model]) fails :different_dimensions
}

expect "{MergeError.no_runs}" == "there are no runs to merge"
expect "{MergeError.same_seed(7)}" == "two runs have the seed 7, so they aren't independent"

expect "{MergeError.different_dimensions}"
  == "the runs differ in dimensions, so they aren't of one model"

test "runs with ties pool their populations, however they're grouped" (extras: [UpTo8; 3]) {
  runs = List.filled_by(3, seed => {
    settings = Settings { dimensions: 1, seed, population: 2 + extras[seed] }
    on_unit_line(settings, x => if x < 0.2 { nested.impossible } else { (8.0 * x).floor() })
  })

  merged = nested.merge(runs)
  expect_rules(merged)
  expect nested.merge([runs[2], nested.merge([runs[1], runs[0]])]).layers == merged.layers

  // At any score, a run has the population of the next layer that it will retire.
  for layer in merged.layers {
    expect layer.population == runs.sum(run => {
      run.layers.first_where(own => own.score >= layer.score)?.population else 0
    })
  }
}

type Scores = List<Score> where 1 <= it.size <= 8

test "runs on any staircase merge into one that keeps the rules" (
  levels: Scores,
  spares: [u8?; 3],
) {
  runs = List.filled_by(3, seed => {
    population = 2 + seed
    max_calls = spares[seed].map(calls => Size(population + calls))
    on_unit_line(Settings { dimensions: 1, seed, population, max_calls }, x => staircase(levels, x))
  })

  merged = nested.merge(runs)
  expect_rules(merged)

  (worst, best) = (merged.draws[0].score, merged.draws[merged.draws.size - 1].score)
  expect worst - 1e-9 <= merged.log_evidence <= best + 1e-9
}
