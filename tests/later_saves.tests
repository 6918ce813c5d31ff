// Merging a list that has a seed twice, with `merge` or `merge_each`: it uses that seed's latest
// save, or is refused.
import nested { Settings }
import ./checks { evidence, expect_same, expect_stuck, reloaded }
import ./models {
  Drawn, Model, UpTo2, fine_needle, five_dimensions, fixed, hump_run, numbers, plane,
}

test "no run is counted twice" {
  (one, two) = (hump_run(1), hump_run(2))
  expect nested.merge([one, two, one]) == nested.merge([one, two])
  expect nested.merge([nested.merge([one, two]), two]) fails :same_seed(2)
}

// Returns one run as it was at 100,000 calls, at 200,000 and at its end.
fn three_saves() -> (Drawn, Drawn, Drawn) {
  a1 = Model.bell.run(Settings { ..five_dimensions, max_calls: 100_000 })
  a2 = Model.bell.carry_on(a1, max_calls: 200_000)
  a = Model.bell.carry_on(a2)
  expect a1.draws.size == 1851 and a2.draws.size == 2806 and a.endings[0].calls == 1_333_558
  (a1, a2, a)
}

fn second_seed() -> Drawn { Model.bell.run(Settings { ..five_dimensions, seed: 2 }) }

test "saves of one run merge to the latest, in any order" {
  (a1, a2, a) = three_saves()
  expect evidence(a) == "-0.04 ± 0.15" and a.draws.size == 9289 and a.is_converged()
  for runs in [[a1, a2, a], [a1, a, a2], [a2, a1, a], [a2, a, a1], [a, a1, a2], [a, a2, a1]] {
    expect_same(nested.merge(runs), a)
  }

  expect_same(nested.merge([a, reloaded(a)]), a)
}

test "the endings are in the order of the runs that are used" {
  (a1, _, a) = three_saves()
  b = second_seed()
  merged = nested.merge([a1, b, a])
  expect evidence(merged) == "-0.12 ± 0.10" and merged.draws.size == 18_660
  expect merged.endings == b.endings + a.endings
  expect_same(merged, nested.merge([b, a]))
  for runs in [[a, b, a1], [a, b, a]] { expect nested.merge(runs).endings == a.endings + b.endings }
}

test "every save of two runs is read back and merged" {
  var texts = List<Text>()
  for seed in [1, 2] {
    var run = Model.bell.run(Settings { ..five_dimensions, seed, max_calls: 100_000 })
    texts.push(nested.save(run))
    while not run.is_converged() {
      run = Model.bell.carry_on(run, max_calls: run.endings[0].calls + 100_000)
      texts.push(nested.save(run))
    }
  }

  expect texts.size == 28
  merged = nested.merge(texts.map(text => nested.load(text, numbers)))
  expect evidence(merged) == "-0.12 ± 0.10" and merged.draws.size == 18_660
  expect merged.endings.size == 2
  expect nested.compare(merged, reloaded(merged)).log_bayes_factor == 0.0
}

test "a merge that leaves one run is carried on, or merged again, as that run" {
  (a1, a2, a) = three_saves()
  merged = nested.merge([a2, a1])
  expect merged.endings.map(ending => ending.stop) == [:out_of_calls] and merged.draws.size == 2806

  further = Model.bell.carry_on(merged)
  expect further.endings[0].calls - merged.endings[0].calls == 1_133_558
  expect_same(further, a)
  expect_same(nested.merge([merged, a]), a)
}

test "a later save that's out of calls is used in place of one that converged" {
  converged = Model.spike.run(Settings { dimensions: 10, seed: 3 })
  expect converged.is_converged() and converged.endings[0].calls == 1_319_474

  merged = nested.merge([converged, Model.spike.carry_on(converged, 1e-6, 2_000_000)])
  expect merged.endings.map(ending => ending.stop) == [:out_of_calls]
  expect merged.draws.size == 12_578
  expect nested.compare(merged, converged) fails nested.Unfinished { stop: :out_of_calls }
}

test "a later save that's stuck is used in place of one that converged" {
  set_time_limit(120s)
  converged = fine_needle.run(plane)
  stuck = fine_needle.carry_on(reloaded(converged), 1e-6)
  alone = nested.merge([converged, stuck])
  expect_same(alone, stuck)
  expect_stuck(alone)

  merged = nested.merge([converged, stuck, fine_needle.run(Settings { ..plane, seed: 2 })])
  reasons = "1 of 2 stopped because a search for a better point couldn't move, 1 of 2 converged"
  expect "{merged}" == "log evidence -0.07 ± 0.19, {reasons}" and merged.draws.size == 42_861
  expect nested.compare(merged, fixed()) succeeds
}

test "between saves with equal calls, the tightest tolerance is used" {
  loose = Model.stairs.run(Settings { dimensions: 1, seed: 1, tolerance: 20.0 })
  tight = Model.stairs.carry_on(loose, 0.01)
  expect loose.is_converged() and tight.endings[0].stop == :plateau and tight.draws.size == 1247
  expect loose.endings[0].calls == 60_041 and tight.endings[0].calls == 60_041
  for runs in [[loose, tight], [tight, loose]] { expect_same(nested.merge(runs), tight) }
}

test "a seed that's inside a larger merge, and different dimensions, are still refused" {
  (a1, _, a) = three_saves()
  both = nested.merge([a, second_seed()])
  for runs in [[both, a1], [a1, both], [both, a], [both, both]] {
    expect nested.merge(runs) fails :same_seed(1)
  }

  // That holds even of a run with the same seed and fewer calls.
  for seed in [2, 1] {
    line = Model.bell.run(Settings { dimensions: 1, seed, max_calls: 1000 })
    expect nested.merge([a1, a, line]) fails :different_dimensions
  }
}

const ten_points = Settings { dimensions: 2, seed: 7, population: 10 }

test "a run that's carried on takes the place of its earlier self in a merge" {
  run = Model.bell.run(Settings { ..ten_points, max_calls: 300 })
  further = Model.bell.carry_on(run)
  expect_same(nested.merge([run, further]), further)
}

test "between saves with equal calls and tolerances, the first is used" {
  free = Model.bell.run(ten_points)
  limited = Model.bell.carry_on(free, max_calls: 1_000_000)
  expect free.endings[0].calls == limited.endings[0].calls and free != limited
  expect_same(nested.merge([free, limited]), free)
  expect_same(nested.merge([limited, free]), limited)
}

test "a run that has the latest one's seed but draws of its own is refused, and not lost" {
  run = Model.bell.run(ten_points)
  other = each(
    Model.bell.run(Settings { ..ten_points, population: 11 }),
    Model.bell.run(Settings { ..ten_points, sweeps: 1 }),
    // These are the same first points, with other scores.
    Model.flat.run(ten_points),
  )

  for runs in [[run, other], [other, run]] { expect nested.merge(runs) fails :same_seed(7) }
}

test "a run with other settings is passed over if the latest has all its points" {
  run = Model.bell.run(ten_points)
  first_points = Model.bell.run(Settings { ..ten_points, population: 4, sweeps: 1, max_calls: 4 })
  expect_same(nested.merge([first_points, run]), run)

  // Both searches land on one number from the generator, but the trio has made a point before it.
  pair =
    Model.stairs.run(Settings { dimensions: 1, seed: 2, population: 2, sweeps: 3, max_calls: 5 })
  trio =
    Model.stairs.run(Settings { dimensions: 1, seed: 2, population: 3, sweeps: 2, max_calls: 6 })
  expect pair.draws.size == 3 and trio.draws.size == 4
  expect_same(nested.merge([pair, trio]), trio)
}

// With few choices, saves often tie in calls and in tolerance. No `more_calls` means no limit.
data SavePlan {
  seed: UpTo2,
  more_calls: UpTo2?,
  tightening: UpTo2,
  is_read_back: Bool,
  is_merged: Bool,
}

type SavePlans = List<SavePlan> where 1 <= it.size <= 8

fn SavePlan.make(self, model: Model, dimensions: Size) -> Drawn {
  var run = model.run(Settings {
    dimensions,
    seed: @seed,
    population: 3 + @seed,
    tolerance: 20.0 / F64(10.pow(@tightening)),
    sweeps: 1,
    max_calls: @more_calls.map(more => Size(5 + 30 * more)),
  })

  if @is_read_back { run = reloaded(run) }
  if @is_merged { nested.merge([run]) } else { run }
}

// Picks each seed's latest save as the owner would by hand.
fn picked_by_hand(runs: [Drawn]) -> List<Drawn> {
  ranked = List.filled_by(runs.size, at => at).sorted_by(at => {
    (-runs[at].endings[0].calls, runs[at].endings[0].settings.tolerance, at)
  })

  var seeds = Set<Int>(), picked = List<Int>()
  for at in ranked {
    seed = runs[at].endings[0].settings.seed
    if not seeds.has(seed) { picked.push(at) }
    seeds.add(seed)
  }

  picked.sorted().map(at => runs[at])
}

test "any saves merge as the latest ones do, whatever larger merge is beside them" (
  model: Model,
  dimensions: UpTo2,
  plans: SavePlans,
  has_merge: Bool,
) {
  var beside = List<Drawn>()
  if has_merge {
    beside.push(nested.merge([8, 9].map(seed => {
      model.run(Settings { dimensions, seed, population: 3, max_calls: 20 })
    })))
  }

  runs = plans.map(plan => plan.make(model, dimensions))
  expect_same(nested.merge(beside + runs), nested.merge(beside + picked_by_hand(runs)))
}

test "a save with fewer calls changes nothing, wherever it's added" (
  model: Model,
  dimensions: UpTo2,
  plans: SavePlans,
  which: u8,
  cut: u8,
  tightening: UpTo2,
) {
  runs = plans.map(plan => plan.make(model, dimensions))
  ending = runs[which % runs.size].endings[0]
  spare = ending.calls - ending.settings.population
  if spare == 0 { return }

  tolerance = 20.0 / F64(10.pow(tightening))
  max_calls = Size(ending.calls - 1 - cut % spare)
  earlier = model.run(Settings { ..ending.settings, tolerance, max_calls })
  merged = nested.merge(runs)
  for at in 0..=runs.size {
    var more = copy runs
    more.insert(at, earlier)
    expect_same(nested.merge(more), merged)
  }
}

data Stranger { model: Model, seed: UpTo2, extra: UpTo2, sweeps: UpTo2, more_calls: u8 }
type Strangers = List<Stranger> where 1 <= it.size <= 4

test "whatever runs share a seed, a merge has every draw or is refused" (strangers: Strangers) {
  runs = strangers.map(one => {
    population = 2 + one.extra
    max_calls = Size(population + Int(one.more_calls))
    one.model.run(Settings {
      dimensions: 1,
      seed: one.seed,
      population,
      sweeps: 1 + one.sweeps,
      max_calls,
    })
  })

  picked = picked_by_hand(runs)
  is_whole = runs.all(run => {
    seed = run.endings[0].settings.seed
    latest = picked.first_where(own => own.endings[0].settings.seed == seed) else panic("picked")
    run.draws.all(draw => latest.draws.any(own => {
      own.parameters == draw.parameters and own.score == draw.score
    }))
  })

  if is_whole {
    expect_same(nested.merge(runs), nested.merge(picked))
  } else {
    expect nested.merge(runs) fails :same_seed(_)
  }
}

// Expects the very merge that the whole list gives, or a refusal of the same kind.
fn expect_same_one_by_one(runs: [Drawn]) {
  merged = nested.merge(runs) catch reason {
    match reason {
      :same_seed(_) => expect nested.merge_each(runs, run => run) fails :same_seed(_)
      :no_runs => expect nested.merge_each(runs, run => run) fails :no_runs
      :different_dimensions =>
        expect nested.merge_each(runs, run => run) fails :different_dimensions
    }

    return
  }

  expect_same(nested.merge_each(runs, run => run), merged)
}

test "any saves merge the same when they're read one by one" (
  model: Model,
  dimensions: UpTo2,
  plans: SavePlans,
) {
  expect_same_one_by_one(plans.map(plan => plan.make(model, dimensions)))
}

test "saves that are read one by one are merged or refused as a list is, whatever is among them" {
  set_time_limit(120s)
  line = Settings { dimensions: 1, seed: 2, population: 3, sweeps: 2 }
  whole = Model.stairs.run(line)
  other_seed = Model.stairs.run(Settings { ..line, seed: 3 })
  choices = [
    whole,
    Model.stairs.carry_on(whole, max_calls: 1000),
    Model.stairs.run(Settings { ..line, max_calls: 3 }),
    // This has more calls than the save above and lacks a point of it. The whole run has them all.
    Model.stairs.run(Settings { ..line, population: 2, sweeps: 3, max_calls: 5 }),
    Model.bell.run(line),
    Model.stairs.run(Settings { ..line, dimensions: 2, max_calls: 3 }),
    other_seed,
    nested.merge([whole, other_seed]),
    nested.merge([other_seed, Model.stairs.run(Settings { ..line, seed: 4 })]),
  ]

  expect nested.merge([choices[2], choices[3]]) fails :same_seed(2)
  expect nested.merge([choices[2], choices[3], whole]) == whole

  // This tries every list of up to four.
  var lists: List<List<Drawn>> = [[]]
  for size in 0..=4 {
    for runs in lists { expect_same_one_by_one(runs) }
    if size < 4 {
      lists = lists.flat_map(runs => choices.map(run => runs + [run]))
    }
  }
}

type Unreadable { source: Int }

test "sources are read once each and in order, until one fails" {
  run = Model.bell.run(ten_points)
  var seen = List<Int>()
  expect nested.merge_each([7, 8, 9, 10], source => {
    seen.push(source)
    if source == 9 { fail Unreadable { source } }
    run
  }) fails Unreadable { source: 9 }

  expect seen == [7, 8, 9]
}
