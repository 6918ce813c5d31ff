// When a run stops, and the reason that it gives. Peaks out of reach are in unreachable.tests.
import nested { Settings }
import ./checks { expect_compared, expect_evidence, expect_refused, expect_rules }
import ./models { Model, UpTo12, hump, on_unit_line, small, staircase }

test "a run converges as soon as the remaining evidence is below its tolerance" {
  tolerance = each(1.0, 0.01, 1e-4)
  run = on_unit_line(Settings { ..small(1), tolerance }, hump)
  ending = run.endings[0]
  expect ending.stop == :converged and 0.9 * tolerance < ending.remaining < tolerance

  // Work the estimate out again from the draws, of which the last 100 were live.
  retired = run.draws[..run.draws.size - 100]
  var volume = 1.0, evidence = 0.0
  for draw in retired {
    evidence += draw.score.exp() * volume * (1.0 - (-0.01).exp())
    volume *= (-0.01).exp()
  }

  best = run.draws[run.draws.size - 1].score
  expect (best.exp() * volume / evidence).is_near(ending.remaining, 1e-9 * tolerance)
}

test "a flat top is a plateau, and its evidence is counted" {
  run = on_unit_line(small(1), x => if x < 0.3 { 2.0 } else { nested.impossible })
  expect run.endings[0].stop == :plateau and not run.is_converged()
  expect_evidence(run, 2.0 + 0.3.ln())
}

test "a model with no parameters has its fit as its evidence" {
  run = nested.sample(small(0), _ => "fixed", _ => -4.5)
  expect run.endings[0].stop == :plateau
  expect run.log_evidence == -4.5 and run.error == 0.0
  expect_rules(run)
}

test "a tie that comes after some points have retired is a plateau" {
  run = Model.stairs.run(Settings { dimensions: 1, seed: 1 })
  expect run.endings[0].stop == :plateau and "{run}".starts_with("log evidence 13.18 ± 0.07,")
  expect_compared(run)
}

test "it's a plateau even if only impossible points have retired" {
  run = on_unit_line(Settings { dimensions: 1, seed: 1 }, x => if x < 0.5 {
    -1e30
  } else {
    nested.impossible
  })

  expect run.endings[0].stop == :plateau
  expect_compared(run)
}

test "a constant score is a plateau with no dimensions, and a flat start with one" {
  (max_calls, tolerance): (Size?, F64) = each((none, 0.01), (500, 0.01), (none, 1e300))
  settings = Settings { dimensions: 0, seed: 100, max_calls, tolerance }
  level = nested.sample(settings, _ => 0.0, _ => -2.0)
  expect level.endings[0].stop == :plateau and level.log_evidence == -2.0 and level.error == 0.0
  expect_compared(level)

  flat = nested.sample(Settings { ..settings, dimensions: 1 }, _ => 0.0, _ => -2.0)
  expect flat.endings[0].stop == :flat_start and flat.log_evidence == -2.0 and flat.error == 0.0
  expect flat.draws == level.draws and flat.endings[0].calls == level.endings[0].calls
  expect_refused(flat, :flat_start)
}

test "first points that are all impossible aren't a flat start" {
  run = on_unit_line(Settings { dimensions: 2, seed: 1 }, _ => nested.impossible)
  expect run.endings[0].stop == :no_fit
}

test "a run says so if nothing fits" {
  run = on_unit_line(small(1), _ => nested.impossible)
  expect run.endings[0].stop == :no_fit and not run.is_converged()
  expect run.log_evidence == nested.impossible and run.error == F64.infinity()
  expect_rules(run)
}

test "a run is stuck if its best point has nothing like it nearby" {
  var first: F64? = none
  run = on_unit_line(small(1), x => {
    if first is none { first = x }
    if first == x { 1.0 } else { 0.0 }
  })

  expect run.endings[0].stop == :stuck and not run.is_converged()
  expect run.draws.size == 100
  expect_rules(run)
}

test "a fit whose average is infinite ends without converging" {
  run = on_unit_line(Settings { dimensions: 1, seed: 1, population: 20 }, x => {
    -2.0 * (1.0 - x).ln()
  })

  expect run.endings[0].stop == :stuck
  expect_rules(run)
}

test "a run stops at max_calls exactly, even partway through replacing a tie" {
  max_calls = each(100, 101, 150, 3000)
  var calls = 0
  run = on_unit_line(Settings { ..small(1), max_calls }, x => {
    calls += 1
    if x < 0.5 { hump(x) } else { nested.impossible }
  })

  expect run.endings[0].stop == :out_of_calls and not run.is_converged()
  expect calls == max_calls and run.endings[0].calls == max_calls
  expect_evidence(run, 0.0)
}

test "a run that needs just max_calls converges, and one call fewer doesn't" {
  free = on_unit_line(small(1), hump)
  calls = free.endings[0].calls
  just_enough = on_unit_line(Settings { ..small(1), max_calls: calls }, hump)
  expect just_enough.is_converged() and just_enough.draws == free.draws
  expect not on_unit_line(Settings { ..small(1), max_calls: calls - 1 }, hump).is_converged()
}

test "a model that samples another has a limit of its own" {
  inner = Settings { dimensions: 1, seed: 1, population: 2, max_calls: 3 }
  var calls = 0
  run = nested.sample(
    Settings { ..small(1), max_calls: 150 },
    uniforms => uniforms[0],
    x => {
      calls += 1
      expect on_unit_line(inner, hump).endings[0].stop == :out_of_calls
      hump(x)
    },
  )

  expect run.endings[0].stop == :out_of_calls and run.endings[0].calls == 150 and calls == 150
}

type Levels = List<F64> where 1 <= it.size <= 8

test "any staircase of scores keeps the rules" (
  levels: Levels,
  seed: Int,
  extra: UpTo12,
  spare: u8?,
) {
  population = 2 + extra
  max_calls = spare.map(calls => Size(population + calls))
  run = on_unit_line(
    Settings { dimensions: 1, seed, population, max_calls },
    x => staircase(levels, x),
  ) catch e {
    expect e.score.is_nan() or e.score == F64.infinity()
    return
  }

  expect_rules(run)
  ending = run.endings[0]
  expect not ending.remaining.is_nan()
  expect not run.is_converged() or ending.remaining < 0.01

  // An average is between the least and the most that it's taken over.
  (worst, best) = (run.draws[0].score, run.draws[run.draws.size - 1].score)
  expect worst - 1e-9 <= run.log_evidence <= best + 1e-9
}
