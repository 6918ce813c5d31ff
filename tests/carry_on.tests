// Carrying a run on. However it's stopped, saved and read back in between, it's the run that one go
// would make.
import nested { BadScore, CarryOnError, Settings, Stop }
import ./checks { evidence, expect_same, expect_stuck, live_ones_share_a_number, reloaded }
import ./models {
  Diverged, Drawn, Model, Trial, UpTo3, far_tail, fine_needle, five_dimensions, fixed, numbers,
  plane,
}

test "a run that was out of calls goes on from the very next call" {
  first = Model.bell.run(Settings { ..five_dimensions, max_calls: 100_000 })
  expect first.endings[0].stop == :out_of_calls and first.draws.size == 1851

  one_more = Model.bell.carry_on(first, max_calls: 100_001)
  expect one_more.endings[0].calls == 100_001 and one_more.draws.size == 1852

  rest = Model.bell.carry_on(first)
  expect rest.is_converged() and evidence(rest) == "-0.04 ± 0.15"
  expect rest.draws.size == 9289 and rest.endings[0].calls == 1_333_558
  expect_same(rest, Model.bell.run(five_dimensions))
}

test "a run that converged too soon goes further at a tighter tolerance" {
  set_time_limit(120s)
  settings = Settings { dimensions: 10, seed: 3 }
  early = Model.spike.run(settings)
  expect early.is_converged() and evidence(early) == "0.06 ± 0.13"
  expect early.endings[0].calls == 1_319_474

  partway = Model.spike.carry_on(early, 1e-6, 2_000_000)
  expect partway.endings[0].stop == :out_of_calls and partway.draws.size == 12_578
  expect nested.compare(partway, early) fails nested.Unfinished { stop: :out_of_calls }

  whole = Model.spike.carry_on(partway, 1e-6)
  expect whole.is_converged() and evidence(whole) == "4.39 ± 0.25"
  expect whole.draws.size == 25_923 and whole.endings[0].calls == 6_199_844
  expect_same(whole, Model.spike.run(Settings { ..settings, tolerance: 1e-6 }))
}

test "a level population that had converged is a plateau at a tighter tolerance" {
  plateau = Model.stairs.run(Settings { dimensions: 1, seed: 1 })
  loose = Model.stairs.run(Settings { dimensions: 1, seed: 1, tolerance: 20.0 })
  expect loose.is_converged() and loose.draws == plateau.draws

  tight = Model.stairs.carry_on(loose, 0.01)
  expect tight.endings[0].stop == :plateau and tight.endings[0].calls == loose.endings[0].calls
  expect_same(tight, plateau)
}

test "a run that could go no further only gets new settings" {
  (model, dimensions, stop) = each(
    (Model.flat, 0, Stop.plateau),
    (:flat, 1, :flat_start),
    (:nowhere, 2, :no_fit),
    (:stairs, 1, :plateau),
    (:pole, 1, :stuck),
  )

  settings = Settings { dimensions, seed: 1, population: 20 }
  run = model.run(settings)
  max_calls = each(none, some(Size(run.endings[0].calls)))
  further = model.carry_on(run, 1e-6, max_calls)
  expect run.endings[0].stop == stop and further.endings[0].stop == stop
  expect further.endings[0].calls == run.endings[0].calls
  expect_same(further, model.run(Settings { ..settings, tolerance: 1e-6, max_calls }))
}

test "a run that never got going reads back, and stays as it is when it's carried on" {
  (model, dimensions, stop) =
    each((Model.flat, 0, Stop.plateau), (:flat, 1, :flat_start), (:nowhere, 2, :no_fit))

  run = reloaded(model.run(Settings { dimensions, seed: 1 }))
  if stop == :no_fit {
    expect run.log_evidence == nested.impossible and run.error == F64.infinity()
  }

  ending = model.carry_on(run, 1e-6).endings[0]
  expect ending.settings.tolerance == 1e-6 and ending.stop == stop and ending.calls == 500
}

fn refusal(run: Drawn, tolerance: F64, max_calls: Size?) -> CarryOnError? {
  _ = nested.carry_on(
    run,
    numbers,
    _ => panic("it was scored"),
    tolerance,
    max_calls,
  ) catch CarryOnError(reason) {
    return reason
  }

  none
}

test "a merge, a looser tolerance and too few calls are refused, in that order" {
  run = Model.bell.run(Settings { ..five_dimensions, max_calls: 100_000 })
  merged =
    nested.merge([run, Model.bell.run(Settings { ..five_dimensions, seed: 2, max_calls: 500 })])
  expect refusal(merged, 0.01, none) == :merged
  expect refusal(merged, 0.1, 99_999) == :merged
  expect refusal(run, 0.1, none) == :looser_tolerance(0.01)
  expect refusal(run, F64.infinity(), none) == :looser_tolerance(0.01)
  expect refusal(run, 0.1, 99_999) == :looser_tolerance(0.01)
  expect refusal(run, 0.01, 99_999) == :too_few_calls(100_000)
  expect refusal(run, 0.01, 0) == :too_few_calls(100_000)
  expect_same(Model.bell.carry_on(run, 0.01, 100_000), run)
}

expect "{CarryOnError.merged}" == "a merge of several runs can't be carried on"

expect "{CarryOnError.looser_tolerance(0.01)}"
  == "the tolerance is looser than the run's own, which is 0.01"

expect "{CarryOnError.too_few_calls(500)}"
  == "max_calls is below the 500 calls that the run has already made"

const cut_at_300 = Settings { dimensions: 2, seed: 7, population: 10, max_calls: 300 }

test "a merge of one run is carried on as that run" {
  run = Model.bell.run(cut_at_300)
  expect_same(Model.bell.carry_on(nested.merge([run])), Model.bell.carry_on(run))
}

fn diverge(_at: List<F64>) -> F64 { fail Diverged {} }

test "a run is still good after the model fails while it's carried on" {
  run = Model.bell.run(cut_at_300)
  expect nested.carry_on(run, numbers, diverge, 0.01) fails Diverged {}
  expect nested.carry_on(run, numbers, _ => F64.nan(), 0.01) fails BadScore { .. }
  expect_same(Model.bell.carry_on(run), Model.bell.run(Settings { ..cut_at_300, max_calls: none }))
}

test "a run in pieces scores the very points that it would in one go, in the same order" {
  var whole = List<List<F64>>(), pieces = List<List<F64>>()
  _ = nested.sample(
    Settings { ..cut_at_300, max_calls: 1000 },
    numbers,
    at => noted(at, edit whole),
  )

  var run = nested.sample(cut_at_300, numbers, at => noted(at, edit pieces))
  for max_calls in 307..=1000 by 7 {
    run = nested.carry_on(run, numbers, at => noted(at, edit pieces), 0.01, max_calls)
  }

  expect whole.size == 1000 and pieces == whole
}

fn noted(at: [F64], edit scored: List<List<F64>>) -> F64 {
  scored.push(at)
  Model.mesa.score(at)
}

test "a run ends the same if it's saved at every 100,000 calls" {
  settings = five_dimensions
  var run = Model.bell.run(Settings { ..settings, max_calls: 100_000 })
  while not run.is_converged() {
    run = Model.bell.carry_on(reloaded(run), max_calls: run.endings[0].calls + 100_000)
  }

  expect run.endings[0].calls == 1_333_558
  expect_same(run, Model.bell.run(Settings { ..settings, max_calls: 1_400_000 }))
}

test "a run that's carried on by one call at a time is always the run of that limit" {
  set_time_limit(120s)
  settings = Settings { dimensions: 1, seed: 1, population: 5, max_calls: 5 }
  var run = Model.bell.run(settings)
  while not run.is_converged() {
    max_calls = Size(run.endings[0].calls + 1)
    run = Model.bell.carry_on(reloaded(run), max_calls: max_calls)
    expect_same(run, Model.bell.run(Settings { ..settings, max_calls }))
  }

  expect run.endings[0].calls == 6462 and run.draws.size == 36 and evidence(run) == "1.05 ± 0.50"
}

test "a run goes on from partway through replacing a tie" {
  settings = Settings { dimensions: 1, seed: 1 }
  first = Model.stairs.run(Settings { ..settings, max_calls: 1000 })
  expect first.draws.size == 508 and first.layers[0].count == 71

  run = Model.stairs.carry_on(reloaded(first))
  expect run.endings[0].stop == :plateau and evidence(run) == "13.18 ± 0.07"
  expect run.draws.size == 1247 and run.endings[0].calls == 60_041
  expect_same(run, Model.stairs.run(settings))
}

// A piece with no `more_calls` has no limit.
data Piece { more_calls: u8?, tightening: UpTo3, is_saved: Bool }
type Pieces = List<Piece> where it.size <= 8

test "any run in any pieces is the run that one go makes" (
  model: Model,
  dimensions: UpTo3,
  seed: Int,
  extra: UpTo3,
  pieces: Pieces,
) {
  population = 2 + 2 * extra
  var settings = Settings {
    dimensions,
    seed,
    population,
    tolerance: 20.0,
    sweeps: 1,
    max_calls: population,
  }

  var run = model.run(settings)
  for piece in pieces {
    tolerance = settings.tolerance / F64(3.pow(piece.tightening))
    max_calls = piece.more_calls.map(more => Size(run.endings[0].calls + more))
    settings = Settings { ..settings, tolerance, max_calls }
    run = model.carry_on(if piece.is_saved { reloaded(run) } else { run }, tolerance, max_calls)
    expect_same(run, model.run(settings))
  }
}

test "a run that gets stuck does so after the same calls, wherever its last search is cut" {
  settings = Settings { dimensions: 1, seed: 1, population: 5, sweeps: 1 }
  whole = Model.pole.run(settings)
  calls = whole.endings[0].calls
  expect whole.endings[0].stop == :stuck
  for max_calls in calls - 100..=calls {
    expect_same(
      Model.pole.carry_on(reloaded(Model.pole.run(Settings { ..settings, max_calls }))),
      whole,
    )
  }
}

test "a run that's saved on its way to a far tail gets stuck just as it does in one go" {
  set_time_limit(120s)
  first = far_tail.run(Settings { ..plane, max_calls: 100_000 })
  expect first.endings[0].stop == :out_of_calls and first.draws.size == 1801

  run = nested.carry_on(reloaded(first), numbers, at => far_tail.score(at), 0.01)
  expect_stuck(run)
  expect_same(run, far_tail.run(plane))
  expect_same(nested.carry_on(reloaded(run), numbers, _ => panic("it was scored"), 0.01), run)
}

// A run's draws, calls and `remaining`.
fn figures(run: Drawn) -> (Int, Int, F64) {
  (run.draws.size, run.endings[0].calls, run.endings[0].remaining)
}

test "a run that was already stuck keeps its estimate of what remains, whichever the cause" {
  set_time_limit(120s)
  (dimensions, shares_a_number, expected) = each(
    (1, false, (14_397, 5_485_162, 1.5831846557588993e50)),
    (2, true, (19_660, 5_671_072, 37081.969518468286)),
  )

  run = far_tail.run(Settings { dimensions, seed: 1 })
  expect run.endings[0].stop == :stuck and figures(run) == expected
  expect live_ones_share_a_number(run) == shares_a_number

  further = nested.carry_on(reloaded(run), numbers, _ => panic("it was scored"), 1e-6)
  expect further.endings[0].stop == :stuck and figures(further) == expected
}

test "a run that converged gets stuck at a tighter tolerance, just as it does in one go" {
  set_time_limit(120s)
  converged = fine_needle.run(plane)
  expect converged.is_converged() and converged.draws.size == 20_913
  expect nested.compare(converged, fixed()) succeeds

  stuck = fine_needle.carry_on(reloaded(converged), 1e-6)
  expect_stuck(stuck)
  expect figures(stuck) == (21_884, 11_876_733, 0.0014207733547770664)
  expect_same(stuck, fine_needle.run(Settings { ..plane, tolerance: 1e-6 }))
}

test "a run near the limit of an F64 goes on from any save as it does in one go" (
  trial: Trial,
  tightening: UpTo3,
  more_calls: u16?,
) {
  landscape = trial.landscape()
  settings = trial.settings(tightening)
  max_calls = more_calls.map(more => Size(settings.population + more))
  first = reloaded(landscape.run(Settings { ..settings, max_calls }))
  run = nested.carry_on(first, numbers, at => landscape.score(at), 1e-30)
  expect_same(reloaded(run), landscape.run(Settings { ..settings, tolerance: 1e-30 }))
}
