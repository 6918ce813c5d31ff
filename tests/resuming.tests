// However a run is stopped, saved, read back and carried on, it's the run that one go would make.
import nested { Settings }
import ./checks { evidence, expect_same, reloaded }
import ./models { Model, UpTo3, five_dimensions, numbers }

test "a run ends the same if it's saved at every 100,000 calls" {
  settings = five_dimensions
  var run = Model.bell.run(Settings { ..settings, max_calls: 100_000 })
  while not run.is_converged() {
    run = Model.bell.carry_on(reloaded(run), max_calls: run.endings[0].calls + 100_000)
  }

  expect run.endings[0].calls == 1_333_558
  expect_same(run, Model.bell.run(Settings { ..settings, max_calls: 1_400_000 }))
}

test "a run that's carried on by one call at a time is always the run of that limit" {
  set_time_limit(120s)
  settings = Settings { dimensions: 1, seed: 1, population: 5, max_calls: 5 }
  var run = Model.bell.run(settings)
  while not run.is_converged() {
    max_calls = Size(run.endings[0].calls + 1)
    run = Model.bell.carry_on(reloaded(run), max_calls: max_calls)
    expect_same(run, Model.bell.run(Settings { ..settings, max_calls }))
  }

  expect run.endings[0].calls == 6462 and run.draws.size == 36 and evidence(run) == "1.05 ± 0.50"
}

test "a run goes on from partway through replacing a tie" {
  settings = Settings { dimensions: 1, seed: 1 }
  first = Model.stairs.run(Settings { ..settings, max_calls: 1000 })
  expect first.draws.size == 508 and first.layers[0].count == 71

  run = Model.stairs.carry_on(reloaded(first))
  expect run.endings[0].stop == :plateau and evidence(run) == "13.18 ± 0.07"
  expect run.draws.size == 1247 and run.endings[0].calls == 60_041
  expect_same(run, Model.stairs.run(settings))
}

// A piece with no `more_calls` has no limit.
data Piece { more_calls: u8?, tightening: UpTo3, is_saved: Bool }
type Pieces = List<Piece> where it.size <= 8

test "any run in any pieces is the run that one go makes" (
  model: Model,
  dimensions: UpTo3,
  seed: Int,
  extra: UpTo3,
  pieces: Pieces,
) {
  population = 2 + 2 * extra
  var settings = Settings {
    dimensions,
    seed,
    population,
    tolerance: 20.0,
    sweeps: 1,
    max_calls: population,
  }

  var run = model.run(settings)
  for piece in pieces {
    tolerance = settings.tolerance / F64(3.pow(piece.tightening))
    max_calls = piece.more_calls.map(more => Size(run.endings[0].calls + more))
    settings = Settings { ..settings, tolerance, max_calls }
    run = model.carry_on(if piece.is_saved { reloaded(run) } else { run }, tolerance, max_calls)
    expect_same(run, model.run(settings))
  }
}

test "a run that gets stuck does so after the same calls, wherever its last search is cut" {
  settings = Settings { dimensions: 1, seed: 1, population: 5, sweeps: 1 }
  whole = Model.pole.run(settings)
  calls = whole.endings[0].calls
  expect whole.endings[0].stop == :stuck
  for max_calls in calls - 100..=calls {
    expect_same(
      Model.pole.carry_on(reloaded(Model.pole.run(Settings { ..settings, max_calls }))),
      whole,
    )
  }
}

// This was saved in the middle of a search. If the test fails, people's files no longer give the
// runs that they did, so the format needs a new version.
const version_1: Text = [
  "nested-run 1 oQQOExo8/5624YZIBmk3bD86Xqt76ewCGDwE4nsUrkfheoQ/AQEYPISiDUIR89xD+WQf89uPMhFJUzg",
  "fOYoOYiSnw2AfX40O1rtiTxkf8ME6s2mAX1vxGBzi+KHtVX7mP8nmyLJqp+A/SAXB6hJf4j+omfAehwvZP2ZEUxxJT+Y",
  "/0P43iZFgwj8Q9Y3vBDCyP3rsEXNTZdg/tlSHcZun4T9EDnspotftP2CnUsFx3+0/fvkldPj53D/Ew5hgUgjjP01OutD",
  "ut+c/DLJKdtuy6j8s+XIJT8bTPzPsEICOvdw/KI7ptRo67j8akjB2yM7lPyBXZ6Svrew/9NWE1FyE6z8XH9HqETLsP7G",
  "bpeBkpOc/DXhCFmO+6z+gMymcq77tP/oUvCCUheo/4rjjhDMT6T8L0fXwZPPvP/EOAAAAAAAAEEAAAAAAAAAIQAAAAAA",
  "AAPD/AAAAAAAA8P+VLvwRwYcUQLkh9wS7iBBAAAAAAAAAEEAOI5Y7KCMQQJL+iSMQlBBAsbdZwYJiFEA6WIRxZ5AYQM4",
  "blS+ZRBRArUI2kSGiGEDuhutqOcsYQPEDAAAAAAAA8P+w8CYKD1MUQBiGLCxbVRhAwOP/ 524d40d2",
].join("")

test "a text that was saved in version 1 still reads back and carries on" {
  settings = Settings { dimensions: 2, seed: 1, population: 4, sweeps: 1 }
  run = nested.load(version_1, numbers)
  expect_same(run, Model.mesa.run(Settings { ..settings, max_calls: 60 }))
  expect_same(Model.mesa.carry_on(run), Model.mesa.run(settings))
}
