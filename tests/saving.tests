import nested { Settings, Stop }
import ./checks { evidence, expect_same, reloaded }
import ./models { Model, five_dimensions, numbers, stopped_by }

test "a run reads back the same, whatever its reason for stopping" {
  run = stopped_by(each(Stop.all))
  expect nested.load(nested.save(run), uniforms => uniforms[0]) == run
}

test "a run that never got going reads back, and stays as it is when it's carried on" {
  (model, dimensions, stop) =
    each((Model.flat, 0, Stop.plateau), (:flat, 1, :flat_start), (:nowhere, 2, :no_fit))

  run = reloaded(model.run(Settings { dimensions, seed: 1 }))
  if stop == :no_fit {
    expect run.log_evidence == nested.impossible and run.error == F64.infinity()
  }

  ending = model.carry_on(run, 1e-6).endings[0]
  expect ending.settings.tolerance == 1e-6 and ending.stop == stop and ending.calls == 500
}

test "runs that were read back can be merged, and so can their merge" {
  merged =
    nested.merge([1, 2].map(seed => reloaded(Model.bell.run(Settings { ..five_dimensions, seed }))))
  expect evidence(merged) == "-0.12 ± 0.10" and merged.draws.size == 18_660

  back = reloaded(merged)
  expect nested.compare(back, merged).log_bayes_factor == 0.0
  expect Model.bell.carry_on(back) fails :merged

  first = Model.bell.run(Settings { ..five_dimensions, max_calls: 100_000 })
  expect nested.merge([back, first]) fails :same_seed(1)
}

test "a merge of merges reads back with its ties in the same order" (
  models: [Model; 3],
  spares: [u8?; 3],
) {
  runs = List.filled_by(3, seed => {
    max_calls = spares[seed].map(calls => Size(6 + Int(calls)))
    models[seed].run(Settings { dimensions: 1, seed, population: 4 + seed, sweeps: 1, max_calls })
  })

  _ = reloaded(nested.merge([runs[2], reloaded(nested.merge([runs[1], runs[0]]))]))
}

const tiny = Settings { dimensions: 1, seed: 1, population: 5 }

unique type Token { number: F64 }

test "parameters needn't be something that can be written or copied" {
  run = nested.sample(Settings { ..tiny, max_calls: 99 }, token, held => held.number)
  back = nested.load(nested.save(run), token)
  further = nested.carry_on(back, token, held => held.number, 0.01)
  expect back.mean(held => held.number) == run.mean(held => held.number) and further.is_converged()
}

fn token(uniforms: [F64]) -> Token { Token { number: uniforms[0] } }

type WrongSize {}

fn pair(uniforms: [F64]) -> (F64, F64) {
  [x, y] = uniforms else fail WrongSize {}
  (x, y)
}

test "reading calls the mapping once for each draw, and fails if that does" {
  run = Model.bell.run(tiny)
  var calls = 0
  _ = nested.load(nested.save(run), _ => {
    calls += 1
    0
  })

  expect calls == run.draws.size
  expect nested.load(nested.save(run), pair) fails WrongSize {}
}

test "text is refused wherever it's cut short, and whichever character is changed" {
  expect nested.load(each("", "hello"), numbers) fails :not_a_run

  text = nested.save(Model.bell.run(tiny))
  for at, was in text.bytes {
    expect nested.load(text[..at], numbers) fails _
    for other in [was ^ 1, was ^ 32, '\n', ' '] {
      changed = "{text[..at]}{Char(other)}{text[at + 1..]}"
      if other != was { expect nested.load(changed, numbers) fails _ }
    }
  }
}

test "a line break at the end does no harm, and an unknown version is refused as such" {
  run = Model.bell.run(tiny)
  text = nested.save(run)
  expect_same(nested.load(text + each("\n", "\r\n"), numbers), run)
  expect nested.load(
    text.replace("nested-run 1 ", "nested-run 2 "),
    numbers,
  ) fails :unknown_version(2)
}
