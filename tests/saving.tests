// The saved text, and reading it back. What `carry_on` then does is in carry_on.tests, and texts
// that are made by hand are in forged.tests.
import nested { Settings, Stop }
import ./checks { evidence, expect_same, reloaded }
import ./models { Model, five_dimensions, numbers, stopped_by }

test "a run reads back the same, whatever its reason for stopping" {
  run = stopped_by(each(Stop.all))
  expect nested.load(nested.save(run), uniforms => uniforms[0]) == run
}

test "runs that were read back can be merged, and so can their merge" {
  merged =
    nested.merge([1, 2].map(seed => reloaded(Model.bell.run(Settings { ..five_dimensions, seed }))))
  expect evidence(merged) == "-0.12 ± 0.10" and merged.draws.size == 18_660

  back = reloaded(merged)
  expect nested.compare(back, merged).log_bayes_factor == 0.0
  expect Model.bell.carry_on(back) fails :merged

  first = Model.bell.run(Settings { ..five_dimensions, max_calls: 100_000 })
  expect nested.merge([back, first]) fails :same_seed(1)
}

test "a merge of merges reads back with its ties in the same order" (
  models: [Model; 3],
  spares: [u8?; 3],
) {
  runs = List.filled_by(3, seed => {
    max_calls = spares[seed].map(calls => Size(6 + Int(calls)))
    models[seed].run(Settings { dimensions: 1, seed, population: 4 + seed, sweeps: 1, max_calls })
  })

  _ = reloaded(nested.merge([runs[2], reloaded(nested.merge([runs[1], runs[0]]))]))
}

const tiny = Settings { dimensions: 1, seed: 1, population: 5 }

unique type Token { number: F64 }

test "parameters needn't be something that can be written or copied" {
  run = nested.sample(Settings { ..tiny, max_calls: 99 }, token, held => held.number)
  back = nested.load(nested.save(run), token)
  further = nested.carry_on(back, token, held => held.number, 0.01)
  expect back.mean(held => held.number) == run.mean(held => held.number) and further.is_converged()
}

fn token(uniforms: [F64]) -> Token { Token { number: uniforms[0] } }

type WrongSize {}

fn pair(uniforms: [F64]) -> (F64, F64) {
  [x, y] = uniforms else fail WrongSize {}
  (x, y)
}

test "reading calls the mapping once for each draw, and fails if that does" {
  run = Model.bell.run(tiny)
  var calls = 0
  _ = nested.load(nested.save(run), _ => {
    calls += 1
    0
  })

  expect calls == run.draws.size
  expect nested.load(nested.save(run), pair) fails WrongSize {}
}

test "text is refused wherever it's cut short, and whichever character is changed" {
  expect nested.load(each("", "hello"), numbers) fails :not_a_run

  text = nested.save(Model.bell.run(tiny))
  for at, was in text.bytes {
    expect nested.load(text[..at], numbers) fails _
    for other in [was ^ 1, was ^ 32, '\n', ' '] {
      changed = "{text[..at]}{Char(other)}{text[at + 1..]}"
      if other != was { expect nested.load(changed, numbers) fails _ }
    }
  }
}

test "a line break at the end does no harm, and an unknown version is refused as such" {
  run = Model.bell.run(tiny)
  text = nested.save(run)
  expect_same(nested.load(text + each("\n", "\r\n"), numbers), run)
  expect nested.load(
    text.replace("nested-run 1 ", "nested-run 2 "),
    numbers,
  ) fails :unknown_version(2)
}

// This was saved in the middle of a search. If the test fails, people's files no longer give the
// runs that they did, so the format needs a new version.
const version_1: Text = [
  "nested-run 1 oQQOExo8/5624YZIBmk3bD86Xqt76ewCGDwE4nsUrkfheoQ/AQEYPISiDUIR89xD+WQf89uPMhFJUzg",
  "fOYoOYiSnw2AfX40O1rtiTxkf8ME6s2mAX1vxGBzi+KHtVX7mP8nmyLJqp+A/SAXB6hJf4j+omfAehwvZP2ZEUxxJT+Y",
  "/0P43iZFgwj8Q9Y3vBDCyP3rsEXNTZdg/tlSHcZun4T9EDnspotftP2CnUsFx3+0/fvkldPj53D/Ew5hgUgjjP01OutD",
  "ut+c/DLJKdtuy6j8s+XIJT8bTPzPsEICOvdw/KI7ptRo67j8akjB2yM7lPyBXZ6Svrew/9NWE1FyE6z8XH9HqETLsP7G",
  "bpeBkpOc/DXhCFmO+6z+gMymcq77tP/oUvCCUheo/4rjjhDMT6T8L0fXwZPPvP/EOAAAAAAAAEEAAAAAAAAAIQAAAAAA",
  "AAPD/AAAAAAAA8P+VLvwRwYcUQLkh9wS7iBBAAAAAAAAAEEAOI5Y7KCMQQJL+iSMQlBBAsbdZwYJiFEA6WIRxZ5AYQM4",
  "blS+ZRBRArUI2kSGiGEDuhutqOcsYQPEDAAAAAAAA8P+w8CYKD1MUQBiGLCxbVRhAwOP/ 524d40d2",
].join("")

test "a text that was saved in version 1 still reads back and carries on" {
  settings = Settings { dimensions: 2, seed: 1, population: 4, sweeps: 1 }
  run = nested.load(version_1, numbers)
  expect_same(run, Model.mesa.run(Settings { ..settings, max_calls: 60 }))
  expect_same(Model.mesa.carry_on(run), Model.mesa.run(settings))
}
