// Texts that are made by hand, with the right checksum. Each has to be refused, or be a sound run.
import nested { Score, Settings, Stop }
import ../core/envelope
import ../core/journal { Journal }
import ../core/saved { Part }
import ./checks { expect_rules, reloaded }
import ./models { Drawn, Model, UpTo2, numbers }

// Returns true if the text was accepted.
fn try_text(text: Str) -> Bool {
  run = nested.load(text, numbers) catch _ { return false }
  expect_sound(run)
  _ = nested.compare(run, run) catch _ {}
  if run.endings.size > 1 { return true }

  ending = run.endings[0]
  max_calls = Size.of(ending.calls + 200) else return true
  expect_sound(Model.mesa.carry_on(run, min(ending.settings.tolerance, 1e-3), max_calls))
  true
}

fn expect_sound(run: Drawn) {
  expect_rules(reloaded(run))
  expect not run.log_evidence.is_nan() and run.draws.all(draw => draw.score < F64.infinity())
  expect run.draws.all(draw => {
    draw.parameters.size == run.endings[0].settings.dimensions
      and draw.parameters.all(number => 0.0 < number < 1.0)
  })
}

fn part_of(model: Model, settings: Settings) -> Part {
  saved.read(nested.save(model.run(settings)))[0]
}

const four_points = Settings { dimensions: 2, seed: 1, population: 4, sweeps: 1, max_calls: 60 }

test "any one byte can be changed under the checksum" {
  contents = envelope.unwrap(nested.save(Model.mesa.run(four_points)))
  var accepted = 0
  for at, was in contents {
    for byte in [0, 0x7f, 0xf0, 0xff, was ^ 1, was ^ 0x80] {
      var changed = copy contents
      changed[at] = byte
      accepted += Int(try_text(envelope.wrap(changed)))
    }
  }

  expect contents.size < accepted < 5 * contents.size
}

type Edit =
  | score(u8, Score)
  | tie(u8, u8)
  | uniform(u8, F64)
  | drop_points(u8)
  | add_point(Score)
  | paid(List<Score>)
  | calls(Int)
  | settings(Settings)
  | population(u8)
  | sweeps(Size)

fn Part.apply(edit self, change: Edit) {
  edit journal = @journal
  count = journal.scores.size
  match change {
    :score(at, score) => journal.scores[at % count] = score
    :tie(at, other) => journal.scores[at % count] = journal.scores[other % count]
    :uniform(at, number) => if edit journal.uniforms.get(at) is some(old_one) { old_one = number }
    :drop_points(some_of) => {
      journal.scores.truncate(count - some_of % count)
      journal.uniforms.truncate(journal.scores.size * (journal.uniforms.size / count))
    }
    :add_point(score) => {
      journal.uniforms.grow_by(journal.uniforms.size / count, 0.5)
      journal.scores.push(score)
    }
    :paid(scores) => journal.paid = scores
    :calls(calls) => @calls = calls
    :settings(settings) => @settings = settings
    :population(size) => @settings = Settings {
      ..@settings,
      population: 2 + size % 8,
      max_calls: none,
    }
    :sweeps(sweeps) => if sweeps > 0 { @settings = Settings { ..@settings, sweeps } }
  }
}

type Edits = List<Edit> where it.size <= 4

test "a run can be edited in any way, and given any reason for stopping" (
  model: Model,
  dimensions: UpTo2,
  seed: Int,
  edits: Edits,
) {
  var forged = part_of(model, Settings { ..four_points, dimensions, seed })
  for change in edits { forged.apply(change) }

  other = part_of(:bell, Settings { ..four_points, dimensions, seed: 2 })
  for stop in Stop.all {
    _ = try_text(saved.write([Part { ..forged, stop }]))
    _ = try_text(saved.write([other, Part { ..forged, stop }]))
  }
}

test "parts that couldn't be merged are refused" {
  one = part_of(:bell, four_points)
  line = part_of(:bell, Settings { ..four_points, dimensions: 1, seed: 2 })
  expect nested.load(saved.write([]), numbers) fails :inconsistent
  expect nested.load(saved.write([one, one]), numbers) fails :inconsistent
  expect nested.load(saved.write([one, line]), numbers) fails :inconsistent
}

test "a score that isn't a number is refused" {
  contents = envelope.unwrap(nested.save(Model.flat.run(four_points)))
  at = contents.find_bytes((-2.0).bits().le_bytes()) else panic("the scores are saved")
  bad = each(F64.nan(), F64.infinity()).bits().le_bytes()
  changed = concat([contents[..at], bad, contents[at + 8..]])
  expect nested.load(envelope.wrap(changed), numbers) fails :inconsistent
}

test "a count of calls can't be made to overflow" {
  whole = part_of(:bell, Settings { ..four_points, max_calls: none })
  expect nested.load(
    saved.write([Part { ..whole, calls: Int.max_value() }]),
    numbers,
  ) fails :inconsistent

  run = nested.load(saved.write([Part { ..whole, calls: 1 << 56 }]), numbers)
  expect Model.bell.carry_on(run, 1e-6).endings[0].calls > 1 << 56
}

test "a search with no dimensions to move in ends at once, however long its walk" {
  settings = Settings { dimensions: 0, seed: 1, population: 2, sweeps: 1 << 56, max_calls: 2 }
  journal = Journal { ..Journal.new(1), scores: [1.0, 2.0] }
  run = nested.load(
    saved.write([Part { settings, stop: :out_of_calls, calls: 2, journal }]),
    numbers,
  )
  expect Model.flat.carry_on(run, max_calls: 3).endings[0].stop == :stuck
}
