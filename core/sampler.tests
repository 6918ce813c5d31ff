test "by default, a walk has at least 3 sweeps and 48 moves" {
  counts = [0, 1, 2, 5, 8, 100].map(dimensions => sweep_count(Settings { dimensions, seed: 1 }))
  expect counts == [24, 24, 12, 5, 3, 3]
  expect sweep_count(Settings { dimensions: 2, seed: 1, sweeps: 1 }) == 1
}

test "the defaults are those that the README gives" {
  settings = Settings { dimensions: 1, seed: 1 }
  expect settings.population == 500 and settings.tolerance == 0.01 and settings.max_calls is none
}

// It has a floor of impossible points, ties on its slopes and a smooth top.
fn ziggurat(at: [F64]) -> F64 {
  distance = (at[0] - 0.4).hypot(at[1] - 0.6)
  if distance > 0.5 { return impossible }
  if distance > 0.2 { -(20.0 * distance).floor() } else { -10.0 * distance }
}

type Few = Int where 0 <= it <= 8

test "a journal gives back the population, with its live points in the same order" (
  seed: Int,
  extra: Few,
  spare: u8?,
) {
  max_calls = spare.map(calls => Size(2 + extra + calls))
  settings = Settings { dimensions: 2, seed, population: 2 + extra, sweeps: 1, max_calls }
  made = explore(settings, ziggurat)
  again = replay(made.journal, settings, made.ending.stop, made.ending.calls) else panic("refused")
  expect again.ending == made.ending
  expect again.population.retired == made.population.retired
  expect again.population.live() == made.population.live()
}

fn journal_of(scores: [F64]) -> Journal {
  uniforms = List.filled_by(scores.size, at => 0.1 * F64(at + 1))
  Journal { ..Journal.new(1), uniforms, scores: scores.map(score => Score(score)) }
}

const pair = Settings { dimensions: 1, seed: 1, population: 2, max_calls: 10 }

fn reasons_accepted(scores: [F64]) -> List<Stop> { reasons_for(journal_of(scores)) }

fn reasons_for(journal: Journal) -> List<Stop> {
  Stop.all.filter(stop => replay(journal, pair, stop, 10) is not none)
}

fn on_one_number(scores: [F64]) -> Journal {
  Journal { ..journal_of(scores), uniforms: scores.map(_ => 0.5) }
}

test "a journal is only accepted with a reason that its points bear out" {
  expect reasons_accepted([1.0, 1.0]) == [:flat_start]
  expect reasons_accepted([impossible, impossible]) == [:no_fit]
  expect reasons_accepted([1.0, 2.0, 2.0]) == [:plateau]
  expect reasons_accepted([1.0, 2.0]) == [:stuck, :out_of_calls]
  expect reasons_accepted([1.0, 2.0, 1.5]) == [:stuck, :out_of_calls]
}

test "a journal whose live points share a number is stuck, unless its first points tied" {
  expect reasons_for(on_one_number([1.0, 2.0, each(2.0, 1.5)])) == [:stuck]
  expect reasons_for(on_one_number([1.0, 1.0])) == [:flat_start]
  expect reasons_for(on_one_number([impossible, impossible])) == [:no_fit]
}

test "a journal is refused if it went on after its live points came to share a number" {
  expect reasons_for(on_one_number([1.0, 2.0, 1.5, 3.0])).is_empty()
  expect reasons_for(Journal { ..on_one_number([1.0, 2.0, 1.5]), paid: [0.0] }).is_empty()
}

test "a journal is refused if it's short, goes on after a stop, or doesn't beat a threshold" {
  expect reasons_accepted([]).is_empty() and reasons_accepted([1.0]).is_empty()
  expect reasons_accepted([1.0, 1.0, 2.0]).is_empty()
  expect reasons_accepted([1.0, 2.0, 2.0, 2.0]).is_empty()
  expect reasons_accepted([1.0, 2.0, each(1.0, 0.0, impossible)]).is_empty()
}

test "a journal is refused if its calls don't suit its settings" {
  accepts =
    List.filled_by(12, calls => replay(journal_of([1.0, 2.0]), pair, :stuck, calls) is not none)
  expect accepts == List.filled_by(12, calls => 2 <= calls <= 10)
  expect replay(journal_of([1.0, 2.0]), pair, :out_of_calls, 9) is none
}

test "a journal is refused unless each point is inside the cube" {
  uniforms = each([0.5, 0.0], [0.5, 1.0], [0.5, F64.nan()])
  expect replay(Journal { ..journal_of([1.0, 2.0]), uniforms }, pair, :stuck, 10) is none

  dimensions = each(0, 2, 1 << 56)
  expect replay(journal_of([1.0, 2.0]), Settings { ..pair, dimensions }, :stuck, 10) is none
}
