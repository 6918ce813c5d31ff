// Watches a run from outside, and works out all that it reports again, with a plain list and with
// no logarithms. The claims share the tally's arithmetic with the code, and this shares nothing.
import nested { Draw, Run, Settings, Stop }
import ./models { UpTo8 }

type Terrain = cone | cut_cone | rings | pinpoint | tilted_pole | level | nowhere

// The pinpoint is at the first point that the run tries.
fn Terrain.score(self, at: [F64], first: [F64]) -> F64 {
  distance = (at[0] - 0.4).hypot(at[1] - 0.6)
  match self {
    :cone => -10.0 * distance
    :cut_cone => if distance < 0.3 { -10.0 * distance } else { nested.impossible }
    :rings => -(6.0 * distance).floor()
    :pinpoint => if at == first { 9.0 } else { -(3.0 * distance).floor() }
    :tilted_pole => -2.0 * (1.0 - at[0]).ln() - distance
    :level => 1.5
    :nowhere => nested.impossible
  }
}

// Returns a run, and its draws in the order that they were made.
fn watch(settings: Settings, terrain: Terrain) -> (Run<List<F64>>, List<Draw<List<F64>>>) {
  var tried = List<List<F64>>()
  run = nested.sample(
    settings,
    uniforms => copy uniforms,
    at => {
      tried.push(at)
      terrain.score(at, tried[0])
    },
  )

  expect run.endings[0].calls == tried.size
  expect run.draws.all(draw => draw.score == terrain.score(draw.parameters, tried[0]))

  made = run.draws.sorted_by(draw => tried.find(draw.parameters) else panic("it was never scored"))
  expect made.chunks_by(draw => draw.parameters).size == made.size
  expect made[..settings.population].map(draw => draw.parameters) == tried[..settings.population]
  (run, made)
}

data PlainLayer { score: F64, count: Int, population: Int, volume: F64, evidence: F64 }
data PlainRun { live: List<F64> = [], layers: List<PlainLayer> = [] }

fn PlainRun.volume(self) -> F64 { @layers.last()?.volume else 1.0 }
fn PlainRun.evidence(self) -> F64 { @layers.sum(layer => layer.evidence) }

fn PlainRun.retire(edit self) {
  score = @live.sorted()[0]
  population = @live.size
  var volume = @volume()
  while @live.find(score) is some(at) {
    volume *= (-1.0 / F64(@live.size)).exp()
    @live.remove(at)
  }

  if @live.is_empty() { volume = 0.0 }
  evidence = score.exp() * (@volume() - volume)
  @layers.push(PlainLayer { score, count: population - @live.size, population, volume, evidence })
}

fn PlainRun.remaining(self) -> F64 {
  if @evidence() == 0.0 { return F64.infinity() }
  @live.sorted()[@live.size - 1].exp() * @volume() / @evidence()
}

// Each point that leaves n others behind shrinks the log volume by a random amount, whose variance
// is 1/(n + 1)^2. This nudges each of those amounts, to see how far it moves the log evidence.
fn PlainRun.error(self) -> F64 {
  if @evidence() == 0.0 { return F64.infinity() }

  var variance = 0.0
  for at, layer in @layers {
    slope = (@nudged(at, 1e-5) / @nudged(at, -1e-5)).ln() / 2e-5
    for others in layer.population - layer.count..layer.population {
      variance += (slope / F64(others + 1)).powi(2)
    }
  }

  variance.sqrt()
}

// The evidence if the volumes from one layer on were larger by a factor of e^nudge.
fn PlainRun.nudged(self, from: Int, nudge: F64) -> F64 {
  var outer = 1.0, evidence = 0.0
  for at, layer in @layers {
    inner = if at < from { layer.volume } else { layer.volume * nudge.exp() }
    evidence += layer.score.exp() * (outer - inner)
    outer = inner
  }

  evidence
}

// The reason that a full population has to stop, if any. `places` are where its points are.
fn PlainRun.reason(self, settings: Settings, places: [List<F64>]) -> Stop? {
  if @live.all(score => score == nested.impossible) { return :no_fit }
  all_tie = @live.all(score => score == @live[0])
  if all_tie and @layers.is_empty() and settings.dimensions >= 1 { return :flat_start }
  if [0, 1].any(axis => places.all(place => place[axis] == places[0][axis])) { return :stuck }
  if @remaining() < settings.tolerance { return :converged }
  if all_tie { :plateau } else { none }
}

fn is_close(a: F64, b: F64) -> Bool { a == b or (a - b).abs() <= 1e-9 * min(a.abs(), b.abs()) }

fn check_plainly(settings: Settings, terrain: Terrain) -> Stop {
  (run, made) = watch(settings, terrain)
  var plain = PlainRun {}, reason: Stop? = none
  for at, draw in made {
    expect reason is none
    expect draw.threshold.map(bar => F64(bar)) == plain.layers.last()?.score
    plain.live.push(draw.score)
    if plain.live.size == settings.population {
      live = made[..at + 1].filter(earlier => plain.live.has(earlier.score))
      reason = plain.reason(settings, live.map(point => point.parameters))
      if reason is none { plain.retire() }
    }
  }

  ending = run.endings[0]
  expect is_close(ending.remaining, plain.remaining())
  expect plain.live.max() == F64(ending.best)
  match ending.stop {
    :converged | :plateau | :flat_start | :no_fit => expect reason == ending.stop
    :stuck => expect reason == :stuck or (reason is none and terrain == :pinpoint)
    :out_of_calls => expect reason is none and ending.calls == settings.max_calls
  }

  while not plain.live.is_empty() { plain.retire() }
  expect_same_weighing(run, plain)
  ending.stop
}

fn expect_same_weighing(run: Run<List<F64>>, plain: PlainRun) {
  total = plain.evidence()
  expect is_close(run.log_evidence.exp(), total)
  expect run.error == plain.error() or run.error.is_near(plain.error(), 1e-6)
  expect run.layers.size == plain.layers.size
  for at, layer in run.layers {
    expected = plain.layers[at]
    expect layer.score == expected.score
    expect layer.count == expected.count and layer.population == expected.population
    expect is_close(layer.log_volume.exp(), expected.volume)

    weight = if total == 0.0 { 0.0 } else { expected.evidence / total }
    expect is_close(layer.weight, weight)
    for draw in run.draws {
      if draw.score == layer.score { expect is_close(draw.weight, weight / F64(layer.count)) }
    }
  }
}

test "a plain run agrees with a real one, at each kind of stop" {
  cases: List<(Terrain, Size?, Stop)> = [
    (:cone, none, :converged),
    (:cut_cone, none, :converged),
    (:rings, none, :plateau),
    (:level, 12, :flat_start),
    (:nowhere, 12, :no_fit),
    (:pinpoint, none, :stuck),
    (:tilted_pole, none, :stuck),
    (:cone, 12, :out_of_calls),
    (:cone, 200, :out_of_calls),
    (:cut_cone, 60, :out_of_calls),
    (:rings, 100, :out_of_calls),
  ]

  (terrain, max_calls, stop) = cases[each(0..cases.size)]
  settings = Settings { dimensions: 2, seed: 1, population: 12, sweeps: 1, max_calls }
  expect check_plainly(settings, terrain) == stop
}

test "a plain run agrees with any small run" (
  terrain: Terrain,
  seed: Int,
  extra: UpTo8,
  spare: u8?,
  is_loose: Bool,
) {
  population = 2 + extra
  max_calls = spare.map(calls => Size(population + calls))
  tolerance = if is_loose { 2.0 } else { 0.05 }
  _ = check_plainly(
    Settings { dimensions: 2, seed, population, tolerance, sweeps: 1, max_calls },
    terrain,
  )
}
