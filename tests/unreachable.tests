// Peaks that are too narrow, or too far out in a tail, for the uniform numbers to reach.
import nested { Settings }
import ./checks { evidence, expect_refused, expect_rules, expect_same, reloaded }
import ./models { Drawn, Model, UpTo3, fixed, log_normal, numbers }

// A tail has an exponential prior, and data with this mean. A needle has this deviation.
type Peak = tail(F64) | mirrored_tail(F64) | needle(F64)

fn Peak.score(self, x: F64) -> F64 {
  match self {
    :tail(mean) => log_normal(-(1.0 - x).ln(), mean, 1.0)
    :mirrored_tail(mean) => log_normal(-x.ln(), mean, 1.0)
    :needle(deviation) => log_normal(x, 0.5, deviation)
  }
}

// The peak is along one axis, and the others have a bell unless they're ignored.
data Landscape { peak: Peak, axis: Size = 0, ignores_others: Bool = false }

fn Landscape.score(self, at: [F64]) -> F64 {
  others = if @ignores_others { 0.0 } else { Model.bell.score(at[..@axis] + at[@axis + 1..]) }
  @peak.score(at[@axis]) + others
}

fn Landscape.run(self, settings: Settings) -> Drawn {
  nested.sample(settings, numbers, at => @score(at))
}

const plane = Settings { dimensions: 2, seed: 1 }
const far = Landscape { peak: :tail(50.0) }

fn expect_stuck(run: Drawn) {
  expect run.endings[0].stop == :stuck and not run.is_converged()
  expect_refused(run, :stuck)
  expect_rules(run)
}

test "data too far out in a tail leaves a run stuck, in any number of dimensions" {
  set_time_limit(120s)
  (mean, dimensions, axis) =
    each((50.0, 1, 0), (50.0, 2, 0), (50.0, 10, 0), (40.0, 2, 0), (50.0, 3, 2))

  expect_stuck(Landscape { peak: :tail(mean), axis }.run(Settings { dimensions, seed: 1 }))
}

test "a needle leaves a run stuck, whether or not the other parameter matters" {
  expect_stuck(Landscape { peak: :needle(1e-18), ignores_others: each(false, true) }.run(plane))
}

test "a run that's saved on its way to a far tail gets stuck just as it does in one go" {
  set_time_limit(120s)
  first = far.run(Settings { ..plane, max_calls: 100_000 })
  expect first.endings[0].stop == :out_of_calls and first.draws.size == 1801

  run = nested.carry_on(reloaded(first), numbers, at => far.score(at), 0.01)
  expect_stuck(run)
  expect_same(run, far.run(plane))
  expect_same(nested.carry_on(reloaded(run), numbers, _ => panic("it was scored"), 0.01), run)
}

fn Landscape.carry_on(self, run: Drawn, tolerance: F64) -> Drawn {
  nested.carry_on(run, numbers, at => @score(at), tolerance)
}

// A run's draws, calls and `remaining`.
fn figures(run: Drawn) -> (Int, Int, F64) {
  (run.draws.size, run.endings[0].calls, run.endings[0].remaining)
}

test "a run that was already stuck keeps its estimate of what remains, whichever the cause" {
  set_time_limit(120s)
  (dimensions, shares_a_number, expected) = each(
    (1, false, (14_397, 5_485_162, 1.5831846557588993e50)),
    (2, true, (19_660, 5_671_072, 37081.969518468286)),
  )

  run = far.run(Settings { dimensions, seed: 1 })
  expect run.endings[0].stop == :stuck and figures(run) == expected
  expect live_ones_share_a_number(run) == shares_a_number

  further = nested.carry_on(reloaded(run), numbers, _ => panic("it was scored"), 1e-6)
  expect further.endings[0].stop == :stuck and figures(further) == expected
}

// A run converges on it at the default tolerance, and gets stuck at a tighter one.
const fine_needle = Landscape { peak: :needle(1e-15) }

test "a run that converged gets stuck at a tighter tolerance, just as it does in one go" {
  set_time_limit(120s)
  converged = fine_needle.run(plane)
  expect converged.is_converged() and converged.draws.size == 20_913
  expect nested.compare(converged, fixed()) succeeds

  stuck = fine_needle.carry_on(reloaded(converged), 1e-6)
  expect_stuck(stuck)
  expect figures(stuck) == (21_884, 11_876_733, 0.0014207733547770664)
  expect_same(stuck, fine_needle.run(Settings { ..plane, tolerance: 1e-6 }))
}

test "a later save that's stuck is used in place of one that converged" {
  set_time_limit(120s)
  converged = fine_needle.run(plane)
  stuck = fine_needle.carry_on(reloaded(converged), 1e-6)
  alone = nested.merge([converged, stuck])
  expect_same(alone, stuck)
  expect_stuck(alone)

  merged = nested.merge([converged, stuck, fine_needle.run(Settings { ..plane, seed: 2 })])
  reasons = "1 of 2 stopped because a search for a better point couldn't move, 1 of 2 converged"
  expect "{merged}" == "log evidence -0.07 ± 0.19, {reasons}" and merged.draws.size == 42_861
  expect nested.compare(merged, fixed()) succeeds
}

// A save ends with a checksum of every point that its run made.
fn outline(run: Drawn) -> Text {
  "{run.endings[0].stop.name} {evidence(run)} {run.draws.size} {nested.save(run).last_bytes(8)}"
}

test "a peak that can just be reached is weighed" {
  set_time_limit(120s)
  (peak, expected) = each(
    (Peak.tail(30.0), "converged -29.52 ± 0.24 18402 d6dbda22"),
    (:mirrored_tail(50.0), "converged -49.92 ± 0.32 28601 f2fd6179"),
    (:needle(1e-14), "converged 0.29 ± 0.26 19613 47c191a7"),
  )

  expect outline(Landscape { peak }.run(plane)) == expected
}

test "a flat top that ignores a parameter is a plateau" {
  run = nested.sample(plane, numbers, at => Model.stairs.score(at[..1]))
  expect outline(run) == "plateau 13.14 ± 0.07 1267 e21a9509"
}

fn live_ones_share_a_number(run: Drawn) -> Bool {
  Settings { dimensions, population, .. } = run.endings[0].settings
  live = run.draws.last_items(population)
  List
    .filled_by(dimensions, axis => Set.of(live.map(draw => draw.parameters[axis].bits())))
    .any(different => different.size == 1)
}

// The widths and means run from well within an F64's reach to well beyond it.
data Trial {
  is_needle: Bool,
  depth: u8,
  others: UpTo3,
  axis: UpTo3,
  ignores_others: Bool,
  extra_points: UpTo3,
  seed: Int,
}

fn Trial.landscape(self) -> Landscape {
  depth = 24.0 + F64(@depth % 32)
  peak: Peak = if @is_needle { :needle((-depth).exp()) } else { :tail(depth) }
  Landscape { peak, axis: @axis % (@others + 1), ignores_others: @ignores_others }
}

fn Trial.settings(self, tightening: UpTo3) -> Settings {
  Settings {
    dimensions: @others + 1,
    seed: @seed,
    population: 2 + 3 * @extra_points,
    tolerance: [1e300, 1.0, 0.01, 1e-30][tightening],
    sweeps: 1,
  }
}

test "no run finishes with its live points sharing a number" (trial: Trial, tightening: UpTo3) {
  run = trial.landscape().run(trial.settings(tightening))
  if run.endings[0].stop is :converged | :plateau {
    expect not live_ones_share_a_number(run)
  } else {
    expect_stuck(run)
  }
}

test "a run near the limit of an F64 goes on from any save as it does in one go" (
  trial: Trial,
  tightening: UpTo3,
  more_calls: u16?,
) {
  landscape = trial.landscape()
  settings = trial.settings(tightening)
  max_calls = more_calls.map(more => Size(settings.population + more))
  first = reloaded(landscape.run(Settings { ..settings, max_calls }))
  run = nested.carry_on(first, numbers, at => landscape.score(at), 1e-30)
  expect_same(reloaded(run), landscape.run(Settings { ..settings, tolerance: 1e-30 }))
}
