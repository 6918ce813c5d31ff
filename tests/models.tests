// The models and settings that more than one file of tests uses.
import math { tau }
import nested { Run, Settings, Stop }

pub fn small(dimensions: Size, seed: Int = 1) -> Settings {
  Settings { dimensions, seed, population: 100, sweeps: 3 }
}

pub const five_dimensions = Settings { dimensions: 5, seed: 1 }

// These keep a generated input small.
pub type UpTo2 = Int where 0 <= it <= 2
pub type UpTo3 = Int where 0 <= it <= 3
pub type UpTo4 = Int where 0 <= it <= 4
pub type UpTo8 = Int where 0 <= it <= 8
pub type UpTo12 = Int where 0 <= it <= 12

pub fn log_normal(x: F64, mean: F64, deviation: F64) -> F64 {
  -0.5 * ((x - mean) / deviation).powi(2) - (deviation * tau.sqrt()).ln()
}

pub type Drawn = Run<List<F64>>

// These have any number of dimensions, and their parameters are the uniform numbers.
pub type Model = bell | spike | stairs | mesa | zeros | pole | flat | nowhere

pub fn Model.score(self, at: [F64]) -> F64 {
  match self {
    :bell => at.sum(x => log_normal(x, 0.5, 0.03))
    :spike => {
      wide = at.sum(x => log_normal(x, 0.5, 0.1))
      narrow = at.sum(x => log_normal(x, 0.5, 0.01))
      (wide.exp() + 100.0 * narrow.exp()).ln()
    }
    :stairs => at.sum(x => 3.0 * (6.0 * x).floor())
    // It has impossible ground, ties on its slopes and a smooth top.
    :mesa =>
      at.sum(x => if x < 0.2 { nested.impossible } else { (4.0 * x).floor() + max(x - 0.8, 0.0) })
    // 0 and -0 tie, but aren't the same bits.
    :zeros => if at.any(x => x > 0.8) {
      at.sum()
    } else if at.any(x => x < 0.4) {
      -0.0
    } else {
      0.0
    }
    // Its average is infinite, so a run ends up stuck.
    :pole => at.sum(x => -2.0 * (1.0 - x).ln())
    :flat => -2.0
    :nowhere => nested.impossible
  }
}

pub fn numbers(uniforms: [F64]) -> List<F64> { copy uniforms }

pub fn Model.run(self, settings: Settings) -> Drawn {
  nested.sample(settings, numbers, at => @score(at))
}

// Carries a run on, and checks that the model was scored just as often as its `calls` went up.
pub fn Model.carry_on(self, run: Drawn, tolerance: F64 = 0.01, max_calls: Size? = none) -> Drawn {
  var scored = 0
  further = nested.carry_on(run, numbers, at => {
    scored += 1
    @score(at)
  }, tolerance, max_calls)

  expect scored == further.endings[0].calls - run.endings[0].calls
  further
}

// A model can fail with this.
pub data Diverged {}

// Samples a model with one parameter, which is uniform from 0 to 1.
pub fn on_unit_line(settings: Settings, score: fn(F64) -> F64) -> Run<F64> {
  nested.sample(settings, uniforms => uniforms[0], score)
}

// Its evidence is 1.
pub fn hump(x: F64) -> F64 { log_normal(x, 0.4, 0.02) }

pub fn hump_run(seed: Int) -> Run<F64> { on_unit_line(small(1, seed), hump) }

// The line from 0 to 1 is cut into equal steps, which have these scores.
pub fn staircase(levels: [F64], x: F64) -> F64 {
  levels[(x * F64(levels.size)).to_int_clamped(0, levels.size - 1)]
}

// Its evidence is 1. The score is -1e30 outside a box that fills a 625th of the prior.
pub fn boxed(seed: Int) -> Run<List<F64>> {
  nested.sample(
    Settings { dimensions: 4, seed },
    uniforms => copy uniforms,
    at => {
      if at.all(x => (x - 0.5).abs() < 0.1) { at.sum(x => log_normal(x, 0.5, 0.02)) } else { -1e30 }
    },
  )
}

// It has nothing to fit, and its log evidence is -2.
pub fn fixed() -> Run<F64> {
  nested.sample(Settings { dimensions: 0, seed: 100 }, _ => 0.0, _ => -2.0)
}

// The chance of 30 heads and 10 tails, in some one order.
pub fn tosses(heads: F64) -> F64 { 30.0 * heads.ln() + 10.0 * (1.0 - heads).ln() }

pub fn fair_coin() -> Run<F64> { nested.sample(small(0), _ => 0.5, tosses) }
pub fn bent_coin() -> Run<F64> { on_unit_line(small(1, seed: 2), tosses) }
pub fn no_fit_run() -> Run<F64> { on_unit_line(small(1, seed: 3), _ => nested.impossible) }

pub fn unfinished_coin(seed: Int) -> Run<F64> {
  on_unit_line(Settings { ..small(1, seed), max_calls: 100 }, tosses)
}

// Returns a run that stopped for the given reason. All but `:flat_start` and `:no_fit` retire some
// points first.
pub fn stopped_by(stop: Stop, seed: Int = 1) -> Run<F64> {
  settings = Settings { dimensions: 1, seed, population: 20, sweeps: 3 }
  run = match stop {
    :converged => on_unit_line(settings, hump)
    :plateau => on_unit_line(settings, x => min((8.0 * x).floor(), 5.0))
    :flat_start => on_unit_line(settings, _ => 1.0)
    :no_fit => on_unit_line(settings, _ => nested.impossible)
    :stuck => on_unit_line(settings, x => -2.0 * (1.0 - x).ln())
    :out_of_calls => on_unit_line(Settings { ..settings, max_calls: 300 }, hump)
  }

  expect run.endings[0].stop == stop
  run
}

// A tail has an exponential prior, and data with this mean. A needle has this deviation.
pub type Peak = tail(F64) | mirrored_tail(F64) | needle(F64)

pub fn Peak.score(self, x: F64) -> F64 {
  match self {
    :tail(mean) => log_normal(-(1.0 - x).ln(), mean, 1.0)
    :mirrored_tail(mean) => log_normal(-x.ln(), mean, 1.0)
    :needle(deviation) => log_normal(x, 0.5, deviation)
  }
}

// The peak is along one axis, and the others have a bell unless they're ignored.
pub data Landscape { peak: Peak, axis: Size = 0, ignores_others: Bool = false }

pub fn Landscape.score(self, at: [F64]) -> F64 {
  others = if @ignores_others { 0.0 } else { Model.bell.score(at[..@axis] + at[@axis + 1..]) }
  @peak.score(at[@axis]) + others
}

pub fn Landscape.run(self, settings: Settings) -> Drawn {
  nested.sample(settings, numbers, at => @score(at))
}

pub fn Landscape.carry_on(self, run: Drawn, tolerance: F64) -> Drawn {
  nested.carry_on(run, numbers, at => @score(at), tolerance)
}

pub const plane = Settings { dimensions: 2, seed: 1 }
pub const far_tail = Landscape { peak: :tail(50.0) }

// A run converges on it at the default tolerance, and gets stuck at a tighter one.
pub const fine_needle = Landscape { peak: :needle(1e-15) }

// The widths and means run from well within an F64's reach to well beyond it.
pub data Trial {
  is_needle: Bool,
  depth: u8,
  others: UpTo3,
  axis: UpTo3,
  ignores_others: Bool,
  extra_points: UpTo3,
  seed: Int,
}

pub fn Trial.landscape(self) -> Landscape {
  depth = 24.0 + F64(@depth % 32)
  peak: Peak = if @is_needle { :needle((-depth).exp()) } else { :tail(depth) }
  Landscape { peak, axis: @axis % (@others + 1), ignores_others: @ignores_others }
}

pub fn Trial.settings(self, tightening: UpTo3) -> Settings {
  Settings {
    dimensions: @others + 1,
    seed: @seed,
    population: 2 + 3 * @extra_points,
    tolerance: [1e300, 1.0, 0.01, 1e-30][tightening],
    sweeps: 1,
  }
}
