// Models whose evidence is known, and the rules that any run has to keep.
import math { tau }
import nested { Run, Settings, Stop }

pub fn small(dimensions: Size, seed: Int = 1) -> Settings {
  Settings { dimensions, seed, population: 100, sweeps: 3 }
}

pub fn log_normal(x: F64, mean: F64, deviation: F64) -> F64 {
  -0.5 * ((x - mean) / deviation).powi(2) - (deviation * tau.sqrt()).ln()
}

// Samples a model with one parameter, which is uniform from 0 to 1.
pub fn on_unit_line(settings: Settings, score: fn(F64) -> F64) -> Run<F64> {
  nested.sample(settings, uniforms => uniforms[0], score)
}

// Its evidence is 1.
pub fn bell(x: F64) -> F64 { log_normal(x, 0.4, 0.02) }

// Its evidence is 1. The score is -1e30 outside a box that fills a 625th of the prior.
pub fn boxed(seed: Int) -> Run<List<F64>> {
  nested.sample(
    Settings { dimensions: 4, seed },
    uniforms => copy uniforms,
    at => {
      if at.all(x => (x - 0.5).abs() < 0.1) { at.sum(x => log_normal(x, 0.5, 0.02)) } else { -1e30 }
    },
  )
}

// It has nothing to fit, and its log evidence is -2.
pub fn fixed() -> Run<F64> {
  nested.sample(Settings { dimensions: 0, seed: 100 }, _ => 0.0, _ => -2.0)
}

// Returns a run that stopped for the given reason. All but `:flat_start` and `:no_fit` retire some
// points first.
pub fn stopped_by(stop: Stop, seed: Int = 1) -> Run<F64> {
  settings = Settings { dimensions: 1, seed, population: 20, sweeps: 3 }
  run = match stop {
    :converged => on_unit_line(settings, bell)
    :plateau => on_unit_line(settings, x => min((8.0 * x).floor(), 5.0))
    :flat_start => on_unit_line(settings, _ => 1.0)
    :no_fit => on_unit_line(settings, _ => nested.impossible)
    :stuck => on_unit_line(settings, x => -2.0 * (1.0 - x).ln())
    :out_of_calls => on_unit_line(Settings { ..settings, max_calls: 300 }, bell)
  }

  expect run.endings[0].stop == stop
  run
}

pub fn expect_evidence<P: Owned>(run: Run<P>, log_evidence: F64) {
  expect run.log_evidence.is_near(log_evidence, 3.0 * run.error)
  expect_rules(run)
}

pub fn expect_rules<P: Owned>(run: Run<P>) {
  scores = run.draws.map(draw => F64(draw.score))
  expect scores.is_sorted()
  expect run.draws.all(draw => draw.threshold is not some(bar) or draw.score > bar)
  expect run.layers.flat_map(layer => List.filled(layer.count, F64(layer.score))) == scores
  expect run.draws.all(draw => 0.0 <= draw.weight <= 1.0)
  expect run.error >= 0.0

  total = if run.log_evidence == nested.impossible { 0.0 } else { 1.0 }
  expect run.draws.sum(draw => draw.weight).is_near(total, 1e-9)
}
