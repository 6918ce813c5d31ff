// Models whose evidence is known, and the rules that any run has to keep.
import math { tau }
import nested { Run, Settings }

pub fn small(dimensions: Size, seed: Int = 1) -> Settings {
  Settings { dimensions, seed, population: 100, sweeps: 3 }
}

pub fn log_normal(x: F64, mean: F64, deviation: F64) -> F64 {
  -0.5 * ((x - mean) / deviation).powi(2) - (deviation * tau.sqrt()).ln()
}

// Samples a model with one parameter, which is uniform from 0 to 1.
pub fn on_unit_line(settings: Settings, score: fn(F64) -> F64) -> Run<F64> {
  nested.sample(settings, uniforms => uniforms[0], score)
}

// Its evidence is 1.
pub fn bell(x: F64) -> F64 { log_normal(x, 0.4, 0.02) }

pub fn expect_evidence<P: Owned>(run: Run<P>, log_evidence: F64) {
  expect run.log_evidence.is_near(log_evidence, 3.0 * run.error)
  expect_rules(run)
}

pub fn expect_rules<P: Owned>(run: Run<P>) {
  scores = run.draws.map(draw => F64(draw.score))
  expect scores.is_sorted()
  expect run.draws.all(draw => draw.threshold is not some(bar) or draw.score > bar)
  expect run.layers.flat_map(layer => List.filled(layer.count, F64(layer.score))) == scores
  expect run.draws.all(draw => 0.0 <= draw.weight <= 1.0)
  expect run.error >= 0.0

  total = if run.log_evidence == nested.impossible { 0.0 } else { 1.0 }
  expect run.draws.sum(draw => draw.weight).is_near(total, 1e-9)
}
