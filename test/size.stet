// Runs a large population, a large tie, many dimensions and a merge of many runs.
import math { tau }
import nested { Run, Settings }
import parallel

// The evidence is 1, and the fit is 0 outside the cube whose side is `side`.
fn bell_run(settings: Settings, side: F64 = 1.0) -> Run<List<F64>> {
  nested.sample(
    settings,
    uniforms => uniforms.map(u => u - 0.5),
    offsets => {
      if offsets.any(x => x.abs() > side / 2.0) { return nested.impossible }
      offsets.sum(x => -0.5 * (x / 0.02).powi(2)) - F64(offsets.size) * (0.02 * tau.sqrt()).ln()
    },
  )
}

fn is_right(name: Str, run: Run<List<F64>>) -> Bool {
  calls = run.endings.sum(ending => ending.calls)
  Console.print("{name}: {run} ({run.draws.size} draws, {calls} calls)")
  run.is_converged() and run.log_evidence.abs() < 3.0 * run.error
}

fn main() -> u8 {
  crowd = bell_run(Settings { dimensions: 2, seed: 1, population: 100_000, sweeps: 2 }, side: 0.25)
  wide = bell_run(Settings { dimensions: 40, seed: 1, population: 100 })
  many = nested.merge(parallel.filled_by(1000, seed => {
    bell_run(Settings { dimensions: 2, seed, population: 50, sweeps: 3 })
  }))

  results = [is_right("crowd", crowd), is_right("wide", wide), is_right("many", many)]
  if results.has(false) { 1 } else { 0 }
}
