// Runs a large population, a large tie, many dimensions and a merge of many runs, and saves each.
// Then it merges a folder that has ten earlier saves of each run in that merge.
import math { tau }
import nested { Run, Settings }
import parallel

fn centered(uniforms: [F64]) -> List<F64> { uniforms.map(u => u - 0.5) }

// The evidence is 1, and the fit is 0 outside the cube whose side is `side`.
fn bell_run(settings: Settings, side: F64 = 1.0) -> Run<List<F64>> {
  nested.sample(settings, centered, offsets => {
    if offsets.any(x => x.abs() > side / 2.0) { return nested.impossible }
    offsets.sum(x => -0.5 * (x / 0.02).powi(2)) - F64(offsets.size) * (0.02 * tau.sqrt()).ln()
  })
}

fn is_right(name: Str, run: Run<List<F64>>) -> Bool {
  calls = run.endings.sum(ending => ending.calls)
  Console.print("{name}: {run} ({run.draws.size} draws, {calls} calls)")
  run.is_converged() and run.log_evidence.abs() < 3.0 * run.error and reads_back(run)
}

fn reads_back(run: Run<List<F64>>) -> Bool { nested.load(nested.save(run), centered) == run }

fn thirty_dimensions() -> Run<List<F64>> {
  nested.sample(Settings { dimensions: 30, seed: 1 }, centered, offsets => {
    offsets.sum(x => -0.5 * (x / 0.03).powi(2) - (0.03 * tau.sqrt()).ln())
  })
}

// Returns ten saves of each run, which were made before it ended.
fn earlier_saves(runs: [Run<List<F64>>]) -> List<Run<List<F64>>> {
  parallel.filled_by(10 * runs.size, at => {
    ending = runs[at / 10].endings[0]
    bell_run(Settings { ..ending.settings, max_calls: Size(ending.calls * (at % 10 + 1) / 11) })
  })
}

fn main() -> u8 {
  crowd = bell_run(Settings { dimensions: 2, seed: 1, population: 100_000, sweeps: 2 }, side: 0.25)
  wide = bell_run(Settings { dimensions: 40, seed: 1, population: 100 })
  runs = parallel.filled_by(1000, seed => {
    bell_run(Settings { dimensions: 2, seed, population: 50, sweeps: 3 })
  })

  many = nested.merge(runs)

  thirty = thirty_dimensions()
  start = Clock.monotonic()
  is_thirty_right = is_right("thirty", thirty) and thirty.draws.size == 39_834
  is_quick = Clock.monotonic() - start < 5s

  folder = nested.merge(earlier_saves(runs) + runs)
  Console.print("folder: {folder}")

  results = [
    is_right("crowd", crowd),
    is_right("wide", wide),
    is_right("many", many),
    folder == many,
  ]
  if results.has(false) or not is_thirty_right or not is_quick { 1 } else { 0 }
}
