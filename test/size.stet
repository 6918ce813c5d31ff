// Runs a large population, a large tie, many dimensions and a merge of many runs, and saves each.
// Then it merges a folder that has ten earlier saves of each run in that merge.
import math { tau }
import nested { Run, Settings }
import parallel

fn centered(uniforms: [F64]) -> List<F64> { uniforms.map(u => u - 0.5) }

// The evidence is 1, and the fit is 0 outside the cube whose side is `side`.
fn centered_run(settings: Settings, deviation: F64 = 0.02, side: F64 = 1.0) -> Run<List<F64>> {
  log_scale = F64(settings.dimensions) * (deviation * tau.sqrt()).ln()
  nested.sample(settings, centered, offsets => {
    if offsets.any(x => x.abs() > side / 2.0) { return nested.impossible }
    offsets.sum(x => -0.5 * (x / deviation).powi(2)) - log_scale
  })
}

fn is_right(name: Str, run: Run<List<F64>>) -> Bool {
  calls = run.endings.sum(ending => ending.calls)
  Console.print("{name}: {run} ({run.draws.size} draws, {calls} calls)")
  run.is_converged() and run.log_evidence.abs() < 3.0 * run.error and reads_back(run)
}

fn reads_back(run: Run<List<F64>>) -> Bool { nested.load(nested.save(run), centered) == run }

fn handles_a_crowd() -> Bool {
  settings = Settings { dimensions: 2, seed: 1, population: 100_000, sweeps: 2 }
  is_right("crowd", centered_run(settings, side: 0.25))
}

fn handles_forty_dimensions() -> Bool {
  is_right("forty", centered_run(Settings { dimensions: 40, seed: 1, population: 100 }))
}

// It's saved and read back within 5 seconds.
fn handles_thirty_dimensions() -> Bool {
  run = centered_run(Settings { dimensions: 30, seed: 1 }, deviation: 0.03)
  start = Clock.monotonic()
  is_right("thirty", run) and run.draws.size == 39_834 and Clock.monotonic() - start < 5s
}

fn handles_many_runs() -> Bool {
  runs = parallel.filled_by(1000, seed => {
    centered_run(Settings { dimensions: 2, seed, population: 50, sweeps: 3 })
  })

  many = nested.merge(runs)
  folder = nested.merge(earlier_saves(runs) + runs)
  Console.print("folder: {folder}")
  is_right("many", many) and folder == many
}

// Returns ten saves of each run, which were made before it ended.
fn earlier_saves(runs: [Run<List<F64>>]) -> List<Run<List<F64>>> {
  parallel.filled_by(10 * runs.size, at => {
    ending = runs[at / 10].endings[0]
    max_calls = Size(ending.calls * (at % 10 + 1) / 11)
    centered_run(Settings { ..ending.settings, max_calls })
  })
}

fn main() -> u8 {
  results = [
    handles_a_crowd(),
    handles_forty_dimensions(),
    handles_thirty_dimensions(),
    handles_many_runs(),
  ]

  if results.has(false) { 1 } else { 0 }
}
