// Runs models whose evidence is known with many seeds, to check that the estimates aren't biased
// and that the stated errors match their scatter. One run couldn't show either.
import math { pi, tau }
import nested { Settings }
import parallel

const seeds = 100
const population = 100

table Benchmark | dimensions: Size {
  broad_bell    | 10
  ridge         | 6
  banana        | 2
  twin_peaks    | 3
  shells        | 2
  corner        | 4
  terraces      | 3
  island        | 3
}

fn log_normal(x: F64, mean: F64, deviation: F64) -> F64 {
  -0.5 * ((x - mean) / deviation).powi(2) - (deviation * tau.sqrt()).ln()
}

fn log_bell(x: [F64], mean: F64, deviation: F64) -> F64 {
  x.sum(number => log_normal(number, mean, deviation))
}

// Each prior is uniform on the unit cube.
fn Benchmark.score(self, x: [F64]) -> F64 {
  match self {
    :broad_bell => log_bell(x, 0.5, 0.05)
    :ridge => {
      var total = log_normal(x[0], 0.5, 0.08)
      for i in 1..x.size { total += log_normal(x[i], x[i - 1], 0.002) }
      total
    }
    :banana =>
      log_normal(x[0], 0.5, 0.08) + log_normal(x[1], 0.1 + 4.0 * (x[0] - 0.5).powi(2), 0.005)
    :twin_peaks => (0.5 * log_bell(x, 0.25, 0.02).exp() + 0.5 * log_bell(x, 0.7, 0.04).exp()).ln()
    :shells => {
      nearest = min((x[0] - 0.25).abs(), (x[0] - 0.75).abs())
      log_normal(nearest.hypot(x[1] - 0.5), 0.15, 0.005)
    }
    :corner => -50.0 * x.sum()
    :terraces => -4.0 * (10.0 * distance_out(x)).floor()
    :island => if distance_out(x) < 0.5 { log_bell(x, 0.5, 0.04) } else { nested.impossible }
  }
}

// Returns the side of the smallest centered cube that holds x.
fn distance_out(x: [F64]) -> F64 {
  2.0 * (x.map(number => (number - 0.5).abs()).max() else panic("x has no dimensions"))
}

fn Benchmark.log_evidence(self) -> F64 {
  match self {
    :broad_bell | :ridge | :banana | :twin_peaks | :island => 0.0
    :shells => (4.0 * pi * 0.15).ln()
    :corner => -4.0 * 50.0.ln()
    :terraces => {
      var total = 0.0
      for i in 0..10 {
        total += (-4.0 * F64(i)).exp() * F64((i + 1).pow(3) - i.pow(3)) / 1000.0
      }

      total.ln()
    }
  }
}

fn is_calibrated(benchmark: Benchmark) -> Bool {
  runs = parallel.filled_by(seeds, seed => {
    settings = Settings { dimensions: benchmark.dimensions, seed, population }
    nested.sample(settings, uniforms => copy uniforms, x => benchmark.score(x))
  })

  // These are in units of each run's stated error, so they should have a mean of 0 and a size of 1.
  misses = runs.map(run => (run.log_evidence - benchmark.log_evidence()) / run.error)
  bias = misses.sum() / F64(seeds)
  scatter = (misses.sum(miss => miss * miss) / F64(seeds)).sqrt()
  merged = nested.merge(runs)
  merged_miss = (merged.log_evidence - benchmark.log_evidence()) / merged.error
  figures = [bias, scatter, merged_miss].map(figure => figure.to_fixed(2).pad_start(9))
  Console.print("{benchmark.name.pad_end(10)}{figures.join("")}")

  // Each limit is about three standard deviations of what it tests.
  bias.abs() < 3.0 / F64(seeds).sqrt()
    and scatter.is_near(1.0, 3.0 / F64(2 * seeds).sqrt())
    and merged_miss.abs() < 3.0
}

fn main() -> u8 {
  Console.print("model          bias  scatter   merged")
  failures = Benchmark.all.count(benchmark => not is_calibrated(benchmark))
  if failures == 0 { 0 } else { 1 }
}
