import nested { Run, Settings, Unfinished }
import ./models { bell, on_unit_line, small }

// Its log evidence is 0, with no error.
fn flat() -> Run<F64> { on_unit_line(small(1, seed: -1), _ => 0.0) }

// It's above 0 on a 5,000th of the line, and its log evidence is 86.9.
fn spike(x: F64) -> F64 { 100.0 - 1e6 * (x - 0.7).abs() }

test "a run that missed a spike doesn't vouch for one that was cut short on its way up" {
  has_hill = each(false, true)
  few = Settings { dimensions: 1, seed: 1, population: 10, sweeps: 1 }
  many = Settings { dimensions: 1, seed: 2, population: 10_000, max_calls: 10_000 }
  runs = [few, many].map(settings => {
    on_unit_line(settings, x => max(spike(x), if has_hill { bell(x) } else { 0.0 }))
  })

  expect runs[0].endings[0].stop == if has_hill { :converged } else { :plateau }
  merged = nested.merge(runs)
  expect 10.0 < merged.log_evidence < 86.9 - 10.0 * merged.error
  expect nested.compare(merged, flat()) fails Unfinished { stop: :out_of_calls }
  expect nested.compare(flat(), merged) fails Unfinished { stop: :out_of_calls }
}
