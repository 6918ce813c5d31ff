// The checks that more than one file of tests makes of a run.
import nested { Run, Settings, Stop, Unfinished }
import ./models { Drawn, fixed, numbers }

pub fn expect_evidence<P: Owned>(run: Run<P>, log_evidence: F64) {
  expect run.log_evidence.is_near(log_evidence, 3.0 * run.error)
  expect_rules(run)
}

pub fn expect_rules<P: Owned>(run: Run<P>) {
  scores = run.draws.map(draw => F64(draw.score))
  expect scores.is_sorted()
  expect run.draws.all(draw => draw.threshold is not some(bar) or draw.score > bar)
  expect run.layers.flat_map(layer => List.filled(layer.count, F64(layer.score))) == scores
  expect run.draws.all(draw => 0.0 <= draw.weight <= 1.0)
  expect run.error >= 0.0

  total = if run.log_evidence == nested.impossible { 0.0 } else { 1.0 }
  expect run.draws.sum(draw => draw.weight).is_near(total, 1e-9)
}

// Expects it to be accepted on either side of a comparison.
pub fn expect_compared<P: Owned>(run: Run<P>) {
  expect nested.compare(run, fixed()).log_bayes_factor == run.log_evidence + 2.0
  expect nested.compare(fixed(), run).log_bayes_factor == -2.0 - run.log_evidence
}

// Expects it to be refused on either side of a comparison, for this reason.
pub fn expect_refused<P: Owned>(run: Run<P>, stop: Stop) {
  expect nested.compare(run, fixed()) fails Unfinished { stop }
  expect nested.compare(fixed(), run) fails Unfinished { stop }
}

pub fn expect_stuck(run: Drawn) {
  expect run.endings[0].stop == :stuck and not run.is_converged()
  expect_refused(run, :stuck)
  expect_rules(run)
}

pub fn live_ones_share_a_number(run: Drawn) -> Bool {
  Settings { dimensions, population, .. } = run.endings[0].settings
  live = run.draws.last_items(population)
  List
    .filled_by(dimensions, axis => Set.of(live.map(draw => draw.parameters[axis].bits())))
    .any(different => different.size == 1)
}

pub fn expect_same(one: Drawn, other: Drawn) {
  expect one.endings == other.endings
  expect one == other
  expect float_bits(one) == float_bits(other)
  expect nested.save(one) == nested.save(other)
}

// `==` can't tell 0 from -0.
fn float_bits(run: Drawn) -> List<u64> {
  var floats: List<F64> = [run.log_evidence, run.error]
  for draw in run.draws {
    floats.extend([draw.score, draw.threshold else 1.0, draw.weight])
  }

  for layer in run.layers { floats.extend([layer.score, layer.log_volume, layer.weight]) }
  for ending in run.endings { floats.extend([ending.best, ending.remaining]) }
  floats.map(number => number.bits())
}

// Saves a run and reads it back, and checks that nothing changed.
pub fn reloaded(run: Drawn) -> Drawn {
  back = nested.load(nested.save(run), numbers)
  expect_same(back, run)
  back
}

pub fn evidence(run: Drawn) -> Text { "{run.log_evidence.to_fixed(2)} ± {run.error.to_fixed(2)}" }
