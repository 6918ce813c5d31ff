// Adds up layers of equal score into the evidence, from the worst layer to the best.
//
// Fits and volumes are far too small for an F64, so they're kept as natural logarithms.
part proofs/tally

// The logarithm of a fit. It's never NaN or positive infinity.
pub type Score = F64 where it < F64.infinity()

// The logarithm of 0. As a score, it says that the parameters can't explain the data at all.
pub const impossible = -F64.infinity()

pub type Tally {
  // The share of the prior that beats the last layer.
  pub readonly log_volume: F64 = 0.0,
  // The last layer's score.
  pub readonly level: Score = impossible,
  // The evidence so far, divided by the last layer's fit. Keeping the two apart stops a huge score
  // from rounding the volumes away.
  log_scaled_evidence: F64 = impossible,
}

pub fn Tally.new() -> Tally { Tally {} }

// Retires `count` points with the same score from a population, and returns the log of the volume
// that they stand for.
pub fn Tally.add_layer(edit self, score: Score, count: Int, population: Int) -> ignorable F64 {
  require 1 <= count <= population

  shrinkage = log_shrinkage(count, population)
  log_width = @log_volume + (-shrinkage.expm1()).ln()
  @log_volume += shrinkage
  if score != impossible {
    @log_scaled_evidence = log_add(@log_scaled_evidence + (@level - score), log_width)
  }

  @level = score
  log_width
}

// This is `add_layer` in a form that a claim can call.
pub fn Tally.with_layer(self, score: Score, count: Int, population: Int) -> Tally {
  require 1 <= count <= population

  var next = self
  next.add_layer(score, count, population)
  next
}

// The tally of these scores, which are in order, if each tie retires from a population of one size.
pub spec fn tally_of(scores: [Score], population: Size) -> Tally {
  decreases scores.size

  last = scores.last() else return Tally.new()
  count = scores.count(score => score == last)
  if not (1 <= count <= population) { return Tally.new() }

  earlier = scores.size - count
  tally_of(scores[..earlier], population).with_layer(scores[earlier], count, population)
}

pub fn Tally.log_evidence(self) -> F64 { @level + @log_scaled_evidence }

// Returns the evidence in a volume with this score, as a multiple of the evidence so far.
pub fn Tally.share(self, score: Score, log_volume: F64) -> F64 {
  if score == impossible { return 0.0 }
  ((score - @level) + log_volume - @log_scaled_evidence).exp()
}

// Estimates the evidence that's still to come, as a multiple of the evidence so far, by supposing
// that all the volume that's left fits as well as the best live point.
pub fn Tally.remaining(self, best: Score) -> F64 {
  if @level == impossible { F64.infinity() } else { @share(best, @log_volume) }
}

// The worst of n points leaves a share of the volume whose log is -1/n on average. Tied points
// leave with no replacement between them, so n falls by one for each (Fowlie, Handley and Su,
// "Nested sampling with plateaus", 2021). A population's last points take all that's left.
fn log_shrinkage(count: Int, population: Int) -> F64 {
  if count == population { return impossible }

  var total = 0.0
  for gone in 0..count { total -= 1.0 / F64(population - gone) }
  total
}

// Returns ln(e^a + e^b).
fn log_add(a: F64, b: F64) -> F64 {
  (low, high) = if a < b { (a, b) } else { (b, a) }
  if low == impossible { high } else { high + (low - high).exp().log1p() }
}
