// What a caller can ask of a run: whether it converged, its posterior means, and how it prints.
part of run

// Returns true if every run that this is made of converged. If not, `endings` says why.
pub fn Run.is_converged(self) -> Bool {
  claim result == every ending in @endings { ending.stop == :converged }
  claim if result {
    every ending in @endings { ending.remaining < ending.settings.tolerance }
  }

  @endings.all(ending => ending.stop == :converged)
}

// Every draw was impossible, so there's no posterior.
pub data NoFit {}

NoFit is Shown {
  fn text(self) -> Text { "no draw fits the data, so there's nothing to average" }
}

// Returns the posterior mean of some quantity. `quantity` isn't called for a draw with no weight,
// so it needn't make sense for impossible parameters.
pub fn Run.mean(self, quantity: fn(P) -> F64) -> F64 fails NoFit {
  if @log_evidence == impossible { fail NoFit {} }
  weighted_mean(@draws.filter_map(draw => {
    if draw.weight > 0.0 {
      Term { weight: draw.weight, value: quantity(draw.parameters) }
    } else {
      none
    }
  }))
}

data Term { weight: F64, value: F64 }

// The weights only add up to 1 to within rounding, which would swamp the spread of values that are
// far from 0. So this averages their distances from a typical one, halved so that none overflows.
fn weighted_mean(terms: [Term]) -> F64 {
  heaviest = terms.max_by(term => term.weight) else panic("some draw has weight")
  center = if heaviest.value.is_finite() { heaviest.value } else { 0.0 }
  half_shift = terms.sum(term => term.weight * (term.value / 2.0 - center / 2.0))
  half_shift.mul_add(2.0, center)
}

// Returns how many equally weighted draws the weighted ones are worth (Kish's effective size).
pub fn Run.effective_draws(self) -> F64 {
  if @log_evidence == impossible { return 0.0 }
  1.0 / @draws.sum(draw => draw.weight * draw.weight)
}

// As in "log evidence -3.14 ± 0.08, converged". A merge counts the runs that had each reason.
pub Run<P: Owned> is Shown {
  fn text(self) -> Text {
    var counts = Map<Stop, Int>()
    for ending in @endings { counts.increment(ending.stop) }
    reasons = counts.map((stop, count) => {
      if @endings.size == 1 {
        "{stop.meaning}"
      } else {
        "{count} of {@endings.size} {stop.meaning}"
      }
    })

    "log evidence {@log_evidence.to_fixed(2)} ± {@error.to_fixed(2)}, {reasons.join(", ")}"
  }
}
