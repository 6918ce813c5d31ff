// Turns the retired points of one run, or of several, into the evidence, its error and the weights.
//
// This needs only each point's score and the threshold that it was drawn above. A point is live
// from that threshold until its own score, so the two give the population at every score.
part proofs/layers

import ./tally { Score, Tally, impossible }

// The score that a point had to beat. It's none for a point that was drawn from the whole prior.
pub type Threshold = Score?

pub spec fn beats(score: Score, threshold: Threshold) -> Bool {
  threshold is not some(bar) or score > bar
}

// The points that retired together, because they have the same score.
pub data Layer {
  score: Score,
  count: Int,
  // How many points were live just before these retired, including these.
  population: Int,
  // The log of the share of the prior that beats this score.
  log_volume: F64,
  // This layer's share of the evidence.
  weight: F64,
}

pub data Weighing { layers: List<Layer>, log_evidence: F64, error: F64 }

// There's one layer for each different score, from worst to best, and it has all that score's
// points.
pub spec fn are_grouped(layers: [Layer], scores: [Score]) -> Bool {
  (every i in 0..layers.size, j in 0..i { layers[j].score < layers[i].score })
    and (every score in scores {
      any layer in layers { layer.score == score }
    })
    and (every layer in layers {
      0 < layer.count == scores.count(score => score == layer.score)
    })
    and layers.sum(layer => layer.count) == scores.size
}

// The points that were drawn before `score` was reached, less those that had retired by then.
pub spec fn born_less_retired(score: Score, scores: [Score], thresholds: [Threshold]) -> Int {
  thresholds.count(threshold => beats(score, threshold)) - scores.count(other => other < score)
}

pub spec fn never_decrease(scores: [Score]) -> Bool {
  every i in 0..scores.size, j in 0..i { scores[j] <= scores[i] }
}

// The population at a score includes all the points that have it.
pub spec fn tie_was_live(score: Score, scores: [Score], thresholds: [Threshold]) -> Bool {
  scores.count(other => other == score) <= born_less_retired(score, scores, thresholds)
}

// The scores are in the order that they retired. The thresholds may be in any order.
pub fn weigh(scores: [Score], thresholds: [Threshold]) -> Weighing {
  require scores.size == thresholds.size
  proved require never_decrease(scores)
  proved require every score in scores { tie_was_live(score, scores, thresholds) }

  claim never panics
  claim are_grouped(result.layers, scores)
  claim every layer in result.layers {
    layer.population == born_less_retired(layer.score, scores, thresholds)
  }

  var layers = find_layers(scores, thresholds), tally = Tally.new(), log_widths = List<F64>()
  prove every layer in layers { 1 <= layer.count <= layer.population } by {
    prove any score in scores { score == layer.score }
    prove every score in scores {
      if score == layer.score {
        born_less_retired(score, scores, thresholds)
            == born_less_retired(layer.score, scores, thresholds)
          and scores.count(other => other == score) == layer.count
      }
    }
  }

  for edit layer in layers {
    log_widths.push(tally.add_layer(layer.score, layer.count, layer.population))
    layer.log_volume = tally.log_volume
  }

  for at, edit layer in layers { layer.weight = tally.share(layer.score, log_widths[at]) }

  error = log_evidence_error(layers, tally)
  Weighing { layers, log_evidence: tally.log_evidence(), error }
}

// Groups equal scores and counts their populations. `weigh` fills in the volumes and weights.
fn find_layers(scores: [Score], thresholds: [Threshold]) -> List<Layer> {
  proved require never_decrease(scores)

  claim are_grouped(result, scores)
  claim every layer in result {
    layer.population == born_less_retired(layer.score, scores, thresholds)
  }

  bars = thresholds.filter_map(threshold => threshold).sorted()
  from_prior = thresholds.size - bars.size

  var layers = List<Layer>(), retired = 0
  ties = scores.chunks_by(score => score)
  for at, tied in ties {
    // The ties that are left are those of the scores that haven't retired.
    invariant identical(ties[at..], scores[retired..].chunks_by(score => score))
    invariant every layer in layers { retired > 0 and layer.score <= scores[retired - 1] }
    invariant every i in 0..retired {
      any layer in layers { layer.score == scores[i] }
    }

    invariant layers.sum(layer => layer.count) == retired
    invariant every layer in layers {
      0 < layer.count == scores.count(score => score == layer.score)
    }

    invariant every layer in layers {
      layer.population == born_less_retired(layer.score, scores, thresholds)
    }

    proof next_tie(scores, retired, ties[at..])
    score = tied[0]
    born = from_prior + bars.partition_point(bar => bar < score)
    prove born == thresholds.count(threshold => beats(score, threshold)) by {
      count_born(thresholds, score)
      count_of_range(bars, 0, born - from_prior, bar => bar < score)
    }

    population = born - retired
    layers.push(Layer { score, count: tied.size, population, log_volume: 0.0, weight: 0.0 })
    retired += tied.size
  }

  layers
}

// Estimates the evidence above a score, as a multiple of the rest, in the way that a run does when
// it judges whether it has converged.
pub fn remaining_above(layers: [Layer], score: Score) -> F64 {
  retired = layers.count(layer => layer.score <= score)
  tally_up(layers[..retired]).remaining(layers.last()?.score else impossible)
}

fn tally_up(layers: [Layer]) -> Tally {
  var tally = Tally.new()
  for layer in layers { tally.add_layer(layer.score, layer.count, layer.population) }
  tally
}

// Returns the standard deviation of the log evidence that comes from not knowing the true volumes.
//
// The layers shrink the volume independently, so their variances add. If one leaves more volume
// than was estimated, the better layers gain in proportion and it loses what they now cover. The
// usual sqrt(information / population) won't do, since ties and merges vary the population.
fn log_evidence_error(layers: [Layer], tally: Tally) -> F64 {
  if tally.log_evidence() == impossible { return F64.infinity() }

  var variance = 0.0, better = 0.0
  for layer in reverse layers {
    sensitivity = better - tally.share(layer.score, layer.log_volume)
    variance += sensitivity * sensitivity * shrinkage_variance(layer)
    better += layer.weight
  }

  variance.sqrt()
}

// The log of the share that the worst of n points leaves has a variance of 1/n^2.
fn shrinkage_variance(layer: Layer) -> F64 {
  var total = 0.0
  for gone in 0..layer.count { total += 1.0 / F64(layer.population - gone).powi(2) }
  total
}
