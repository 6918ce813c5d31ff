// What a run gives back: the evidence, the weighted draws, and why it stopped.
import ./layers { Layer, Threshold, beats }
import ./sampler { BadScore, Ending, Settings }
import ./tally { Score }

pub data Draw<P: Owned> {
  parameters: P,
  score: Score,
  // The score that this draw had to beat. It's none for one of a run's first points.
  threshold: Threshold,
  // This draw's share of the posterior. A run's weights add up to 1, unless nothing fitted.
  weight: F64,
}

pub type Run<P: Owned> {
  // The natural log of the evidence, which is the fit averaged over the prior.
  pub readonly log_evidence: F64,
  // The standard deviation of `log_evidence`.
  pub readonly error: F64,
  // Every point in the order that it retired, ending with those that were live at the stop.
  pub readonly draws: List<Draw<P>>,
  // The same points, grouped by score.
  pub readonly layers: List<Layer>,
  // There's one for each independent run that this is made of.
  pub readonly endings: List<Ending>,
}
  claim is_in_order(@draws)
  claim each_beats_its_threshold(@draws)
  claim not @endings.is_empty()

spec fn is_in_order<P: Owned>(draws: [Draw<P>]) -> Bool {
  every i in 0..draws.size, j in 0..i { draws[j].score <= draws[i].score }
}

spec fn each_beats_its_threshold<P: Owned>(draws: [Draw<P>]) -> Bool {
  every draw in draws { beats(draw.score, draw.threshold) }
}

fn weighed<P: Owned>(take draws: List<Draw<P>>, take endings: List<Ending>) -> Run<P> {
  proved require is_in_order(draws), each_beats_its_threshold(draws), not endings.is_empty()

  weighing = layers.weigh(draws.map(draw => draw.score), draws.map(draw => draw.threshold))
  weights =
    weighing.layers.flat_map(layer => { List.filled(layer.count, layer.weight / F64(layer.count)) })

  for at, edit draw in draws { draw.weight = weights[at] }
  Run {
    log_evidence: weighing.log_evidence,
    error: weighing.error,
    draws,
    layers: weighing.layers,
    endings,
  }
}

pub fn sample<P: Owned, E>(
  settings: Settings,
  prior: fn([F64]) -> P fails E,
  score: fn(P) -> F64 fails E,
) -> Run<P> fails E | BadScore {
  (stopped, ending) = sampler.explore(settings, uniforms => score(prior(uniforms)))
  var population = stopped
  population.retire_all()

  var draws = List<Draw<P>>()
  for at, point in population.retired {
    invariant draws.size == at and each_beats_its_threshold(draws)
    invariant every i in 0..at { identical(draws[i].score, population.retired[i].score) }

    parameters = prior(point.position)
    draws.push(Draw { parameters, score: point.score, threshold: point.threshold, weight: 0.0 })
  }

  weighed(draws, [ending])
}

// Returns true if every run that this is made of converged. If not, `endings` says why.
pub fn Run.is_converged(self) -> Bool {
  claim if result {
    every ending in @endings { ending.remaining < ending.tolerance }
  }

  @endings.all(ending => ending.stop == :converged)
}
