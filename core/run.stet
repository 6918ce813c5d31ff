// What a run gives back: the evidence, the weighted draws, and why it stopped.
//
// Each job that makes or reads a Run has a file in run/. They're parts of this module, so that they
// can reach a Run's journals, and take one apart without copying its parameters.
part run/sampling, run/carrying_on, run/merging, run/later_saves, run/saving, run/summaries
part proofs/latest, proofs/run

import ./budget { BadScore, model_calls, scores_were_good }
import ./envelope { LoadError }
import ./journal { Journal }
import ./layers { Layer, Threshold, are_grouped, beats }
import ./population { Point }
import ./rules
import ./sampler { Ending, Settings, Stop, Stopped, phase_at, phase_of, points_made, says_if_stuck }
import ./saved { Part }
import ./tally { Score, impossible }

pub data Draw<P: Owned> {
  parameters: P,
  score: Score,
  // The score that this draw had to beat. It's none for one of a run's first points.
  threshold: Threshold,
  // This draw's share of the posterior. A run's weights add up to 1, unless nothing fitted.
  weight: F64,
}

pub type Run<P: Owned> {
  // The natural log of the evidence, which is the fit averaged over the prior.
  pub readonly log_evidence: F64,
  // The standard deviation of `log_evidence`.
  pub readonly error: F64,
  // Every point in the order that it retired, ending with those that were live at the stop.
  pub readonly draws: List<Draw<P>>,
  // The same points, grouped by score.
  pub readonly layers: List<Layer>,
  // There's one for each independent run that this is made of.
  pub readonly endings: List<Ending>,
  // There's one for each ending. A merge shares them with its runs.
  journals: List<Frozen<Journal>>,
}
  claim is_in_order(@draws)
  claim each_beats_its_threshold(@draws)
  claim not @endings.is_empty() and @journals.size == @endings.size
  claim are_consistent(scores_of(@draws), @endings)
  claim are_grouped(@layers, scores_of(@draws))
  claim every layer in @layers { layer.population == live_at(layer.score, @draws) }

// Runs are equal if all that a caller can read of them is.
pub Run<P: Owned + Equal> is Equal {
  fn equals(self, other: Run<P>) -> Bool {
    @log_evidence == other.log_evidence
      and @error == other.error
      and @draws == other.draws
      and @layers == other.layers
      and @endings == other.endings
  }
}

pub spec fn scores_of<P: Owned>(draws: [Draw<P>]) -> [Score] { draws.map(draw => draw.score) }

spec fn is_in_order<P: Owned>(draws: [Draw<P>]) -> Bool {
  every i in 0..draws.size, j in 0..i { draws[j].score <= draws[i].score }
}

spec fn each_beats_its_threshold<P: Owned>(draws: [Draw<P>]) -> Bool {
  every draw in draws { beats(draw.score, draw.threshold) }
}

spec fn are_consistent(scores: [Score], endings: [Ending]) -> Bool {
  are_within_reach(scores, endings) and vary_if_a_run_climbed(scores, endings)
}

// A run with parameters to fit can't finish without seeing its score change.
spec fn vary_if_a_run_climbed(scores: [Score], endings: [Ending]) -> Bool {
  every ending in endings {
    if ending.settings.dimensions > 0 and ending.stop is :converged | :plateau {
      any low in scores, high in scores { low < high }
    }
  }
}

// No score is better than every run's best.
spec fn are_within_reach(scores: [Score], endings: [Ending]) -> Bool {
  every score in scores {
    any ending in endings { score <= ending.best }
  }
}

// How many points were live when `score` was the worst: they had been drawn, and hadn't retired.
pub spec fn live_at<P: Owned>(score: Score, draws: [Draw<P>]) -> Int {
  draws.count(draw => beats(score, draw.threshold) and draw.score >= score)
}

// All of a draw but its weight, which depends on the other draws.
spec fn unweighted<P: Owned>(draw: Draw<P>) -> (P, Score, Threshold) {
  (draw.parameters, draw.score, draw.threshold)
}

fn weighed<P: Owned>(
  take draws: List<Draw<P>>,
  take endings: List<Ending>,
  take journals: List<Frozen<Journal>>,
) -> Run<P> {
  proved require is_in_order(draws), each_beats_its_threshold(draws), not endings.is_empty()
  proved require are_consistent(scores_of(draws), endings), journals.size == endings.size

  claim identical(result.endings, old endings) and result.draws.size == old draws.size
  claim identical(result.draws.map(unweighted), (old draws).map(unweighted))
  claim identical(scores_of(result.draws), scores_of(old draws))

  prove every score in scores_of(draws) {
    layers.tie_was_live(score, scores_of(draws), draws.map(draw => draw.threshold))
  } by {
    ties_were_live(score, draws)
  }

  weighing = layers.weigh(draws.map(draw => draw.score), draws.map(draw => draw.threshold))
  var weights = List<F64>()
  for at, layer in weighing.layers {
    invariant weights.size == weighing.layers[..at].sum(earlier => earlier.count)

    weights.grow_by(layer.count, layer.weight / F64(layer.count))
  }

  for at, edit draw in draws { draw.weight = weights[at] }

  prove every layer in weighing.layers { layer.population == live_at(layer.score, draws) } by {
    live_is_born_less_retired(layer.score, draws)
  }

  Run {
    log_evidence: weighing.log_evidence,
    error: weighing.error,
    draws,
    layers: weighing.layers,
    endings,
    journals,
  }
}
