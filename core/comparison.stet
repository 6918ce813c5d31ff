// Weighs two models against each other.
import ./layers
import ./run { Run }
import ./sampler { Ending, Stop }

pub data Comparison {
  // The natural log of the first model's evidence over the second's. Above 0, it favors the first.
  log_bayes_factor: F64,
  // Its standard deviation, if the runs had different seeds.
  error: F64,
}

// A model's run stopped before it reached the best fits. In a merge, it's the run that got highest.
pub data Unfinished { stop: Stop }

Unfinished is Shown {
  fn text(self) -> Text { "can't compare a run that {@stop.meaning}" }
}

pub fn compare<A: Owned, B: Owned>(first: Run<A>, second: Run<B>) -> Comparison fails Unfinished {
  claim succeeds == (got_to_the_top(first) and got_to_the_top(second))
  claim if succeeds {
    identical(result.log_bayes_factor, first.log_evidence - second.log_evidence)
  }

  // A plateau's evidence is only right if it's the top, so one that a draw has beaten is never
  // taken on trust.
  claim if succeeds {
    not rests_on_a_false_plateau(first) and not rests_on_a_false_plateau(second)
  }

  // Draws that all have one score say nothing of how well other parameters might fit.
  claim if succeeds {
    not saw_only_one_score(first) and not saw_only_one_score(second)
  }

  // Runs that all finished are never refused, however they disagree.
  claim if all_finished(first) and all_finished(second) { succeeds }

  // A refusal never blames a run that finished.
  claim if fails Unfinished(refusal) { refusal.stop != :converged and refusal.stop != :plateau }

  check_finished(first)
  check_finished(second)
  Comparison {
    log_bayes_factor: first.log_evidence - second.log_evidence,
    error: first.error.hypot(second.error),
  }
}

spec fn has_finished(ending: Ending) -> Bool {
  ending.stop == :converged or ending.stop == :plateau
}

// A run finished, and any that got higher were cut short, with too little evidence to matter.
spec fn got_to_the_top<P: Owned>(run: Run<P>) -> Bool {
  any ending in run.endings {
    has_finished(ending) and every other in run.endings {
      other.best <= ending.best or (not has_finished(other) and leaves_little_above(run, ending))
    }
  }
}

spec fn leaves_little_above<P: Owned>(run: Run<P>, ending: Ending) -> Bool {
  ending.stop == :converged
    and layers.remaining_above(run.layers, ending.best) < ending.settings.tolerance
}

spec fn rests_on_a_false_plateau<P: Owned>(run: Run<P>) -> Bool {
  every ending in run.endings {
    ending.stop != :converged
      and (ending.stop != :plateau or any draw in run.draws { draw.score > ending.best })
  }
}

// It has parameters to fit, and they made no difference to any draw's score.
spec fn saw_only_one_score<P: Owned>(run: Run<P>) -> Bool {
  (every ending in run.endings { ending.settings.dimensions > 0 })
    and every one in run.draws, other in run.draws { one.score == other.score }
}

spec fn all_finished<P: Owned>(run: Run<P>) -> Bool {
  every ending in run.endings { has_finished(ending) }
}

// A run that was cut short can miss nearly all the evidence, and its error doesn't show that. In a
// merge, the finished run that got highest vouches for the others as far as it got.
fn check_finished<P: Owned>(run: Run<P>) fails Unfinished {
  claim succeeds == got_to_the_top(run)
  claim if fails Unfinished(refusal) { refusal.stop != :converged and refusal.stop != :plateau }

  highest = run.endings.max_by(ending => ending.best) else panic("a run has an ending")
  finished = run.endings.filter(ending => ending.stop is :converged | :plateau)
  reached = finished.max_by(ending => ending.best)?.best else fail Unfinished { stop: highest.stop }
  if reached == highest.best { return }

  // Any better point shows that a plateau wasn't the top. But a run that converged is often beaten
  // a little by luck, so what matters there is how much evidence may lie beyond it.
  remaining = layers.remaining_above(run.layers, reached)

  // Bests that tie have one estimate, even if they're 0 and -0.
  prove every ending in run.endings {
    if ending.best == reached {
      identical(layers.remaining_above(run.layers, ending.best), remaining)
    }
  }

  prove every ending in run.endings {
    if has_finished(ending) { ending.best <= reached }
  }

  is_negligible = finished.any(ending => {
    ending.best == reached and ending.stop == :converged and remaining < ending.settings.tolerance
  })

  if not is_negligible { fail Unfinished { stop: highest.stop } }
}
