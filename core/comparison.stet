// Weighs two models against each other.
import ./run { Run }
import ./sampler { Stop }

pub data Comparison {
  // The natural log of the first model's evidence over the second's. Above 0, it favors the first.
  log_bayes_factor: F64,
  // Its standard deviation, if the runs had different seeds.
  error: F64,
}

// A model's run stopped before it reached the best fits.
pub data Unfinished { stop: Stop }

Unfinished is Shown {
  fn text(self) -> Text { "can't compare a run that {@stop.meaning}" }
}

pub fn compare<A: Owned, B: Owned>(first: Run<A>, second: Run<B>) -> Comparison fails Unfinished {
  claim succeeds == (got_to_the_top(first) and got_to_the_top(second))
  claim if succeeds {
    identical(result.log_bayes_factor, first.log_evidence - second.log_evidence)
  }

  // A plateau's evidence is only right if it's the top, so one that a draw has beaten is never
  // taken on trust.
  claim if succeeds {
    not rests_on_a_false_plateau(first) and not rests_on_a_false_plateau(second)
  }

  // Runs that all finished are never refused, however they disagree.
  claim if all_finished(first) and all_finished(second) { succeeds }

  check_finished(first)
  check_finished(second)
  Comparison {
    log_bayes_factor: first.log_evidence - second.log_evidence,
    error: first.error.hypot(second.error),
  }
}

spec fn got_to_the_top<P: Owned>(run: Run<P>) -> Bool {
  any ending in run.endings { ending.stop == :converged or ending.stop == :plateau }
}

spec fn rests_on_a_false_plateau<P: Owned>(run: Run<P>) -> Bool {
  every ending in run.endings {
    ending.stop != :converged
      and (ending.stop != :plateau or any draw in run.draws { draw.score > ending.best })
  }
}

spec fn all_finished<P: Owned>(run: Run<P>) -> Bool {
  every ending in run.endings { ending.stop == :converged or ending.stop == :plateau }
}

// A run that was cut short can miss nearly all the evidence, and its error doesn't show that. In a
// merge, one run that got to the top is enough.
fn check_finished<P: Owned>(run: Run<P>) fails Unfinished {
  if not run.endings.any(ending => ending.stop is :converged | :plateau) {
    fail Unfinished { stop: run.endings[0].stop }
  }
}
