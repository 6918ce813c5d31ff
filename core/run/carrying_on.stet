// Takes a run further, with a tighter tolerance or more calls.
part of run

// `looser_tolerance` holds the run's own, and `too_few_calls` the calls that it has made.
pub type CarryOnError = merged | looser_tolerance(F64) | too_few_calls(Int)

CarryOnError is Shown {
  fn text(self) -> Text {
    match self {
      :merged => "a merge of several runs can't be carried on"
      :looser_tolerance(own) => "the tolerance is looser than the run's own, which is {own}"
      :too_few_calls(made) => "max_calls is below the {made} calls that the run has already made"
    }
  }
}

pub fn carry_on<P: Owned, E>(
  run: Run<P>,
  prior: fn([F64]) -> P fails E,
  score: fn(P) -> F64 fails E,
  tolerance: F64,
  max_calls: Size?,
) -> Run<P> fails E | BadScore | CarryOnError {
  require tolerance > 0.0

  spec was = run.endings[0]
  spec is_looser = tolerance > was.settings.tolerance
  spec has_too_few_calls = max_calls is some(most) and most < was.calls
  spec is_refused = run.endings.size > 1 or is_looser or has_too_few_calls

  // Each refusal has its own reason, the first that applies is given, and nothing has been scored.
  claim if is_refused { (fails CarryOnError) and model_calls() == 0 } except [prior, score]
  claim if fails CarryOnError(reason) {
    match reason {
      :merged => run.endings.size > 1
      :looser_tolerance(_) => run.endings.size == 1 and is_looser
      :too_few_calls(_) => run.endings.size == 1 and not is_looser and has_too_few_calls
    }
  }

  claim if succeeds {
    result.endings.size == 1
      and identical(result.endings[0].settings, Settings { ..was.settings, tolerance, max_calls })
  }

  // What it returns is a whole run, by the rules that `sample` keeps.
  claim if succeeds {
    rules.shrinks_only_at_the_end(result, was.settings.population)
  }

  claim if succeeds {
    ending = result.endings[0]
    rules.estimates_what_remains(scores_of(result.draws), ending, phase_at(ending.stop))
  } except [prior, score]

  claim if succeeds {
    rules.shows_its_reason(scores_of(result.draws), result.endings[0])
  }

  claim if succeeds {
    (result.endings[0].stop == :flat_start) == rules.started_flat(result.draws, was.settings)
  }

  claim if succeeds {
    // A run that was already stuck doesn't make its last search again.
    was.stop == :stuck or says_if_stuck(result.endings[0].stop)
  } except [prior, score]

  // Calls count from the run's very beginning, and even if it fails they've kept to `max_calls`.
  claim if succeeds { result.endings[0].calls == was.calls + model_calls() } except [prior, score]
  claim if fails and not is_refused {
    max_calls is not some(most) or was.calls + model_calls() <= most
  } except [prior, score]

  // A run that could go no further isn't scored again.
  claim if was.stop is :plateau | :flat_start | :no_fit | :stuck {
    model_calls() == 0 and if succeeds { result.endings[0].stop == was.stop }
  } except [prior, score]

  // A bad score or a failure of the model is never passed over, and nothing else fails it.
  claim if succeeds { scores_were_good() } except [prior, score]
  claim if fails { is_refused or not scores_were_good() or draws_at failed _ } except [prior, score]

  earlier = run.endings[0]
  if run.endings.size > 1 { fail CarryOnError.merged }
  if tolerance > earlier.settings.tolerance {
    fail CarryOnError.looser_tolerance(earlier.settings.tolerance)
  }

  if max_calls is some(most) and most < earlier.calls {
    fail CarryOnError.too_few_calls(earlier.calls)
  }

  settings = Settings { ..earlier.settings, tolerance, max_calls }
  stopped = sampler.explore_further(
    earlier,
    run.journals[0].value,
    settings,
    uniforms => score(prior(uniforms)),
  )
  finish(stopped, prior)
}
