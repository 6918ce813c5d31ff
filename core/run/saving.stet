// Turns a run into text, and reads it back.
part of run

pub fn save<P: Owned>(run: Run<P>) -> Text {
  var parts = List<Part>()
  for at, ending in run.endings {
    parts.push(Part {
      settings: ending.settings,
      stop: ending.stop,
      calls: ending.calls,
      journal: run.journals[at].value,
    })
  }

  saved.write(parts)
}

// Makes each part's run again, and merges them as `pool` does, but without copying any parameters.
// The sort is stable, so tied draws come in the same order however the merges were nested.
pub fn load<P: Owned, E>(text: Str, prior: fn([F64]) -> P fails E) -> Run<P> fails E | LoadError {
  // Whatever the text, the result also keeps Run's own claims.
  claim if succeeds { are_mergeable(result.endings) }

  var draws = List<Draw<P>>(), endings = List<Ending>(), journals = List<Frozen<Journal>>()
  for part in saved.read(text) {
    invariant are_consistent(scores_of(draws), endings) and each_beats_its_threshold(draws)
    invariant journals.size == endings.size

    stopped = sampler.replay(part.journal, part.settings, part.stop, part.calls)
      else fail LoadError.inconsistent

    Run { draws: own_draws, endings: own_endings, journals: own_journals, .. } =
      finish(stopped, prior)
    proof consistency_joins(draws, endings, own_draws, own_endings)
    draws.append(own_draws)
    endings.append(own_endings)
    journals.append(own_journals)
  }

  check_mergeable(endings) catch _ { fail LoadError.inconsistent }
  spec pooled = draws
  draws.sort_by(draw => draw.score)
  proof consistency_ignores_order(draws, pooled, endings)
  weighed(draws, endings, journals)
}
