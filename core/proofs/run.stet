part of run

// A point that has retired must have been drawn before then, since it beat its threshold.
proof fn live_is_born_less_retired<P: Owned>(score: Score, draws: [Draw<P>]) {
  require each_beats_its_threshold(draws)

  claim live_at(score, draws) == layers.born_less_retired(
    score,
    draws.map(draw => draw.score),
    draws.map(draw => draw.threshold),
  )

  if draws.size > 0 { live_is_born_less_retired(score, draws[..draws.size - 1]) }
}

proof fn ties_were_live<P: Owned>(score: Score, draws: [Draw<P>]) {
  require each_beats_its_threshold(draws)

  claim layers.tie_was_live(score, scores_of(draws), draws.map(draw => draw.threshold))

  if draws.size > 0 { ties_were_live(score, draws[..draws.size - 1]) }
}

proof fn live_is_pooled<P: Owned>(score: Score, runs: [Run<P>]) {
  claim live_at(score, runs.flat_map(run => run.draws))
    == runs.sum(run => live_at(score, run.draws))

  if runs.size > 0 { live_is_pooled(score, runs[..runs.size - 1]) }
}

proof fn live_ignores_order_and_weights<P: Owned>(score: Score, a: [Draw<P>], b: [Draw<P>]) {
  require is_permutation(a.map(unweighted), b.map(unweighted))

  claim live_at(score, a) == live_at(score, b)

  prove live_at(score, a)
    == a.map(unweighted).count(draw => beats(score, draw.2) and draw.1 >= score)
}

proof fn pooled_runs_are_consistent<P: Owned>(runs: [Run<P>]) {
  claim are_consistent(
    scores_of(runs.flat_map(run => run.draws)),
    runs.flat_map(run => run.endings),
  )

  if runs.size > 0 {
    earlier = runs[..runs.size - 1]
    last = runs[runs.size - 1]
    pooled_runs_are_consistent(earlier)
    consistency_joins(
      earlier.flat_map(run => run.draws),
      earlier.flat_map(run => run.endings),
      last.draws,
      last.endings,
    )
  }
}

proof fn pooled_runs_are_whole<P: Owned>(runs: [Run<P>]) {
  spec draws = runs.flat_map(run => run.draws)

  claim each_beats_its_threshold(draws) and draws.size == runs.sum(run => run.draws.size)
  claim runs.flat_map(run => run.journals).size == runs.flat_map(run => run.endings).size

  if runs.size > 0 { pooled_runs_are_whole(runs[..runs.size - 1]) }
}

proof fn consistency_joins<P: Owned>(a: [Draw<P>], of_a: [Ending], b: [Draw<P>], of_b: [Ending]) {
  require are_consistent(scores_of(a), of_a), are_consistent(scores_of(b), of_b)

  claim are_consistent(scores_of(a + b), of_a + of_b)
}

proof fn consistency_ignores_order<P: Owned>(a: [Draw<P>], b: [Draw<P>], endings: [Ending]) {
  require is_permutation(a, b), are_consistent(scores_of(b), endings)

  claim are_consistent(scores_of(a), endings)
}
