part of run

// A point that has retired must have been drawn before then, since it beat its threshold.
proof fn live_is_born_less_retired<P: Owned>(score: Score, draws: [Draw<P>]) {
  require each_beats_its_threshold(draws)

  claim live_at(score, draws) == layers.born_less_retired(
    score,
    draws.map(draw => draw.score),
    draws.map(draw => draw.threshold),
  )

  if draws.size > 0 { live_is_born_less_retired(score, draws[..draws.size - 1]) }
}

proof fn sizes_add_up<P: Owned>(runs: [Run<P>]) {
  claim runs.flat_map(run => run.draws).size == runs.sum(run => run.draws.size)

  if runs.size > 0 { sizes_add_up(runs[..runs.size - 1]) }
}

proof fn live_is_pooled<P: Owned>(score: Score, runs: [Run<P>]) {
  claim live_at(score, runs.flat_map(run => run.draws))
    == runs.sum(run => live_at(score, run.draws))

  if runs.size > 0 { live_is_pooled(score, runs[..runs.size - 1]) }
}

proof fn live_ignores_order_and_weights<P: Owned>(score: Score, a: [Draw<P>], b: [Draw<P>]) {
  require is_permutation(a.map(unweighted), b.map(unweighted))

  claim live_at(score, a) == live_at(score, b)

  prove live_at(score, a)
    == a.map(unweighted).count(draw => beats(score, draw.2) and draw.1 >= score)
}
