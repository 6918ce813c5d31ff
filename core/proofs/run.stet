part of run

// A point that has retired must have been drawn before then, since it beat its threshold.
proof fn live_is_born_less_retired<P: Owned>(score: Score, draws: [Draw<P>]) {
  require each_beats_its_threshold(draws)

  claim live_at(score, draws) == layers.born_less_retired(
    score,
    draws.map(draw => draw.score),
    draws.map(draw => draw.threshold),
  )

  if draws.size > 0 { live_is_born_less_retired(score, draws[..draws.size - 1]) }
}
