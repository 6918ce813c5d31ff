part of population

// Above the threshold, every live point has been drawn, and no retired one counts.
pub proof fn only_live_ones_count(population: Population, score: Score) {
  require beats(score, population.threshold)

  spec live = population.live().count(point => point.score >= score)

  claim live_at(score, population.points()) == live
  claim population.points().count(point => point.score >= score) == live

  prove live_at(score, population.retired) == 0
}

proof fn tie_leaves_a_full_population(
  before: Population,
  tied: [Point],
  rest: [Point],
  size: Size,
) {
  require is_permutation(tied + rest, before.live()), before.live().size == size
  require tied.size >= 1, every point in tied { point.score == tied[0].score }
  require every point in rest { point.score > tied[0].score }

  spec retired = before.retired + tied

  claim if before.was_refilled_to(size) {
    identical(
      tally_of(retired.map(point => point.score), size),
      before.tally.with_layer(tied[0].score, tied.size, size),
    ) and every point in retired { live_at(point.score, retired + rest) == size }
  }

  worst = tied[0].score
  prove every point in before.live() { point.score >= worst }
  tally.one_more_tie(before.retired.map(point => point.score), tied.map(point => point.score), size)
  prove is_permutation(retired + rest, before.points())
  prove every point in retired {
    live_at(point.score, retired + rest) == live_at(point.score, before.points())
  }

  prove every point in tied { live_at(point.score, before.points()) == size } by {
    only_live_ones_count(before, point.score)
    prove before.live().count(other => other.score >= point.score) == size
  }
}

// Every point that's live at a score is at least that good.
pub proof fn live_ones_reach(score: Score, points: [Point]) {
  claim live_at(score, points) <= points.count(point => point.score >= score)

  if points.size > 0 { live_ones_reach(score, points[..points.size - 1]) }
}
