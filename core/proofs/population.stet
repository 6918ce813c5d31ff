part of population

proof fn same_start(all: [Point], start: [Point], rest: [Point]) {
  require is_permutation(all, start + rest),
    start.size <= all.size,
    identical(all[..start.size], start)

  claim is_permutation(all[start.size..], rest)

  prove identical(all, start + all[start.size..])
}

// Above the threshold, every live point has been drawn, and no retired one counts.
pub proof fn only_live_ones_count(population: Population, score: Score) {
  require beats(score, population.threshold)

  spec live = population.live().count(point => point.score >= score)

  claim live_at(score, population.points()) == live
  claim population.points().count(point => point.score >= score) == live

  prove live_at(score, population.retired) == 0
  prove population.retired.count(point => point.score >= score) == 0
  prove live_at(score, population.live()) == live
}
