part of rules

// `points` are those of `stopped`, once the live ones have retired too.
pub proof fn follow_from_the_points<P: Owned>(
  run: Run<P>,
  stopped: Population,
  points: [Point],
  ending: Ending,
) {
  require is_explored(stopped, ending)
  require are_at(run.draws, points),
    stopped.ends_as(points),
    is_permutation(points, stopped.points())

  spec size = ending.settings.population

  claim is_permutation(run.draws.map(draw_marks), stopped.points().map(point_marks))
  claim shrinks_only_at_the_end(run, size)
    and shows_its_reason(scores_of(run.draws), ending)
    and estimates_what_remains(scores_of(run.draws), ending, phase_of(stopped, ending.settings))

  prove identical(run.draws.map(draw_marks), points.map(point_marks))
  prove identical(scores_of(run.draws), points.map(point => point.score))
  reason_is_shown(stopped, points, ending)
  remaining_is_estimated(stopped, points, ending)
  prove every layer in run.layers {
    layer.population == min(size, run.draws.count(draw => draw.score >= layer.score))
  } by {
    counts_are_the_points(run.draws, points, layer.score)
    layer_has_a_point(run.layers, points, layer)
    population_only_shrinks_at_the_end(stopped, points, size, layer.score)
  }
}

proof fn reason_is_shown(stopped: Population, points: [Point], ending: Ending) {
  require bears_out(stopped, ending.settings, ending.stop)
  require stopped.ends_as(points)

  claim shows_its_reason(points.map(point => point.score), ending)
}

pub proof fn flat_start_is_shown<P: Owned>(
  draws: [Draw<P>],
  stopped: Population,
  points: [Point],
  ending: Ending,
) {
  require is_explored(stopped, ending)
  require are_at(draws, points), is_permutation(points, stopped.points())

  claim (ending.stop == :flat_start) == started_flat(draws, ending.settings)

  if stopped.retired.is_empty() {
    prove stopped.threshold is none
    prove ending.stop is :flat_start | :plateau | :no_fit
    prove every point in points { point.threshold is none }
    prove draws.size > 0 and draws[0].threshold is none and points[0].threshold is none
  } else {
    prove population.first_ones_differ(points)
  }
}

proof fn population_only_shrinks_at_the_end(
  stopped: Population,
  points: [Point],
  size: Size,
  score: Score,
) {
  require is_permutation(points, stopped.points())
  require stopped.was_refilled_to(size), stopped.live().size <= size
  require any point in points { point.score == score }

  claim population.live_at(score, points) == min(size, points.count(point => point.score >= score))

  prove population.live_at(score, points) == population.live_at(score, stopped.points())
  prove points.count(point => point.score >= score)
    == stopped.points().count(point => point.score >= score)

  if beats(score, stopped.threshold) {
    population.only_live_ones_count(stopped, score)
  } else {
    prove any point in stopped.retired { point.score == score }
    prove every point in stopped.retired {
      if point.score == score {
        population.live_at(score, stopped.points())
          == population.live_at(point.score, stopped.points())
      }
    }

    prove population.live_at(score, points) == size
    population.live_ones_reach(score, points)
  }
}

proof fn counts_are_the_points<P: Owned>(draws: [Draw<P>], points: [Point], score: Score) {
  require are_at(draws, points)

  claim run.live_at(score, draws) == population.live_at(score, points)
  claim draws.count(draw => draw.score >= score) == points.count(point => point.score >= score)

  if draws.size > 0 {
    counts_are_the_points(draws[..draws.size - 1], points[..draws.size - 1], score)
  }
}

proof fn remaining_is_estimated(stopped: Population, points: [Point], ending: Ending) {
  require is_explored(stopped, ending),
    stopped.ends_as(points),
    is_permutation(points, stopped.points())

  spec scores = points.map(point => point.score)

  claim estimates_what_remains(scores, ending, phase_of(stopped, ending.settings))

  size = ending.settings.population
  retired = stopped.retired.size
  if stopped.live().size < size {
    prove every i in 0..scores.size { fills(scores, scores[i], size) == (i < retired) } by {
      only_retired_ones_fill(stopped, points, size, i)
    }

    layers.count_of_range(scores, 0, retired, score => fills(scores, score, size))
  }

  prove every point in points { point.score <= stopped.best }
}

proof fn only_retired_ones_fill(stopped: Population, points: [Point], size: Size, at: Int) {
  require stopped.was_refilled_to(size), stopped.live().size < size, 0 <= at < points.size
  require stopped.ends_as(points), is_permutation(points, stopped.points())

  claim fills(points.map(point => point.score), points[at].score, size)
    == (at < stopped.retired.size)

  least = points[at].score
  if at < stopped.retired.size {
    population.live_ones_reach(least, stopped.points())
  } else {
    population.only_live_ones_count(stopped, least)
  }
}

proof fn layer_has_a_point(all: [layers.Layer], points: [Point], layer: layers.Layer) {
  require layers.are_grouped(all, points.map(point => point.score))
  require any other in all { identical(other, layer) }

  claim any point in points { point.score == layer.score }
}
