// Makes a run from its beginning.
part of run

pub fn sample<P: Owned, E>(
  settings: Settings,
  prior: fn([F64]) -> P fails E,
  score: fn(P) -> F64 fails E,
) -> Run<P> fails E | BadScore {
  claim if succeeds {
    result.endings.size == 1 and identical(result.endings[0].settings, settings)
  }

  // It returns just the points that it made, each with the threshold that was in force for it.
  claim if succeeds {
    is_permutation(result.draws.map(rules.draw_marks), points_made().map(rules.point_marks))
  } except [prior, score]

  claim if succeeds { rules.shrinks_only_at_the_end(result, settings.population) }

  // However it stopped, `best` and `remaining` are those of the points that it returns.
  claim if succeeds {
    ending = result.endings[0]
    rules.estimates_what_remains(scores_of(result.draws), ending, phase_at(ending.stop))
  } except [prior, score]

  // The reason for stopping is true. Ending's own claims cover `remaining` and `:out_of_calls`.
  claim if succeeds {
    rules.shows_its_reason(scores_of(result.draws), result.endings[0])
  }

  claim if succeeds {
    (result.endings[0].stop == :flat_start) == rules.started_flat(result.draws, settings)
  }

  claim if succeeds { says_if_stuck(result.endings[0].stop) } except [prior, score]

  // `calls` is a true count, and even a run that fails has kept to `max_calls`.
  claim if succeeds { result.endings[0].calls == model_calls() } except [prior, score]
  claim if fails {
    settings.max_calls is not some(most) or model_calls() <= most
  } except [prior, score]

  // A bad score or a failure of the model is never passed over, and nothing else fails a run.
  claim if succeeds { scores_were_good() } except [prior, score]
  claim if fails { not scores_were_good() or draws_at failed _ } except [prior, score]

  stopped = sampler.explore(settings, uniforms => score(prior(uniforms)))
  proof permutation_map(stopped.population.points(), points_made(), rules.point_marks)
  finish(stopped, prior)
}

// Retires the points that were live at the stop, and weighs them with the rest.
fn finish<P: Owned, E>(take stopped: Stopped, prior: fn([F64]) -> P fails E) -> Run<P> fails E {
  proved require sampler.is_explored(stopped.population, stopped.ending)

  spec at_stop = (old stopped).population
  spec ending = (old stopped).ending

  claim if succeeds { identical(result.endings, [ending]) }
  claim if succeeds {
    is_permutation(result.draws.map(rules.draw_marks), at_stop.points().map(rules.point_marks))
  }

  claim if succeeds {
    rules.shrinks_only_at_the_end(result, ending.settings.population)
  }

  claim if succeeds { rules.shows_its_reason(scores_of(result.draws), ending) }
  claim if succeeds {
    rules.estimates_what_remains(
      scores_of(result.draws),
      ending,
      phase_of(at_stop, ending.settings),
    )
  }

  claim if succeeds {
    (ending.stop == :flat_start) == rules.started_flat(result.draws, ending.settings)
  }

  var population = take stopped.population
  population.retire_all()
  draws = draws_at(population.retired, prior)
  run = weighed(draws, [stopped.ending], [Frozen.of(take stopped.journal)])
  proof rules.follow_from_the_points(run, at_stop, population.retired, ending)
  proof rules.flat_start_is_shown(run.draws, at_stop, population.retired, ending)
  run
}

pub spec fn are_at<P: Owned>(draws: [Draw<P>], points: [Point]) -> Bool {
  draws.size == points.size and every i in 0..points.size {
    identical(draws[i].score, points[i].score)
      and identical(draws[i].threshold, points[i].threshold)
  }
}

fn draws_at<P: Owned, E>(points: [Point], prior: fn([F64]) -> P fails E) -> List<Draw<P>> fails E {
  claim if succeeds {
    identical(scores_of(result), points.map(point => point.score))
  }

  claim if succeeds { are_at(result, points) }

  var draws = List<Draw<P>>()
  for point in points {
    parameters = prior(point.position)
    draws.push(Draw { parameters, score: point.score, threshold: point.threshold, weight: 0.0 })
  }

  draws
}
