// The main loop: retire the worst points and replace them, until there's a reason to stop.
import random { Rng }
import ./layers { beats }
import ./population { Population }
import ./slice
import ./tally { Score, impossible }

pub data Settings {
  // How many uniform numbers the mapping takes. It may be 0, for a model with nothing to fit.
  dimensions: Size,
  // The same seed gives the same run. Runs that will be merged need different seeds.
  seed: Int,
  // How many points are live. Four times as many halve the error, and miss fewer small peaks.
  population: Size = 500,
  // The run has converged once the remaining evidence is estimated at less than this multiple of
  // the evidence so far.
  tolerance: F64 = 0.01,
  // How far each replacement walks. A sweep is two slice moves for each dimension. If it's
  // none, there are 3, or enough for 48 moves if that's more.
  sweeps: Size? = none,
  // The most times that the model may be scored. It has to cover the first population.
  max_calls: Size? = none,
}
  where population >= 2
    and 0.0 < tolerance < F64.infinity()
    and sweeps != 0
    and (max_calls is not some(most) or most >= population)

// Curved ridges and separate peaks take many moves however few the dimensions are. With only 3
// sweeps, such models in test/calibration.stet scatter a fifth more than their stated errors.
fn sweep_count(settings: Settings) -> Int {
  settings.sweeps else max(3, 24.ceil_div(max(settings.dimensions, 1)))
}

pub table Stop | meaning: Str {
  converged    | "converged"
  plateau      | "stopped because all the live points have the same score"
  no_fit       | "stopped because none of the first points fits at all"
  stuck        | "stopped because a search for a better point couldn't move"
  out_of_calls | "stopped because it reached max_calls"
}

// How a run ended.
pub type Ending {
  pub readonly settings: Settings,
  pub readonly stop: Stop,
  // The estimate of the remaining evidence at the stop, as a multiple of the evidence so far.
  pub readonly remaining: F64,
  // How many times the model was scored.
  pub readonly calls: Int,
}
  claim if @stop == :converged { @remaining < @settings.tolerance }

// The scoring function gave NaN or positive infinity, for what these uniform numbers map to.
pub data BadScore { uniforms: List<F64>, score: F64 }

BadScore is Shown {
  fn text(self) -> Text { "the score for the uniform numbers {@uniforms} is {@score}" }
}

type OutOfCalls {}

// Returns the population as it was at the stop, with its last points still live.
pub fn explore<E>(settings: Settings, score_at: fn([F64]) -> F64 fails E) -> (Population, Ending)
    fails E | BadScore {
  claim if succeeds and result.1.stop == :converged {
    result.0.remaining() < settings.tolerance and result.0.live().size == settings.population
  }

  var rng = random.new(settings.seed), population = Population.new(), calls = 0
  stop = advance(edit population, edit rng, settings, position => {
    // A search that's cut short is dropped, since its point would still be close to its start.
    if calls == settings.max_calls { fail OutOfCalls {} }
    calls += 1
    score = score_at(position)
    Score.of(score) else fail BadScore { uniforms: position, score }
  }) catch OutOfCalls(_) {
    Stop.out_of_calls
  }

  ending = Ending { settings, stop, remaining: population.remaining(), calls }
  (population, ending)
}

fn advance<E>(
  edit population: Population,
  edit rng: Rng,
  settings: Settings,
  score_at: fn([F64]) -> Score fails E,
) -> Stop fails E {
  proved require population.live().size <= settings.population

  claim if succeeds and result == :converged {
    population.remaining() < settings.tolerance and population.live().size == settings.population
  }

  loop {
    invariant population.live().size <= settings.population

    while population.live().size < settings.population {
      spot = next_spot(population, edit rng, settings, score_at) else return :stuck
      population.add(spot.position, spot.score)
    }

    // Only a full population is judged, since the few that outlive a large tie say little about the
    // best fit.
    if reason_to_stop(population, settings.tolerance) is some(stop) { return stop }
    population.retire_worst()
  }
}

// The first points come straight from the prior, and the rest from a search.
fn next_spot<E>(
  population: Population,
  edit rng: Rng,
  settings: Settings,
  score_at: fn([F64]) -> Score fails E,
) -> slice.Spot? fails E {
  claim if succeeds and result is some(spot) { beats(spot.score, population.threshold) }

  if population.threshold is some(bar) {
    return slice.find_better(edit rng, population.live(), bar, sweep_count(settings), score_at)
  }

  position = slice.random_position(edit rng, settings.dimensions)
  score = score_at(position)
  slice.Spot { position, score }
}

fn reason_to_stop(population: Population, tolerance: F64) -> Stop? {
  claim (result == :converged) == (population.remaining() < tolerance)

  if population.remaining() < tolerance { return :converged }
  if not population.is_level() { return none }
  if population.best == impossible { :no_fit } else { :plateau }
}
