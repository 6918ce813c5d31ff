// The main loop: retire the worst points and replace them, until there's a reason to stop.
import random { Rng }
import ./budget { BadScore, Budget, OutOfCalls, model_calls, scores_were_good }
import ./journal { Journal }
import ./layers { beats }
import ./population { Point, Population, share_a_number }
import ./slice
import ./tally { Score, impossible }

pub data Settings {
  // How many uniform numbers the mapping takes. It may be 0, for a model with nothing to fit.
  dimensions: Size,
  // The same seed gives the same run. Runs that will be merged need different seeds.
  seed: Int,
  // How many points are live. Four times as many halve the error, and miss fewer small peaks.
  // With fewer than 10, the stated error can be far too small.
  population: Size = 500,
  // The run has converged once the remaining evidence is estimated at less than this multiple of
  // the evidence so far.
  tolerance: F64 = 0.01,
  // How far each replacement walks. A sweep is two slice moves for each dimension. If it's
  // none, there are 3, or enough for 48 moves if that's more.
  sweeps: Size? = none,
  // The most times that the model may be scored. It has to cover the first population.
  max_calls: Size? = none,
}
  where population >= 2
    and 0.0 < tolerance < F64.infinity()
    and sweeps != 0
    and (max_calls is not some(most) or most >= population)

// Curved ridges and separate peaks take many moves however few the dimensions are. With only 3
// sweeps, such models in test/calibration.stet scatter a fifth more than their stated errors.
fn sweep_count(settings: Settings) -> Int {
  settings.sweeps else max(3, 24.ceil_div(max(settings.dimensions, 1)))
}

pub table Stop | meaning: Str {
  converged    | "converged"
  plateau      | "stopped because all the live points have the same score"
  no_fit       | "stopped because none of the first points fits at all"
  stuck        | "stopped because a search for a better point couldn't move"
  out_of_calls | "stopped because it reached max_calls"
  flat_start   | "stopped because all of the first points have the same score"
}

// How a run ended.
pub type Ending {
  pub readonly settings: Settings,
  pub readonly stop: Stop,
  // The best score among the run's draws.
  pub readonly best: Score,
  // The estimate of the remaining evidence at the stop, as a multiple of the evidence so far.
  pub readonly remaining: F64,
  // How many times the model was scored.
  pub readonly calls: Int,
}
  claim if @stop == :converged { @remaining < @settings.tolerance }
  claim if @stop is :plateau | :flat_start | :no_fit { not (@remaining < @settings.tolerance) }
  claim @calls >= @settings.population
  claim @settings.max_calls is not some(most) or @calls <= most
  claim if @stop == :out_of_calls { @calls == @settings.max_calls }

// Says that a population is as its reason for stopping says.
pub spec fn bears_out(population: Population, settings: Settings, stop: Stop) -> Bool {
  live = population.live()
  is_full = live.size == settings.population
  has_retired = not population.retired.is_empty()
  is_refilling = has_retired and live.size < settings.population
  is_small = population.remaining() < settings.tolerance
  shares_a_number = share_a_number(live, settings.dimensions)
  ties_and_fits = every point in live { impossible < point.score == population.best }
  match stop {
    :converged => is_full and is_small and not shares_a_number
    :plateau => is_full
      and not is_small
      and ties_and_fits
      and not shares_a_number
      and (settings.dimensions == 0 or has_retired)
    :flat_start =>
      is_full and not is_small and ties_and_fits and settings.dimensions > 0 and not has_retired
    :no_fit => is_full and not is_small and every point in live { point.score == impossible }
    :stuck => is_refilling or (is_full and has_retired and shares_a_number)
    :out_of_calls => is_refilling
  }
}

// Whether a run had all its live points when it stopped, or was partway through replacing some.
pub spec type Phase = full | refilling

pub spec fn phase_of(population: Population, settings: Settings) -> Phase {
  if population.live().size < settings.population { :refilling } else { :full }
}

// These are the two ways to get stuck. Replaying a run finds a shared number again, but it makes no
// searches.
spec fn a_search_was_stuck() -> Bool { slice.find_better returned none }
spec fn a_number_was_shared() -> Bool { Population.shares_a_number returned true }

spec fn got_stuck() -> Bool { a_search_was_stuck() or a_number_was_shared() }

// Says that the reason is `:stuck` just if one of those happened, and that they didn't both.
pub spec fn says_if_stuck(stop: Stop) -> Bool {
  (stop == :stuck) == got_stuck() and not (a_search_was_stuck() and a_number_was_shared())
}

// The phase that a run was in if it stopped for this reason.
pub spec fn phase_at(stop: Stop) -> Phase {
  match stop {
    :converged | :plateau | :flat_start | :no_fit => :full
    :stuck => if a_number_was_shared() { :full } else { :refilling }
    :out_of_calls => :refilling
  }
}

pub spec fn points_made() -> [Point] { next_point.calls.filter_map(call => call.result else none) }

// A run as it was when it stopped, with its last points still live.
pub data Stopped { population: Population, ending: Ending, journal: Journal }

pub spec fn is_explored(stopped: Population, ending: Ending) -> Bool {
  bears_out(stopped, ending.settings, ending.stop)
    and stopped.was_refilled_to(ending.settings.population)
    and stopped.never_left_a_level_start()
    and identical(ending.remaining, stopped.remaining())
    and identical(ending.best, stopped.best)
}

fn stopped_at(
  take population: Population,
  take journal: Journal,
  settings: Settings,
  stop: Stop,
  calls: Int,
) -> Stopped {
  proved require bears_out(population, settings, stop), bears_out_calls(calls, settings, stop)
  proved require population.was_refilled_to(settings.population)
  proved require population.never_left_a_level_start()

  ending = Ending {
    settings,
    stop,
    best: population.best,
    remaining: population.remaining(),
    calls,
  }

  Stopped { population, ending, journal }
}

fn bears_out_calls(calls: Int, settings: Settings, stop: Stop) -> Bool {
  calls >= settings.population
    and (settings.max_calls is not some(most) or calls <= most)
    and (stop != :out_of_calls or calls == settings.max_calls)
}

pub fn explore<E>(settings: Settings, score_at: fn([F64]) -> F64 fails E) -> Stopped
    fails E | BadScore {
  claim if succeeds { is_explored(result.population, result.ending) }
  claim if succeeds { says_if_stuck(result.ending.stop) } except [score_at]
  claim if succeeds {
    phase_of(result.population, settings) == phase_at(result.ending.stop)
  } except [score_at]

  claim if succeeds { is_permutation(result.population.points(), points_made()) } except [score_at]
  claim if succeeds { identical(result.ending.settings, settings) }
  claim if succeeds { result.ending.calls == model_calls() } except [score_at]
  claim succeeds == scores_were_good() except [score_at]
  claim if fails {
    settings.max_calls is not some(most) or model_calls() <= most
  } except [score_at]

  var population = Population.new(), journal = Journal.new(settings.seed)
  var budget = Budget.new(settings.max_calls)
  stop = advance(edit population, edit journal, edit budget, settings, score_at)
  journal.paid = budget.paid
  stopped_at(population, journal, settings, stop, budget.calls)
}

// Goes on from where a run stopped. `settings` may only differ from that run's in a tighter
// `tolerance` and in `max_calls`, so a run that had them from the start would have got this far.
pub fn explore_further<E>(
  earlier: Ending,
  take journal: Journal,
  settings: Settings,
  score_at: fn([F64]) -> F64 fails E,
) -> Stopped fails E | BadScore {
  proved require settings.population == earlier.settings.population
  proved require settings.dimensions == earlier.settings.dimensions
  proved require settings.tolerance <= earlier.settings.tolerance
  proved require settings.max_calls is not some(most) or earlier.calls <= most

  claim if succeeds { is_explored(result.population, result.ending) }
  claim if succeeds {
    // A run that was already stuck doesn't make its last search again.
    earlier.stop == :stuck or says_if_stuck(result.ending.stop)
  } except [score_at]

  claim if succeeds {
    phase_of(result.population, settings) == phase_at(result.ending.stop)
  } except [score_at]

  claim if succeeds { identical(result.ending.settings, settings) }
  claim if succeeds { result.ending.calls == earlier.calls + model_calls() } except [score_at]
  claim succeeds == scores_were_good() except [score_at]
  claim if fails {
    settings.max_calls is not some(most) or earlier.calls + model_calls() <= most
  } except [score_at]

  claim if earlier.stop is :plateau | :flat_start | :no_fit | :stuck {
    succeeds and result.ending.stop == earlier.stop and model_calls() == 0
  } except [score_at]

  var run = replay(journal, earlier.settings, earlier.stop, earlier.calls)
    else panic("a run's own journal leads to its ending")

  var budget = Budget.new(settings.max_calls, earlier.calls, run.journal.paid)
  stop = match earlier.stop {
    :converged | :out_of_calls =>
      advance(edit run.population, edit run.journal, edit budget, settings, score_at)
    :plateau | :flat_start | :no_fit | :stuck => earlier.stop
  }

  run.journal.paid = budget.paid
  stopped_at(take run.population, take run.journal, settings, stop, budget.calls)
}

// Puts a journal's points through a population again, which leaves it just as the run did, down to
// the order of its live points. Returns none if they couldn't have made a run that ended this way.
pub fn replay(take journal: Journal, settings: Settings, stop: Stop, calls: Int) -> Stopped? {
  claim if result is some(stopped) {
    is_explored(stopped.population, stopped.ending)
      and identical(stopped.ending.settings, settings)
      and stopped.ending.stop == stop
      and stopped.ending.calls == calls
  }

  claim if result is some(stopped) {
    phase_of(stopped.population, settings) == phase_at(stop)
      and (stop == :stuck or not a_number_was_shared())
  }

  if not journal.is_in_cube(settings.dimensions) { return none }
  if not bears_out_calls(calls, settings, stop) { return none }

  var population = Population.new(), reason: Stop? = none
  for at, score in journal.scores {
    // Every layer so far retired from a full population.
    invariant population.was_refilled_to(settings.population)

    // Nothing has retired unless the first points differed.
    invariant population.never_left_a_level_start()
    invariant (reason is none) == (population.live().size < settings.population)
    invariant (reason == :stuck) == a_number_was_shared()

    // Any reason that has been found is a true one.
    invariant reason is not some(why) or bears_out(population, settings, why)

    threshold = population.threshold
    if reason is not none or (threshold is some(bar) and score <= bar) { return none }
    population.add(Point { position: journal.position(at, settings.dimensions), score, threshold })
    if population.live().size == settings.population {
      reason = reason_to_stop(population, settings)
      if reason is none { population.retire_worst() }
    }
  }

  was_searching = reason is none and not population.retired.is_empty()
  if not (reason == stop or (was_searching and stop is :stuck | :out_of_calls)) { return none }

  // An old save may have begun a search after its live points came to share a number. Its
  // `remaining` was estimated a layer later, so it wouldn't read back the same.
  if reason == :stuck and not journal.paid.is_empty() { return none }

  stopped_at(population, journal, settings, stop, calls)
}

fn advance<E>(
  edit population: Population,
  edit journal: Journal,
  edit budget: Budget,
  settings: Settings,
  score_at: fn([F64]) -> F64 fails E,
) -> Stop fails E | BadScore {
  proved require population.live().size <= settings.population
  proved require population.never_left_a_level_start(), can_fill(population, budget, settings)

  claim if succeeds { population.never_left_a_level_start() }
  claim if succeeds { bears_out(population, settings, result) }
  claim if succeeds { says_if_stuck(result) } except [score_at]
  claim if succeeds { phase_of(population, settings) == phase_at(result) } except [score_at]

  claim if succeeds {
    is_permutation(population.points(), (old population).points() + points_made())
  } except [score_at]

  claim if succeeds and (old population).was_refilled_to(settings.population) {
    population.was_refilled_to(settings.population)
  }

  claim if succeeds { bears_out_calls(budget.calls, settings, result) }
  claim budget.is_charged_since(old budget) except [score_at]
  claim succeeds == scores_were_good() except [score_at]

  // It doesn't go on once it has converged.
  claim before Population.retire_worst(full) {
    not (full.remaining() < settings.tolerance)
  } except [score_at]

  var rng = copy journal.rng
  loop {
    invariant is_under_way(population, old population, settings.population)
    invariant budget.is_charged_since(old budget) and scores_were_good()
    invariant can_fill(population, budget, settings)

    while population.live().size < settings.population {
      invariant is_under_way(population, old population, settings.population)
      invariant budget.is_charged_since(old budget) and scores_were_good()
      invariant can_fill(population, budget, settings)

      // A search that's cut short gives no point, since that would still be close to its start.
      found = next_point(
        population,
        edit rng,
        edit budget,
        settings,
        score_at,
      ) catch OutOfCalls(_) {
        return :out_of_calls
      }

      point = found else return :stuck
      journal.add(point, rng)
      population.add(point)
      budget.start_next_point()
    }

    // Only a full population is judged, since the few that outlive a large tie say little about the
    // best fit.
    if reason_to_stop(population, settings) is some(stop) { return stop }
    population.retire_worst()
  }
}

spec fn is_under_way(population: Population, start: Population, size: Size) -> Bool {
  population.live().size <= size
    and (not start.was_refilled_to(size) or population.was_refilled_to(size))
    and is_permutation(population.points(), start.points() + points_made())
    and population.never_left_a_level_start()
    and not got_stuck()
}

// Each first point takes one call, so the budget lasts until they've all been made.
spec fn can_fill(population: Population, budget: Budget, settings: Settings) -> Bool {
  budget.max_calls == settings.max_calls
    and if population.retired.is_empty() and population.live().size < settings.population {
      budget.calls == population.live().size and budget.paid.is_empty()
    } else {
      budget.calls >= settings.population
    }
}

// The first points come straight from the prior, and the rest from a search.
fn next_point<E>(
  population: Population,
  edit rng: Rng,
  edit budget: Budget,
  settings: Settings,
  score_at: fn([F64]) -> F64 fails E,
) -> Point? fails E | BadScore | OutOfCalls {
  claim if succeeds and result is some(point) {
    identical(point.threshold, population.threshold) and beats(point.score, point.threshold)
  }

  claim if population.threshold is none and (old budget).paid.is_empty() {
    (fails OutOfCalls) == (old budget.calls == budget.max_calls)
      and if succeeds { result is not none and budget.calls == old budget.calls + 1 }
  }

  claim if succeeds and result is none { population.threshold is not none }
  claim a_search_was_stuck() == (succeeds and result is none) except [score_at]
  claim if fails OutOfCalls(_) { budget.calls == budget.max_calls }
  claim budget.is_charged_since(old budget) except [score_at]
  claim (succeeds or fails OutOfCalls(_)) == scores_were_good() except [score_at]

  if population.threshold is some(bar) {
    sweeps = sweep_count(settings)
    spot = try slice.find_better(edit rng, edit budget, population.live(), bar, sweeps, score_at)
    return Point { position: spot.position, score: spot.score, threshold: bar }
  }

  position = slice.random_position(edit rng, settings.dimensions)
  score = budget.score(position, score_at)
  Point { position, score, threshold: none }
}

fn reason_to_stop(population: Population, settings: Settings) -> Stop? {
  require not population.live().is_empty()

  claim (result == :converged)
    == (population.remaining() < settings.tolerance
      and not share_a_number(population.live(), settings.dimensions))

  // Once the points have closed in on one number, an F64 can't follow the peak any further, and the
  // evidence may be far out. That's judged first, so that no tolerance can hide it.
  if not population.retired.is_empty() and population.shares_a_number(settings.dimensions) {
    return :stuck
  }

  if population.remaining() < settings.tolerance { return :converged }
  if not population.is_level() { return none }
  if population.best == impossible { return :no_fit }

  // First points that all tie can't tell a flat model from a floor around a peak that they missed.
  if settings.dimensions > 0 and population.retired.is_empty() { :flat_start } else { :plateau }
}
