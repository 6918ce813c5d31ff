// What a run gives back: the evidence, the weighted draws, and why it stopped.
part proofs/latest, proofs/run

import ./budget { BadScore, model_calls, scores_were_good }
import ./envelope { LoadError }
import ./journal { Journal }
import ./layers { Layer, Threshold, are_grouped, beats }
import ./population { Point }
import ./rules
import ./sampler { Ending, Settings, Stop, Stopped, got_stuck, points_made, was_refilling }
import ./saved { Part }
import ./tally { Score, impossible }

pub data Draw<P: Owned> {
  parameters: P,
  score: Score,
  // The score that this draw had to beat. It's none for one of a run's first points.
  threshold: Threshold,
  // This draw's share of the posterior. A run's weights add up to 1, unless nothing fitted.
  weight: F64,
}

pub type Run<P: Owned> {
  // The natural log of the evidence, which is the fit averaged over the prior.
  pub readonly log_evidence: F64,
  // The standard deviation of `log_evidence`.
  pub readonly error: F64,
  // Every point in the order that it retired, ending with those that were live at the stop.
  pub readonly draws: List<Draw<P>>,
  // The same points, grouped by score.
  pub readonly layers: List<Layer>,
  // There's one for each independent run that this is made of.
  pub readonly endings: List<Ending>,
  // There's one for each ending. A merge shares them with its runs.
  journals: List<Frozen<Journal>>,
}
  claim is_in_order(@draws)
  claim each_beats_its_threshold(@draws)
  claim not @endings.is_empty() and @journals.size == @endings.size
  claim are_consistent(scores_of(@draws), @endings)
  claim are_grouped(@layers, scores_of(@draws))
  claim every layer in @layers { layer.population == live_at(layer.score, @draws) }

// Runs are equal if all that a caller can read of them is.
pub Run<P: Owned + Equal> is Equal {
  fn equals(self, other: Run<P>) -> Bool {
    @log_evidence == other.log_evidence
      and @error == other.error
      and @draws == other.draws
      and @layers == other.layers
      and @endings == other.endings
  }
}

pub spec fn scores_of<P: Owned>(draws: [Draw<P>]) -> [Score] { draws.map(draw => draw.score) }

spec fn is_in_order<P: Owned>(draws: [Draw<P>]) -> Bool {
  every i in 0..draws.size, j in 0..i { draws[j].score <= draws[i].score }
}

spec fn each_beats_its_threshold<P: Owned>(draws: [Draw<P>]) -> Bool {
  every draw in draws { beats(draw.score, draw.threshold) }
}

spec fn are_consistent(scores: [Score], endings: [Ending]) -> Bool {
  are_within_reach(scores, endings) and vary_if_a_run_climbed(scores, endings)
}

// A run with parameters to fit can't finish without seeing its score change.
spec fn vary_if_a_run_climbed(scores: [Score], endings: [Ending]) -> Bool {
  every ending in endings {
    if ending.settings.dimensions > 0 and ending.stop is :converged | :plateau {
      any low in scores, high in scores { low < high }
    }
  }
}

// No score is better than every run's best.
spec fn are_within_reach(scores: [Score], endings: [Ending]) -> Bool {
  every score in scores {
    any ending in endings { score <= ending.best }
  }
}

// How many points were live when `score` was the worst: they had been drawn, and hadn't retired.
pub spec fn live_at<P: Owned>(score: Score, draws: [Draw<P>]) -> Int {
  draws.count(draw => beats(score, draw.threshold) and draw.score >= score)
}

// All of a draw but its weight, which depends on the other draws.
spec fn unweighted<P: Owned>(draw: Draw<P>) -> (P, Score, Threshold) {
  (draw.parameters, draw.score, draw.threshold)
}

fn weighed<P: Owned>(
  take draws: List<Draw<P>>,
  take endings: List<Ending>,
  take journals: List<Frozen<Journal>>,
) -> Run<P> {
  proved require is_in_order(draws), each_beats_its_threshold(draws), not endings.is_empty()
  proved require are_consistent(scores_of(draws), endings), journals.size == endings.size

  claim identical(result.endings, old endings) and result.draws.size == old draws.size
  claim identical(result.draws.map(unweighted), (old draws).map(unweighted))
  claim identical(scores_of(result.draws), scores_of(old draws))

  prove every score in scores_of(draws) {
    layers.tie_was_live(score, scores_of(draws), draws.map(draw => draw.threshold))
  } by {
    ties_were_live(score, draws)
  }

  weighing = layers.weigh(draws.map(draw => draw.score), draws.map(draw => draw.threshold))
  var weights = List<F64>()
  for at, layer in weighing.layers {
    invariant weights.size == weighing.layers[..at].sum(earlier => earlier.count)

    weights.grow_by(layer.count, layer.weight / F64(layer.count))
  }

  for at, edit draw in draws { draw.weight = weights[at] }

  prove every layer in weighing.layers { layer.population == live_at(layer.score, draws) } by {
    live_is_born_less_retired(layer.score, draws)
  }

  Run {
    log_evidence: weighing.log_evidence,
    error: weighing.error,
    draws,
    layers: weighing.layers,
    endings,
    journals,
  }
}

pub fn sample<P: Owned, E>(
  settings: Settings,
  prior: fn([F64]) -> P fails E,
  score: fn(P) -> F64 fails E,
) -> Run<P> fails E | BadScore {
  claim if succeeds {
    result.endings.size == 1 and identical(result.endings[0].settings, settings)
  }

  // It returns just the points that it made, each with the threshold that was in force for it.
  claim if succeeds {
    is_permutation(result.draws.map(rules.draw_marks), points_made().map(rules.point_marks))
  } except [prior, score]

  claim if succeeds { rules.shrinks_only_at_the_end(result, settings.population) }

  // However it stopped, `best` and `remaining` are those of the points that it returns.
  claim if succeeds {
    ending = result.endings[0]
    rules.estimates_what_remains(scores_of(result.draws), ending, was_refilling(ending.stop))
  } except [prior, score]

  // The reason for stopping is true. Ending's own claims cover `remaining` and `:out_of_calls`.
  claim if succeeds {
    rules.shows_its_reason(scores_of(result.draws), result.endings[0])
  }

  claim if succeeds {
    (result.endings[0].stop == :flat_start) == rules.started_flat(result.draws, settings)
  }

  claim if succeeds { (result.endings[0].stop == :stuck) == got_stuck() } except [prior, score]

  // `calls` is a true count, and even a run that fails has kept to `max_calls`.
  claim if succeeds { result.endings[0].calls == model_calls() } except [prior, score]
  claim if fails {
    settings.max_calls is not some(most) or model_calls() <= most
  } except [prior, score]

  // A bad score or a failure of the model is never passed over, and nothing else fails a run.
  claim if succeeds { scores_were_good() } except [prior, score]
  claim if fails { not scores_were_good() or draws_at failed _ } except [prior, score]

  stopped = sampler.explore(settings, uniforms => score(prior(uniforms)))
  proof permutation_map(stopped.population.points(), points_made(), rules.point_marks)
  finish(stopped, prior)
}

// `looser_tolerance` holds the run's own, and `too_few_calls` the calls that it has made.
pub type CarryOnError = merged | looser_tolerance(F64) | too_few_calls(Int)

CarryOnError is Shown {
  fn text(self) -> Text {
    match self {
      :merged => "a merge of several runs can't be carried on"
      :looser_tolerance(own) => "the tolerance is looser than the run's own, which is {own}"
      :too_few_calls(made) => "max_calls is below the {made} calls that the run has already made"
    }
  }
}

pub fn carry_on<P: Owned, E>(
  run: Run<P>,
  prior: fn([F64]) -> P fails E,
  score: fn(P) -> F64 fails E,
  tolerance: F64,
  max_calls: Size?,
) -> Run<P> fails E | BadScore | CarryOnError {
  require tolerance > 0.0

  spec was = run.endings[0]
  spec is_looser = tolerance > was.settings.tolerance
  spec is_short = max_calls is some(most) and most < was.calls
  spec is_refused = run.endings.size > 1 or is_looser or is_short

  // Each refusal has its own reason, the first that applies is given, and nothing has been scored.
  claim if is_refused { (fails CarryOnError) and model_calls() == 0 } except [prior, score]
  claim if fails CarryOnError(reason) {
    match reason {
      :merged => run.endings.size > 1
      :looser_tolerance(_) => run.endings.size == 1 and is_looser
      :too_few_calls(_) => run.endings.size == 1 and not is_looser and is_short
    }
  }

  claim if succeeds {
    result.endings.size == 1
      and identical(result.endings[0].settings, Settings { ..was.settings, tolerance, max_calls })
  }

  // What it returns is a whole run, by the rules that `sample` keeps.
  claim if succeeds {
    rules.shrinks_only_at_the_end(result, was.settings.population)
  }

  // A stuck run's draws don't show whether its population was full.
  claim if succeeds {
    (scores, ending) = (scores_of(result.draws), result.endings[0])
    rules.estimates_what_remains(scores, ending, ending.stop == :out_of_calls)
      or (ending.stop == :stuck and rules.estimates_what_remains(scores, ending, true))
  }

  claim if succeeds {
    rules.shows_its_reason(scores_of(result.draws), result.endings[0])
  }

  claim if succeeds {
    (result.endings[0].stop == :flat_start) == rules.started_flat(result.draws, was.settings)
  }

  // Calls count from the run's very beginning, and even if it fails they've kept to `max_calls`.
  claim if succeeds { result.endings[0].calls == was.calls + model_calls() } except [prior, score]
  claim if fails and not is_refused {
    max_calls is not some(most) or was.calls + model_calls() <= most
  } except [prior, score]

  // A run that could go no further isn't scored again.
  claim if was.stop is :plateau | :flat_start | :no_fit | :stuck {
    model_calls() == 0 and if succeeds { result.endings[0].stop == was.stop }
  } except [prior, score]

  // A bad score or a failure of the model is never passed over, and nothing else fails it.
  claim if succeeds { scores_were_good() } except [prior, score]
  claim if fails { is_refused or not scores_were_good() or draws_at failed _ } except [prior, score]

  earlier = run.endings[0]
  if run.endings.size > 1 { fail CarryOnError.merged }
  if tolerance > earlier.settings.tolerance {
    fail CarryOnError.looser_tolerance(earlier.settings.tolerance)
  }

  if max_calls is some(most) and most < earlier.calls {
    fail CarryOnError.too_few_calls(earlier.calls)
  }

  settings = Settings { ..earlier.settings, tolerance, max_calls }
  stopped = sampler.explore_further(
    earlier,
    run.journals[0].value,
    settings,
    uniforms => score(prior(uniforms)),
  )
  finish(stopped, prior)
}

// Retires the points that were live at the stop, and weighs them with the rest.
fn finish<P: Owned, E>(take stopped: Stopped, prior: fn([F64]) -> P fails E) -> Run<P> fails E {
  proved require sampler.is_explored(stopped.population, stopped.ending)

  spec at_stop = (old stopped).population
  spec ending = (old stopped).ending

  claim if succeeds { identical(result.endings, [ending]) }
  claim if succeeds {
    is_permutation(result.draws.map(rules.draw_marks), at_stop.points().map(rules.point_marks))
  }

  claim if succeeds {
    rules.shrinks_only_at_the_end(result, ending.settings.population)
  }

  claim if succeeds { rules.shows_its_reason(scores_of(result.draws), ending) }
  claim if succeeds {
    is_short = at_stop.live().size < ending.settings.population
    rules.estimates_what_remains(scores_of(result.draws), ending, is_short)
  }

  claim if succeeds {
    (ending.stop == :flat_start) == rules.started_flat(result.draws, ending.settings)
  }

  var population = take stopped.population
  population.retire_all()
  draws = draws_at(population.retired, prior)
  run = weighed(draws, [stopped.ending], [Frozen.of(take stopped.journal)])
  proof rules.follow_from_the_points(run, at_stop, population.retired, ending)
  proof rules.flat_start_is_shown(run.draws, at_stop, population.retired, ending)
  run
}

pub spec fn are_at<P: Owned>(draws: [Draw<P>], points: [Point]) -> Bool {
  draws.size == points.size and every i in 0..points.size {
    identical(draws[i].score, points[i].score)
      and identical(draws[i].threshold, points[i].threshold)
  }
}

fn draws_at<P: Owned, E>(points: [Point], prior: fn([F64]) -> P fails E) -> List<Draw<P>> fails E {
  claim if succeeds {
    identical(scores_of(result), points.map(point => point.score))
  }

  claim if succeeds { are_at(result, points) }

  var draws = List<Draw<P>>()
  for point in points {
    parameters = prior(point.position)
    draws.push(Draw { parameters, score: point.score, threshold: point.threshold, weight: 0.0 })
  }

  draws
}

pub type MergeError = no_runs | same_seed(Int) | different_dimensions

MergeError is Shown {
  fn text(self) -> Text {
    match self {
      :no_runs => "there are no runs to merge"
      :same_seed(seed) => "two runs have the seed {seed}, so they aren't independent"
      :different_dimensions => "the runs differ in dimensions, so they aren't of one model"
    }
  }
}

pub fn merge<P: Owned + Copy>(runs: [Run<P>]) -> Run<P> fails MergeError {
  spec given = runs.flat_map(run => run.endings)
  spec used = latest_runs(runs)

  // It's the merge of the runs that are left once the outdated ones are taken out.
  claim if succeeds { result.draws.size == used.sum(run => run.draws.size) }
  claim if succeeds { identical(result.endings, used.flat_map(run => run.endings)) }
  claim if succeeds {
    is_permutation(result.draws.map(unweighted), used.flat_map(run => run.draws).map(unweighted))
  }

  claim if succeeds {
    every layer in result.layers {
      layer.population == used.sum(run => live_at(layer.score, run.draws))
    }
  }

  // A list with no seed twice is merged whole.
  claim if seeds_differ(given) { identical(used, runs) and succeeds == are_mergeable(given) }

  // Earlier saves never cause a refusal.
  claim if dimensions_agree(given) and outdated_ones_are_saves(runs) {
    succeeds == are_mergeable(used.flat_map(run => run.endings))
  }

  // No run is counted twice, no point is lost, and no run with other dimensions is passed over.
  claim if succeeds { seeds_differ(result.endings) }
  claim if succeeds { loses_no_point(runs) }
  claim if succeeds { dimensions_agree(given) }

  proof distinct_runs_are_latest(runs)
  proof all_latest_are_used(runs, runs.size)

  // The first try checks every run's dimensions, and is all that a list with no seed twice needs.
  pool(runs) catch :same_seed(_) { pool(without_earlier_saves(runs)) }
}

// The runs all have the same dimensions.
fn without_earlier_saves<P: Owned + Copy>(runs: [Run<P>]) -> List<Run<P>> fails MergeError {
  claim if succeeds {
    identical(result, latest_runs(runs)) and loses_no_point(runs)
  }

  claim if outdated_ones_are_saves(runs) { succeeds }

  latest = latest_by_seed(runs)
  var kept = List<Run<P>>()
  for at, run in runs {
    // The latest runs so far have been kept, and the others have lost nothing.
    invariant identical(kept, latest_before(runs, at))
    invariant every i in 0..at { has_its_points_used(runs, i) }

    proof picked_is_latest(latest, runs, at)
    Settings { seed, dimensions, .. } = run.endings[0].settings
    if run.endings.size == 1 and latest.get(seed) is some(last) and last != at {
      // A run that has points of its own only shares the seed, and passing over it would lose them.
      if not runs[last].journals[0].value.has_points_of(run.journals[0].value, dimensions) {
        fail :same_seed(seed)
      }
    } else {
      kept.push(run)
    }
  }

  kept
}

// Returns the position of each seed's latest single run.
fn latest_by_seed<P: Owned>(runs: [Run<P>]) -> Map<Int, Int> {
  claim picks_latest(result, runs, runs.size)

  var latest = Map<Int, Int>()
  for at, run in runs {
    invariant picks_latest(latest, runs, at)

    [ending] = run.endings else continue
    seed = ending.settings.seed
    if latest.get(seed) is not some(last) or is_later(ending, runs[last].endings[0]) {
      latest[seed] = at
    }
  }

  latest
}

fn is_later(one: Ending, other: Ending) -> Bool {
  if one.calls != other.calls { return one.calls > other.calls }
  one.settings.tolerance < other.settings.tolerance
}

// Gives what `merge` would for all the runs, but lets go of each earlier save as it goes.
pub fn merge_each<S, P: Owned + Copy, E>(sources: [S], read_run: fn(S) -> Run<P> fails E) -> Run<P>
    fails E | MergeError {
  var by_seed = Map<Int, List<Held<P>>>()
  for at, source in sources {
    next = Held { at, run: read_run(source) }
    edit held = by_seed.get_or_insert(next.run.endings[0].settings.seed, [])
    if held.any(other => other.replaces(next)) { continue }
    held.retain(other => not next.replaces(other))
    held.push(next)
  }

  var kept = List<Held<P>>()
  for _, held in take by_seed { kept.append(held) }
  kept.sort_by(one => one.at)

  var runs = List<Run<P>>()
  for one in take kept { runs.push(take one.run) }
  merge(runs)
}

// A run that has been read, and its position among the sources.
data Held<P: Owned> { at: Int, run: Run<P> }

// Returns true if this is a later save of the other run, which has its seed. Whichever run `merge`
// then uses, it has this one's points, and so the other's, or else the list is refused anyway.
fn Held.replaces(self, other: Held<P>) -> Bool {
  [own] = @run.endings else return false
  [theirs] = other.run.endings else return false
  dimensions = own.settings.dimensions
  (is_later(own, theirs) or (not is_later(theirs, own) and @at < other.at))
    and theirs.settings.dimensions == dimensions
    and @run.journals[0].value.has_points_of(other.run.journals[0].value, dimensions)
}

// Merges all of the runs, and so refuses any seed that comes twice.
fn pool<P: Owned + Copy>(runs: [Run<P>]) -> Run<P> fails MergeError {
  claim if succeeds { result.draws.size == runs.sum(run => run.draws.size) }
  claim if succeeds { identical(result.endings, runs.flat_map(run => run.endings)) }
  claim if succeeds { seeds_differ(result.endings) }
  claim succeeds == are_mergeable(runs.flat_map(run => run.endings))
  claim if fails MergeError(reason) { is_why_refused(reason, runs.flat_map(run => run.endings)) }

  // It has the very same draws, each as often as its runs had it.
  claim if succeeds {
    is_permutation(result.draws.map(unweighted), runs.flat_map(run => run.draws).map(unweighted))
  }

  // At each score, the runs' populations are pooled.
  claim if succeeds {
    every layer in result.layers {
      layer.population == runs.sum(run => live_at(layer.score, run.draws))
    }
  }

  endings = runs.flat_map(run => run.endings)
  check_mergeable(endings)
  var draws = runs.flat_map(run => run.draws)
  draws.sort_by(draw => draw.score)
  proof permutation_map(draws, runs.flat_map(run => run.draws), unweighted)
  proof pooled_runs_are_consistent(runs)
  proof pooled_runs_are_whole(runs)
  proof consistency_ignores_order(draws, runs.flat_map(run => run.draws), endings)
  merged = weighed(draws, endings, runs.flat_map(run => run.journals))
  prove every layer in merged.layers {
    layer.population == runs.sum(run => live_at(layer.score, run.draws))
  } by {
    live_is_pooled(layer.score, runs)
    live_ignores_order_and_weights(layer.score, merged.draws, runs.flat_map(run => run.draws))
  }

  merged
}

spec fn are_mergeable(endings: [Ending]) -> Bool {
  not endings.is_empty() and seeds_differ(endings) and dimensions_agree(endings)
}

spec fn is_why_refused(reason: MergeError, endings: [Ending]) -> Bool {
  match reason {
    :no_runs => endings.is_empty()
    :different_dimensions => not dimensions_agree(endings)
    :same_seed(_) => dimensions_agree(endings) and not seeds_differ(endings)
  }
}

spec fn dimensions_agree(endings: [Ending]) -> Bool {
  every ending in endings { ending.settings.dimensions == endings[0].settings.dimensions }
}

spec fn seeds_differ(endings: [Ending]) -> Bool {
  every i in 0..endings.size, j in 0..i { endings[i].settings.seed != endings[j].settings.seed }
}

// Runs with one seed share their points, which would shrink the error for nothing.
fn check_mergeable(endings: [Ending]) fails MergeError {
  claim succeeds == are_mergeable(endings)
  claim if fails MergeError(reason) { is_why_refused(reason, endings) }

  if endings.is_empty() { fail :no_runs }
  dimensions = endings[0].settings.dimensions
  if endings.any(ending => ending.settings.dimensions != dimensions) { fail :different_dimensions }

  var seeds = Set<Int>()
  for at, ending in endings {
    invariant every seed: Int {
      seeds.has(seed) == any i in 0..at { endings[i].settings.seed == seed }
    }

    seed = ending.settings.seed
    if seeds.has(seed) { fail :same_seed(seed) }
    seeds.add(seed)
  }
}

pub fn save<P: Owned>(run: Run<P>) -> Text {
  var parts = List<Part>()
  for at, ending in run.endings {
    parts.push(Part {
      settings: ending.settings,
      stop: ending.stop,
      calls: ending.calls,
      journal: run.journals[at].value,
    })
  }

  saved.write(parts)
}

// Makes each part's run again, and merges them as `pool` does, but without copying any parameters.
// The sort is stable, so tied draws come in the same order however the merges were nested.
pub fn load<P: Owned, E>(text: Str, prior: fn([F64]) -> P fails E) -> Run<P> fails E | LoadError {
  // Whatever the text, the result also keeps Run's own claims.
  claim if succeeds { are_mergeable(result.endings) }

  var draws = List<Draw<P>>(), endings = List<Ending>(), journals = List<Frozen<Journal>>()
  for part in saved.read(text) {
    invariant are_consistent(scores_of(draws), endings) and each_beats_its_threshold(draws)
    invariant journals.size == endings.size

    stopped = sampler.replay(part.journal, part.settings, part.stop, part.calls)
      else fail LoadError.inconsistent

    Run { draws: own_draws, endings: own_endings, journals: own_journals, .. } =
      finish(stopped, prior)
    proof consistency_joins(draws, endings, own_draws, own_endings)
    draws.append(own_draws)
    endings.append(own_endings)
    journals.append(own_journals)
  }

  check_mergeable(endings) catch _ { fail LoadError.inconsistent }
  spec pooled = draws
  draws.sort_by(draw => draw.score)
  proof consistency_ignores_order(draws, pooled, endings)
  weighed(draws, endings, journals)
}

// Returns true if every run that this is made of converged. If not, `endings` says why.
pub fn Run.is_converged(self) -> Bool {
  claim result == every ending in @endings { ending.stop == :converged }
  claim if result {
    every ending in @endings { ending.remaining < ending.settings.tolerance }
  }

  @endings.all(ending => ending.stop == :converged)
}

// Every draw was impossible, so there's no posterior.
pub data NoFit {}

NoFit is Shown {
  fn text(self) -> Text { "no draw fits the data, so there's nothing to average" }
}

// Returns the posterior mean of some quantity. `quantity` isn't called for a draw with no weight,
// so it needn't make sense for impossible parameters.
pub fn Run.mean(self, quantity: fn(P) -> F64) -> F64 fails NoFit {
  if @log_evidence == impossible { fail NoFit {} }
  weighted_mean(@draws.filter_map(draw => {
    if draw.weight > 0.0 {
      Term { weight: draw.weight, value: quantity(draw.parameters) }
    } else {
      none
    }
  }))
}

data Term { weight: F64, value: F64 }

// The weights only add up to 1 to within rounding, which would swamp the spread of values that are
// far from 0. So this averages their distances from a typical one, halved so that none overflows.
fn weighted_mean(terms: [Term]) -> F64 {
  heaviest = terms.max_by(term => term.weight) else panic("some draw has weight")
  center = if heaviest.value.is_finite() { heaviest.value } else { 0.0 }
  half_shift = terms.sum(term => term.weight * (term.value / 2.0 - center / 2.0))
  half_shift.mul_add(2.0, center)
}

// Returns how many equally weighted draws the weighted ones are worth (Kish's effective size).
pub fn Run.effective_draws(self) -> F64 {
  if @log_evidence == impossible { return 0.0 }
  1.0 / @draws.sum(draw => draw.weight * draw.weight)
}

// As in "log evidence -3.14 ± 0.08, converged". A merge counts the runs that had each reason.
pub Run<P: Owned> is Shown {
  fn text(self) -> Text {
    var counts = Map<Stop, Int>()
    for ending in @endings { counts.increment(ending.stop) }
    reasons = counts.map((stop, count) => {
      if @endings.size == 1 {
        "{stop.meaning}"
      } else {
        "{count} of {@endings.size} {stop.meaning}"
      }
    })

    "log evidence {@log_evidence.to_fixed(2)} ± {@error.to_fixed(2)}, {reasons.join(", ")}"
  }
}
