// Estimates how well a whole model explains data, by nested sampling, and draws its parameters.

pub module

import ./core/budget
import ./core/comparison
import ./core/envelope
import ./core/layers
import ./core/run
import ./core/sampler
import ./core/tally

pub type Settings = sampler.Settings
pub type Run<P: Owned> = run.Run<P>
pub type Draw<P: Owned> = run.Draw<P>
pub type Layer = layers.Layer
pub type Ending = sampler.Ending
pub type Stop = sampler.Stop
pub type Score = tally.Score
pub type Threshold = layers.Threshold
pub type BadScore = budget.BadScore
pub type CarryOnError = run.CarryOnError
pub type LoadError = envelope.LoadError
pub type MergeError = run.MergeError
pub type NoFit = run.NoFit
pub type Comparison = comparison.Comparison
pub type Unfinished = comparison.Unfinished

// The score of parameters that can't explain the data at all.
pub const impossible: F64 = tally.impossible

// Runs nested sampling on a model.
//
// `prior` maps `settings.dimensions` uniform numbers, each strictly between 0 and 1, to parameters
// of any type. `score` returns the natural log of their likelihood. Each must always give the same
// answer for the same input. If either fails, the run ends with that failure.
pub fn sample<P: Owned, E>(
  settings: Settings,
  prior: fn([F64]) -> P fails E,
  score: fn(P) -> F64 fails E,
) -> Run<P> fails E | BadScore {
  claim if succeeds {
    result.endings.size == 1 and identical(result.endings[0].settings, settings)
  }

  run.sample(settings, prior, score)
}

// Returns the run that `sample` would have made with this `tolerance` and `max_calls`, without
// repeating any call of `score`. So `max_calls` counts from the run's very beginning.
//
// `prior` and `score` have to be those that made `earlier`, which nothing can check. It fails for a
// merge, a looser tolerance, or a `max_calls` below the calls that have been made.
pub fn carry_on<P: Owned, E>(
  earlier: Run<P>,
  prior: fn([F64]) -> P fails E,
  score: fn(P) -> F64 fails E,
  tolerance: F64,
  max_calls: Size? = none,
) -> Run<P> fails E | BadScore | CarryOnError {
  require tolerance > 0.0

  run.carry_on(earlier, prior, score, tolerance, max_calls)
}

// Turns a run or a merge into one line of text, for `load` to read back.
pub fn save<P: Owned>(kept: Run<P>) -> Text { run.save(kept) }

// Reads back the very run that `save` was given, without scoring the model. `prior` has to be the
// one that made it, and is called for each draw to rebuild its parameters.
pub fn load<P: Owned, E>(text: Str, prior: fn([F64]) -> P fails E) -> Run<P> fails E | LoadError {
  run.load(text, prior)
}

// Combines independent runs of one model into one, as if their populations had been pooled. They
// may differ in population, tolerance and why they stopped, and may be merges themselves.
//
// Of several saves of one run, it uses the latest: the one with the most calls, then the tightest
// tolerance, then the first. Any other seed that comes twice is refused, as is one that comes twice
// and is inside a merge of two or more runs.
pub fn merge<P: Owned + Copy>(runs: [Run<P>]) -> Run<P> fails MergeError {
  claim same as run.merge

  run.merge(runs)
}

// Gives the same as `merge(sources.map(read_run))`, but only needs memory for about the runs that
// it uses, however many earlier saves there are. `read_run` is called once for each source, in
// order.
pub fn merge_each<S, P: Owned + Copy, E>(sources: [S], read_run: fn(S) -> Run<P> fails E) -> Run<P>
    fails E | MergeError {
  run.merge_each(sources, read_run)
}

// Says how much better the first model explains the data than the second. It fails unless each has
// a run that converged or reached a plateau, and no run that was cut short on something higher. But
// a point above a converged run's best passes for luck if little evidence seems to lie up there.
pub fn compare<A: Owned, B: Owned>(first: Run<A>, second: Run<B>) -> Comparison fails Unfinished {
  claim same as comparison.compare

  comparison.compare(first, second)
}
