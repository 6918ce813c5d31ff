// Pools independent runs of one model. later_saves.stet decides which runs of a list are used.
part of run

pub type MergeError = no_runs | same_seed(Int) | different_dimensions

MergeError is Shown {
  fn text(self) -> Text {
    match self {
      :no_runs => "there are no runs to merge"
      :same_seed(seed) => "two runs have the seed {seed}, so they aren't independent"
      :different_dimensions => "the runs differ in dimensions, so they aren't of one model"
    }
  }
}

pub fn merge<P: Owned + Copy>(runs: [Run<P>]) -> Run<P> fails MergeError {
  spec given = runs.flat_map(run => run.endings)
  spec used = latest_runs(runs)

  // It's the merge of the runs that are left once the outdated ones are taken out.
  claim if succeeds { result.draws.size == used.sum(run => run.draws.size) }
  claim if succeeds { identical(result.endings, used.flat_map(run => run.endings)) }
  claim if succeeds {
    is_permutation(result.draws.map(unweighted), used.flat_map(run => run.draws).map(unweighted))
  }

  claim if succeeds {
    every layer in result.layers {
      layer.population == used.sum(run => live_at(layer.score, run.draws))
    }
  }

  // A list with no seed twice is merged whole.
  claim if seeds_differ(given) { identical(used, runs) and succeeds == are_mergeable(given) }

  // Earlier saves never cause a refusal.
  claim if dimensions_agree(given) and outdated_ones_are_saves(runs) {
    succeeds == are_mergeable(used.flat_map(run => run.endings))
  }

  // No run is counted twice, no point is lost, and no run with other dimensions is passed over.
  claim if succeeds { seeds_differ(result.endings) }
  claim if succeeds { loses_no_point(runs) }
  claim if succeeds { dimensions_agree(given) }

  proof distinct_runs_are_latest(runs)
  proof all_latest_are_used(runs, runs.size)

  // The first try checks every run's dimensions, and is all that a list with no seed twice needs.
  pool(runs) catch :same_seed(_) { pool(without_earlier_saves(runs)) }
}

// Gives what `merge` would for all the runs, but lets go of each earlier save as it goes.
pub fn merge_each<S, P: Owned + Copy, E>(sources: [S], read_run: fn(S) -> Run<P> fails E) -> Run<P>
    fails E | MergeError {
  merge(read_without_earlier_saves(sources, read_run))
}

// Merges all of the runs, and so refuses any seed that comes twice.
fn pool<P: Owned + Copy>(runs: [Run<P>]) -> Run<P> fails MergeError {
  claim if succeeds { result.draws.size == runs.sum(run => run.draws.size) }
  claim if succeeds { identical(result.endings, runs.flat_map(run => run.endings)) }
  claim if succeeds { seeds_differ(result.endings) }
  claim succeeds == are_mergeable(runs.flat_map(run => run.endings))
  claim if fails MergeError(reason) { is_why_refused(reason, runs.flat_map(run => run.endings)) }

  // It has the very same draws, each as often as its runs had it.
  claim if succeeds {
    is_permutation(result.draws.map(unweighted), runs.flat_map(run => run.draws).map(unweighted))
  }

  // At each score, the runs' populations are pooled.
  claim if succeeds {
    every layer in result.layers {
      layer.population == runs.sum(run => live_at(layer.score, run.draws))
    }
  }

  endings = runs.flat_map(run => run.endings)
  check_mergeable(endings)
  var draws = runs.flat_map(run => run.draws)
  draws.sort_by(draw => draw.score)
  proof permutation_map(draws, runs.flat_map(run => run.draws), unweighted)
  proof pooled_runs_are_consistent(runs)
  proof pooled_runs_are_whole(runs)
  proof consistency_ignores_order(draws, runs.flat_map(run => run.draws), endings)
  merged = weighed(draws, endings, runs.flat_map(run => run.journals))
  prove every layer in merged.layers {
    layer.population == runs.sum(run => live_at(layer.score, run.draws))
  } by {
    live_is_pooled(layer.score, runs)
    live_ignores_order_and_weights(layer.score, merged.draws, runs.flat_map(run => run.draws))
  }

  merged
}

spec fn are_mergeable(endings: [Ending]) -> Bool {
  not endings.is_empty() and seeds_differ(endings) and dimensions_agree(endings)
}

spec fn is_why_refused(reason: MergeError, endings: [Ending]) -> Bool {
  match reason {
    :no_runs => endings.is_empty()
    :different_dimensions => not dimensions_agree(endings)
    :same_seed(_) => dimensions_agree(endings) and not seeds_differ(endings)
  }
}

spec fn dimensions_agree(endings: [Ending]) -> Bool {
  every ending in endings { ending.settings.dimensions == endings[0].settings.dimensions }
}

spec fn seeds_differ(endings: [Ending]) -> Bool {
  every i in 0..endings.size, j in 0..i { endings[i].settings.seed != endings[j].settings.seed }
}

// Runs with one seed share their points, which would shrink the error for nothing.
fn check_mergeable(endings: [Ending]) fails MergeError {
  claim succeeds == are_mergeable(endings)
  claim if fails MergeError(reason) { is_why_refused(reason, endings) }

  if endings.is_empty() { fail :no_runs }
  dimensions = endings[0].settings.dimensions
  if endings.any(ending => ending.settings.dimensions != dimensions) { fail :different_dimensions }

  var seeds = Set<Int>()
  for at, ending in endings {
    invariant every seed: Int {
      seeds.has(seed) == any i in 0..at { endings[i].settings.seed == seed }
    }

    seed = ending.settings.seed
    if seeds.has(seed) { fail :same_seed(seed) }
    seeds.add(seed)
  }
}
