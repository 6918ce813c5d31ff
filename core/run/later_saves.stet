// Picks the latest save of each run, from a list that may have several.
part of run

// The runs all have the same dimensions.
fn without_earlier_saves<P: Owned + Copy>(runs: [Run<P>]) -> List<Run<P>> fails MergeError {
  claim if succeeds {
    identical(result, latest_runs(runs)) and loses_no_point(runs)
  }

  claim if outdated_ones_are_saves(runs) { succeeds }

  latest = latest_by_seed(runs)
  var kept = List<Run<P>>()
  for at, run in runs {
    // The latest runs so far have been kept, and the others have lost nothing.
    invariant identical(kept, latest_before(runs, at))
    invariant every i in 0..at { has_its_points_used(runs, i) }

    proof picked_is_latest(latest, runs, at)
    Settings { seed, dimensions, .. } = run.endings[0].settings
    if run.endings.size == 1 and latest.get(seed) is some(last) and last != at {
      // A run that has points of its own only shares the seed, and passing over it would lose them.
      if not runs[last].journals[0].value.has_points_of(run.journals[0].value, dimensions) {
        fail :same_seed(seed)
      }
    } else {
      kept.push(run)
    }
  }

  kept
}

// Returns the position of each seed's latest single run.
fn latest_by_seed<P: Owned>(runs: [Run<P>]) -> Map<Int, Int> {
  claim picks_latest(result, runs, runs.size)

  var latest = Map<Int, Int>()
  for at, run in runs {
    invariant picks_latest(latest, runs, at)

    [ending] = run.endings else continue
    seed = ending.settings.seed
    if latest.get(seed) is not some(last) or is_later(ending, runs[last].endings[0]) {
      latest[seed] = at
    }
  }

  latest
}

fn is_later(one: Ending, other: Ending) -> Bool {
  if one.calls != other.calls { return one.calls > other.calls }
  one.settings.tolerance < other.settings.tolerance
}

// A run that has been read, and its position among the sources.
data Held<P: Owned> { at: Int, run: Run<P> }

// Returns true if this is a later save of the other run, which has its seed. Whichever run `merge`
// then uses, it has this one's points, and so the other's, or else the list is refused anyway.
fn Held.replaces(self, other: Held<P>) -> Bool {
  [own] = @run.endings else return false
  [theirs] = other.run.endings else return false
  dimensions = own.settings.dimensions
  (is_later(own, theirs) or (not is_later(theirs, own) and @at < other.at))
    and theirs.settings.dimensions == dimensions
    and @run.journals[0].value.has_points_of(other.run.journals[0].value, dimensions)
}
