// Passes over a run's earlier saves, when a merge is given several. `Save.replaces` is the rule,
// both for a list that's at hand and for runs that are read one by one.
part of run

// What the rule needs of a single run. `at` is its position among the runs that were given.
data Save {
  at: Int,
  seed: Int,
  dimensions: Size,
  calls: Int,
  tolerance: F64,
  journal: read Journal,
}

// Returns none for a merge of two or more runs, which never replaces a run and is never replaced.
fn Run.as_save(self, at: Int) -> Save? {
  [ending] = @endings else return none
  Settings { seed, dimensions, tolerance, .. } = ending.settings
  Save { at, seed, dimensions, calls: ending.calls, tolerance, journal: @journals[0].value }
}

// Returns true if this is a later save of the same run. One that has points of its own only shares
// the seed, and passing over it would lose them.
fn Save.replaces(self, other: Save) -> Bool {
  @seed == other.seed
    and @dimensions == other.dimensions
    and @is_later_than(other)
    and @journal.has_points_of(other.journal, @dimensions)
}

fn Save.is_later_than(self, other: Save) -> Bool {
  if @calls != other.calls { return @calls > other.calls }
  if @tolerance != other.tolerance { return @tolerance < other.tolerance }
  @at < other.at
}

// Keeps each seed's latest save, and fails unless that replaces all the others.
fn without_earlier_saves<P: Owned + Copy>(runs: [Run<P>]) -> List<Run<P>> fails MergeError {
  proved require dimensions_agree(runs.flat_map(run => run.endings))

  claim if succeeds {
    identical(result, latest_runs(runs)) and loses_no_point(runs)
  }

  claim if outdated_ones_are_saves(runs) { succeeds }

  proof first_dimensions_agree(runs)
  latest = latest_by_seed(runs)
  var kept = List<Run<P>>()
  for at, run in runs {
    // The latest runs so far have been kept, and the others have lost nothing.
    invariant identical(kept, latest_before(runs, at))
    invariant every i in 0..at { has_its_points_used(runs, i) }

    proof picked_is_latest(latest, runs, at)
    if run.as_save(at) is some(save) and latest.get(save.seed) is some(last) and last.at != at {
      if not last.replaces(save) { fail :same_seed(save.seed) }
    } else {
      kept.push(run)
    }
  }

  kept
}

fn latest_by_seed<P: Owned>(runs: [Run<P>]) -> Map<Int, Save> {
  claim picks_latest(result, runs, runs.size)

  var latest = Map<Int, Save>()
  for at, run in runs {
    invariant picks_latest(latest, runs, at)

    save = run.as_save(at) else continue
    if latest.get(save.seed) is not some(last) or save.is_later_than(last) {
      latest[save.seed] = save
    }
  }

  latest
}

// Reads the runs in order, and lets go of each as soon as another replaces it. That doesn't change
// their merge, since whatever replaces a save also replaces all those that it did.
fn read_without_earlier_saves<S, P: Owned, E>(
  sources: [S],
  read_run: fn(S) -> Run<P> fails E,
) -> List<Run<P>> fails E {
  var by_seed = Map<Int, List<Held<P>>>()
  for at, source in sources {
    next = Held { at, run: read_run(source) }
    edit held = by_seed.get_or_insert(next.run.endings[0].settings.seed, [])
    if held.any(other => other.replaces(next)) { continue }
    held.retain(other => not next.replaces(other))
    held.push(next)
  }

  var kept = List<Held<P>>()
  for _, held in take by_seed { kept.append(held) }
  kept.sort_by(one => one.at)

  var runs = List<Run<P>>()
  for one in take kept { runs.push(take one.run) }
  runs
}

// A run that has been read, and its position among the sources.
data Held<P: Owned> { at: Int, run: Run<P> }

fn Held.replaces(self, other: Held<P>) -> Bool {
  @run.as_save(@at) is some(own)
    and other.run.as_save(other.at) is some(theirs)
    and own.replaces(theirs)
}
