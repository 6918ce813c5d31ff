// Which of its runs a merge uses, and what follows from that.
part of run

// Both are single runs with one seed, and the one has more calls, or else a tighter tolerance, or
// else comes first.
spec fn outdates<P: Owned>(runs: [Run<P>], one: Int, other: Int) -> Bool {
  if not (0 <= one < runs.size and 0 <= other < runs.size) { return false }
  if runs[one].endings.size != 1 or runs[other].endings.size != 1 { return false }
  (a, b) = (runs[one].endings[0], runs[other].endings[0])
  a.settings.seed == b.settings.seed
    and (a.calls > b.calls
      or (a.calls == b.calls and a.settings.tolerance < b.settings.tolerance)
      or (a.calls == b.calls and a.settings.tolerance == b.settings.tolerance and one < other))
}

spec fn is_latest<P: Owned>(runs: [Run<P>], at: Int) -> Bool {
  every other in 0..runs.size { not outdates(runs, other, at) }
}

// The list with its outdated runs taken out.
spec fn latest_runs<P: Owned>(runs: [Run<P>]) -> [Run<P>] { latest_before(runs, runs.size) }

spec fn latest_before<P: Owned>(runs: [Run<P>], end: Int) -> [Run<P>] {
  if not (0 < end <= runs.size) { return [] }
  earlier = latest_before(runs, end - 1)
  if is_latest(runs, end - 1) { earlier + [runs[end - 1]] } else { earlier }
}

// Each seed's latest run began with the points of those that it outdates.
spec fn outdated_ones_are_saves<P: Owned>(runs: [Run<P>]) -> Bool {
  every last in 0..runs.size, at in 0..runs.size {
    if is_latest(runs, last) and outdates(runs, last, at) {
      runs[last].journals[0].value.starts_with(
        runs[at].journals[0].value,
        runs[at].endings[0].settings.dimensions,
      )
    }
  }
}

spec fn loses_no_point<P: Owned>(runs: [Run<P>]) -> Bool {
  every at in 0..runs.size { has_its_points_used(runs, at) }
}

// The run is used, or else one that's used has all of its points.
spec fn has_its_points_used<P: Owned>(runs: [Run<P>], at: Int) -> Bool {
  is_latest(runs, at) or any last in 0..runs.size {
    is_latest(runs, last)
      and outdates(runs, last, at)
      and runs[last].journals[0].value.covers(
        runs[at].journals[0].value,
        runs[at].endings[0].settings.dimensions,
      )
  }
}

// `latest` has each seed's latest single run, among those before `end`.
spec fn picks_latest<P: Owned>(latest: Map<Int, Save>, runs: [Run<P>], end: Int) -> Bool {
  (every seed, last in latest { last.at < end and last.seed == seed and is_among(last, runs) })
    and every at in 0..min(end, runs.size) {
      if runs[at].endings.size == 1 {
        latest.get(runs[at].endings[0].settings.seed) is some(last)
          and (last.at == at or outdates(runs, last.at, at))
      }
    }
}

// The save describes the single run that's at its position.
spec fn is_among<P: Owned>(save: Save, runs: [Run<P>]) -> Bool {
  if not (0 <= save.at < runs.size and runs[save.at].endings.size == 1) { return false }
  ending = runs[save.at].endings[0]
  save.seed == ending.settings.seed
    and save.dimensions == ending.settings.dimensions
    and save.calls == ending.calls
    and save.tolerance == ending.settings.tolerance
    and identical(save.journal, runs[save.at].journals[0].value)
}

proof fn picked_is_latest<P: Owned>(latest: Map<Int, Save>, runs: [Run<P>], at: Int) {
  require picks_latest(latest, runs, runs.size), 0 <= at < runs.size

  claim if runs[at].endings.size == 1 {
    latest.get(runs[at].endings[0].settings.seed) is some(last)
      and is_among(last, runs)
      and is_latest(runs, last.at)
      and (last.at == at or outdates(runs, last.at, at))
  } else {
    is_latest(runs, at)
  }
}

proof fn first_dimensions_agree<P: Owned>(runs: [Run<P>]) {
  spec given = runs.flat_map(run => run.endings)

  require dimensions_agree(given)

  claim every run in runs {
    run.endings[0].settings.dimensions == given[0].settings.dimensions
  }
}

proof fn distinct_runs_are_latest<P: Owned>(runs: [Run<P>]) {
  claim if seeds_differ(runs.flat_map(run => run.endings)) {
    every at in 0..runs.size { is_latest(runs, at) }
  }

  first_seeds_differ(runs)
}

proof fn first_seeds_differ<P: Owned>(runs: [Run<P>]) {
  spec given = runs.flat_map(run => run.endings)

  claim every run in runs {
    any ending in given { ending.settings.seed == run.endings[0].settings.seed }
  }

  claim if seeds_differ(given) {
    every i in 0..runs.size, j in 0..i {
      runs[i].endings[0].settings.seed != runs[j].endings[0].settings.seed
    }
  }

  if runs.size > 0 { first_seeds_differ(runs[..runs.size - 1]) }
}

proof fn all_latest_are_used<P: Owned>(runs: [Run<P>], end: Int) {
  require 0 <= end <= runs.size

  claim if every at in 0..runs.size { is_latest(runs, at) } {
    identical(latest_before(runs, end), runs[..end])
  }

  if end > 0 { all_latest_are_used(runs, end - 1) }
}

// Wherever a run is added to a list that has one with its seed and more calls, the same runs are
// used.
pub proof fn earlier_save_changes_nothing<P: Owned>(
  runs: [Run<P>],
  more: [Run<P>],
  at: Int,
  later: Int,
) {
  require adds_earlier_save(runs, more, at, later)

  claim identical(latest_runs(more), latest_runs(runs))

  same_ones_are_used(runs, more, at, later, runs.size)
}

// `more` is `runs` with a single run put in at `at`, which has the seed of `runs[later]` and fewer
// calls.
spec fn adds_earlier_save<P: Owned>(runs: [Run<P>], more: [Run<P>], at: Int, later: Int) -> Bool {
  more.size == runs.size + 1
    and 0 <= at <= runs.size
    and 0 <= later < runs.size
    and (every i in 0..runs.size { identical(more[moved(i, at)], runs[i]) })
    and more[at].endings.size == 1
    and runs[later].endings.size == 1
    and more[at].endings[0].settings.seed == runs[later].endings[0].settings.seed
    and more[at].endings[0].calls < runs[later].endings[0].calls
}

spec fn moved(position: Int, at: Int) -> Int {
  if position < at { position } else { position + 1 }
}

proof fn same_ones_are_used<P: Owned>(
  runs: [Run<P>],
  more: [Run<P>],
  at: Int,
  later: Int,
  end: Int,
) {
  require adds_earlier_save(runs, more, at, later), 0 <= end <= runs.size

  claim identical(latest_before(more, moved(end, at)), latest_before(runs, end))

  if end > 0 {
    same_ones_are_used(runs, more, at, later, end - 1)
    same_one_is_latest(runs, more, at, later, end - 1)
  }
}

proof fn same_one_is_latest<P: Owned>(
  runs: [Run<P>],
  more: [Run<P>],
  at: Int,
  later: Int,
  one: Int,
) {
  require adds_earlier_save(runs, more, at, later), 0 <= one < runs.size

  claim is_latest(more, moved(one, at)) == is_latest(runs, one)

  prove every other in 0..more.size {
    if outdates(more, other, moved(one, at)) {
      outdates(runs, if other == at { later } else if other < at { other } else { other - 1 }, one)
    }
  }
}
