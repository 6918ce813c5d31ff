// The live points of a run, and the ones that have retired.
part proofs/population

import ./layers { Threshold, beats }
import ./tally { Score, Tally, impossible, tally_of }

// The position is the point's uniform numbers, before they're mapped to parameters.
pub data Point { position: List<F64>, score: Score, threshold: Threshold }

pub type Population {
  heap: Heap<Point>,
  pub readonly retired: List<Point>,
  // The score that a new point has to beat.
  pub readonly threshold: Threshold,
  // The best score so far.
  pub readonly best: Score,
  pub readonly tally: Tally,
}
  // Retired scores never decrease.
  claim every i in 0..@retired.size, j in 0..i { @retired[j].score <= @retired[i].score }
  // No live point is as bad as a retired one, so a tie is never split.
  claim every point in @retired { not beats(point.score, @threshold) }
  claim every point in @heap.items() { beats(point.score, @threshold) }
  // Each point beat the threshold that it was drawn above.
  claim every point in @retired { beats(point.score, point.threshold) }
  claim every point in @heap.items() { beats(point.score, point.threshold) }
  // The threshold never falls.
  claim every point in @retired { is_at_most(point.threshold, @threshold) }
  claim every point in @heap.items() { is_at_most(point.threshold, @threshold) }
  claim every point in @heap.items() { point.score <= @best }
  claim every point in @retired { point.score <= @best }
  claim @best == impossible or any point in @retired + @heap.items() { point.score == @best }
  claim is_heap(@heap.items(), is_worse)
  claim @tally.level == (@threshold else impossible)
  claim if @threshold is some(bar) {
    not @retired.is_empty() and bar == @retired[@retired.size - 1].score
  }

spec fn is_at_most(low: Threshold, high: Threshold) -> Bool {
  low is not some(bar) or not beats(bar, high)
}

// How many points were live when `score` was the worst.
pub spec fn live_at(score: Score, points: [Point]) -> Int {
  points.count(point => beats(score, point.threshold) and point.score >= score)
}

// Says that the population had this size each time that points retired, and was tallied so.
pub spec fn Population.was_refilled_to(self, size: Size) -> Bool {
  identical(@tally, tally_of(@retired.map(point => point.score), size))
    and every point in @retired { live_at(point.score, @points()) == size }
}

// Says that nothing has retired, unless the first points had different scores.
pub spec fn Population.never_left_a_level_start(self) -> Bool {
  @retired.is_empty() or first_ones_differ(@points())
}

pub spec fn first_ones_differ(points: [Point]) -> Bool {
  any one in points, other in points {
    one.threshold is none and other.threshold is none and one.score != other.score
  }
}

// Says that the points all have the very same uniform number in some dimension.
pub spec fn share_a_number(points: [Point], dimensions: Int) -> Bool {
  any axis in 0..dimensions {
    every point in points { point.position.get(axis) == points[0].position.get(axis) }
  }
}

fn is_worse(a: Point, b: Point) -> Bool { a.score < b.score }

pub fn Population.new() -> Population {
  Population { heap: Heap(), retired: [], threshold: none, best: impossible, tally: Tally.new() }
}

// Returns the live points, in no useful order.
pub fn Population.live(self) -> [Point] { @heap.unordered() }

pub spec fn Population.points(self) -> [Point] { @retired + @heap.items() }

pub fn Population.add(edit self, take point: Point) {
  proved require identical(point.threshold, @threshold), beats(point.score, @threshold)

  claim @heap.size == old @heap.size + 1
  claim is_permutation(@points(), (old self).points() + [old point])
  claim identical(@retired, old @retired) and identical(@threshold, old @threshold)
  claim identical(@tally, old @tally)
  claim if (old self).never_left_a_level_start() { @never_left_a_level_start() }
  claim every earlier in @retired {
    live_at(earlier.score, @points()) == live_at(earlier.score, (old self).points())
  }

  if point.score > @best { @best = point.score }
  @heap.push(point, is_worse)
}

// Retires all the points that have the worst score, and makes that score the threshold.
pub fn Population.retire_worst(edit self) {
  require not @heap.is_empty()

  // No point is lost, and just those with one score retire.
  claim @retired.size + @heap.size == old (@retired.size + @heap.size)
  claim is_permutation(@points(), (old self).points())
  claim @retired.size > old @retired.size
  claim identical(@retired[..old @retired.size], old @retired)
  claim every i in old @retired.size..@retired.size { @threshold == @retired[i].score }
  claim if (old self).was_refilled_to(old @heap.size) { @was_refilled_to(old @heap.size) }
  claim if (old self).never_left_a_level_start() and not (old self).is_level() {
    @never_left_a_level_start()
  }

  population = @heap.size
  tied = pop_worst(edit @heap)
  worst = tied[0].score
  @tally.add_layer(worst, tied.size, population)
  @threshold = worst
  proof tie_leaves_a_full_population(old self, tied, @heap.items(), population)
  @retired.append(tied)
}

fn pop_worst(edit heap: Heap<Point>) -> List<Point> {
  require not heap.is_empty()
  proved require is_heap(heap.items(), is_worse)

  claim is_heap(heap.items(), is_worse)
  claim is_permutation(result + heap.items(), old heap.items())
  claim result.size >= 1 and every point in result { point.score == result[0].score }
  claim every point in heap.items() { point.score > result[0].score }

  var tied: List<Point> = [heap.pop(is_worse) else panic("the heap isn't empty")]
  while heap.peek()?.score == tied[0].score {
    invariant is_heap(heap.items(), is_worse)
    invariant is_permutation(tied + heap.items(), old heap.items())
    invariant every point in heap.items() { point.score >= tied[0].score }

    tied.push(heap.pop(is_worse) else panic("the heap isn't empty"))
  }

  tied
}

// Returns true if the live points all tie, so that none could start a search for a better one.
pub fn Population.is_level(self) -> Bool {
  claim if not @heap.is_empty() {
    result == every point in @heap.items() { point.score == @best }
  }

  @heap.peek()?.score == @best
}

// Returns true if the live points all have the very same uniform number in some dimension.
pub fn Population.shares_a_number(self, dimensions: Size) -> Bool {
  require not @heap.is_empty()

  claim result == share_a_number(@heap.items(), dimensions)

  live = @live()
  for axis in 0..dimensions {
    if live.all(point => point.position.get(axis) == live[0].position.get(axis)) { return true }
  }

  false
}

// Estimates the evidence that's still to come, as a multiple of the retired points' evidence.
pub fn Population.remaining(self) -> F64 { @tally.remaining(@best) }

// Says that these are the retired points, and then the live ones in some order.
pub spec fn Population.ends_as(self, points: [Point]) -> Bool {
  points.size == @retired.size + @heap.size
    and identical(points[..@retired.size], @retired)
    and is_permutation(points[@retired.size..], @heap.items())
}

// Retires the points that are still live, with no replacements.
pub fn Population.retire_all(edit self) {
  claim @heap.is_empty() and @retired.size == old (@retired.size + @heap.size)
  claim (old self).ends_as(@retired) and is_permutation(@retired, (old self).points())

  while not @heap.is_empty() {
    invariant is_permutation(@retired + @heap.items(), old (@retired + @heap.items()))

    @retire_worst()
  }
}
