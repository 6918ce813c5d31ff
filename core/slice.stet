// Finds a new point that beats a threshold, by slice sampling (Neal, 2003) from a live one.
//
// Each move draws evenly from the part of a line that beats the threshold. Two kinds alternate:
// - A move along an axis spans the whole cube, so it can reach any part of it, however few points
//   are live.
// - A move along the difference of two other live points follows the size and slant of the region,
//   so it gets along a narrow ridge, and hops between peaks.
import random { Rng }
import ./budget { BadScore, Budget, OutOfCalls, scores_were_good }
import ./population { Point }
import ./tally { Score }

// How many times as long as a difference its window is. A shorter window makes shorter moves, and a
// longer one takes more calls to shrink.
const window_size = 3.0

pub data Spot { position: List<F64>, score: Score }

// Returns uniform numbers. None is 0 or 1, which a mapping might send to infinity.
pub fn random_position(edit rng: Rng, dimensions: Size) -> List<F64> {
  claim result.size == dimensions and result.all(is_inside)

  var position = List<F64>()
  while position.size < dimensions {
    number = rng.float()
    if is_inside(number) { position.push(number) }
  }

  position
}

fn is_inside(number: F64) -> Bool { 0.0 < number < 1.0 }

// Walks from one of the live points, which all beat `bar`. Returns none if the walk ends where it
// began, since a copy of a live point would pass for a tie.
pub fn find_better<E>(
  edit rng: Rng,
  edit budget: Budget,
  live: [Point],
  bar: Score,
  sweeps: Int,
  score_at: fn([F64]) -> F64 fails E,
) -> Spot? fails E | BadScore | OutOfCalls {
  require not live.is_empty()
  proved require every point in live { point.score > bar }

  claim if succeeds and result is some(spot) { spot.score > bar }
  claim budget.is_charged_since(old budget) except [score_at]
  claim if fails OutOfCalls(_) { budget.calls == budget.max_calls }
  claim (succeeds or fails OutOfCalls(_)) == scores_were_good() except [score_at]

  first = rng.below(live.size)
  start = live[first]
  if start.position.is_empty() { return none }

  var spot = Spot { position: start.position, score: start.score }
  var trial = copy start.position
  for _ in 0..sweeps {
    invariant budget.is_charged_since(old budget) and scores_were_good()

    for axis in 0..start.position.size {
      move_along(
        edit rng,
        edit budget,
        edit spot,
        edit trial,
        axis_window(spot.position, axis),
        bar,
        score_at,
      )
      if difference_window(edit rng, live, first) is some(window) {
        move_along(edit rng, edit budget, edit spot, edit trial, window, bar, score_at)
      }
    }
  }

  if spot.position == start.position { none } else { spot }
}

// The part of a line from `low` to `high` times `direction`, measured from the walker.
data Window { direction: List<F64>, low: F64, high: F64 }

fn axis_window(position: [F64], axis: Int) -> Window {
  direction = List.filled_by(position.size, other => if other == axis { 1.0 } else { 0.0 })
  Window { direction, low: -position[axis], high: 1.0 - position[axis] }
}

// Returns none if there aren't two live points besides `first`, where the walk began. A move is
// only fair if its window says nothing about where the walker is, so that point is left out, and
// the window is placed at random.
fn difference_window(edit rng: Rng, live: [Point], first: Int) -> Window? {
  others = live.size - 1
  if others < 2 { return none }

  one = rng.below(others)
  another = (one + 1 + rng.below(others - 1)) % others
  from = live[if one < first { one } else { one + 1 }].position
  to = live[if another < first { another } else { another + 1 }].position
  low = -window_size * rng.float()
  direction = List.filled_by(from.size, axis => to[axis] - from[axis])
  Window { direction, low, high: low + window_size }
}

// Tries places in the window, and shrinks it toward the walker after each miss. If it shrinks to
// nothing, the walker stays where it is. `trial` is room for one position, to save allocating it.
fn move_along<E>(
  edit rng: Rng,
  edit budget: Budget,
  edit spot: Spot,
  edit trial: [F64],
  window: Window,
  bar: Score,
  score_at: fn([F64]) -> F64 fails E,
) fails E | BadScore | OutOfCalls {
  claim if old spot.score > bar { spot.score > bar }
  claim budget.is_charged_since(old budget) except [score_at]
  claim if fails OutOfCalls(_) { budget.calls == budget.max_calls }
  claim (succeeds or fails OutOfCalls(_)) == scores_were_good() except [score_at]

  var low = window.low, high = window.high
  loop {
    step = low + (high - low) * rng.float()
    for axis, edit number in trial { number = spot.position[axis] + step * window.direction[axis] }

    if trial == spot.position { return }
    if trial.all(is_inside) {
      score = budget.score(trial, score_at)
      if score > bar {
        for axis, edit number in spot.position { number = trial[axis] }
        spot.score = score
        return
      }
    }

    if step < 0.0 { low = step } else { high = step }
  }
}
