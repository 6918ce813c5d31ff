import random

fn points_at(positions: [List<F64>]) -> List<Point> {
  positions.map(position => Point { position, score: 1.0, threshold: none })
}

// Returns the ends of many walks in a region, which scores 1 where the rest of the cube scores 0.
fn walks(live: [Point], count: Size, is_in_region: fn([F64]) -> Bool) -> List<List<F64>> {
  var rng = random.new(1), budget = Budget.new(none)
  List.filled_by(count, _ => {
    found = find_better(edit rng, edit budget, live, 0.0, 3, position => {
      expect position.all(number => 0.0 < number < 1.0)
      if is_in_region(position) { 1.0 } else { 0.0 }
    })

    spot = found else panic("the walk was stuck")
    expect spot.score == 1.0 and is_in_region(spot.position)
    spot.position
  })
}

fn share(ends: [List<F64>], matches: fn([F64]) -> Bool) -> F64 {
  F64(ends.count(end => matches(end))) / F64(ends.size)
}

test "walks from one point spread evenly over a triangle" {
  ends = walks(points_at([[0.3, 0.3]]), 4000, at => at[0] + at[1] < 1.0)
  expect share(ends, at => at[0] > 0.5).is_near(0.25, 0.025)
  expect share(ends, at => at[0] + at[1] < 0.5).is_near(0.25, 0.025)
}

test "walks share themselves between two islands by their sizes" {
  live = points_at([[0.15], [0.6], [0.7], [0.85]])
  ends = walks(live, 4000, at => 0.1 < at[0] < 0.2 or 0.6 < at[0] < 0.9)
  expect share(ends, at => at[0] < 0.5).is_near(0.25, 0.025)
}

test "walks get along a thin, slanted ridge" {
  live = points_at([[0.1, 0.1], [0.2, 0.2], [0.3, 0.3], [0.4, 0.4]])
  ends = walks(live, 1000, at => (at[0] - at[1]).abs() < 1e-6)
  expect share(ends, at => at[0] > 0.5) > 0.15
}

test "a walk with nowhere to go ends, and finds nothing" {
  var rng = random.new(1), budget = Budget.new(none)
  live = points_at([[each(0.5, 1e-300)], [0.6], [0.7]])
  expect find_better(edit rng, edit budget, live, 0.0, 3, _ => 0.0) is none
}

test "a walk that can only move along one axis isn't stuck" {
  free = each(0, 1)
  ends = walks(points_at([[0.5, 0.5]]), 200, at => at[1 - free] == 0.5)
  expect share(ends, at => at[free] < 0.5).is_near(0.5, 0.11)
}

test "a walk is as likely to start from any live point" {
  // Each point has a tiny island of its own, which a walk all but never leaves.
  starts = [[0.1, 0.8], [0.35, 0.15], [0.9, 0.55]]
  ends = walks(points_at(starts.map(start => copy start[..])), 1500, at => {
    starts.any(start => (at[0] - start[0]).hypot(at[1] - start[1]) < 1e-6)
  })

  for start in starts {
    expect share(ends, at => at[0].is_near(start[0], 0.01)).is_near(1.0 / 3.0, 0.04)
  }
}

test "a move along an axis can reach the whole of it" {
  window = axis_window([0.5, 0.25], 1)
  expect window.direction == [0.0, 1.0] and window.low == -0.25 and window.high == 0.75
}

test "the walker is as likely to be anywhere in a difference's window" {
  var rng = random.new(1), quarters = [0; 4]
  live = points_at([[0.5], [0.25], [0.125]])
  for _ in 0..4000 {
    window = difference_window(edit rng, live, 0) else panic("there are two others")
    quarters[(4.0 * -window.low / (window.high - window.low)).to_int_clamped(0, 3)] += 1
  }

  expect quarters.all(count => 900 < count < 1100)
}

test "a difference is between two points, and neither is where the walk began" (seed: Int) {
  var rng = random.new(seed)
  live = points_at([[0.5], [0.25], [0.125]])
  first = each(0..3)
  window = difference_window(edit rng, live, first) else panic("there are two others")
  expect window.direction[0].abs() == [0.125, 0.375, 0.25][first]
  expect window.low <= 0.0 <= window.high
}
