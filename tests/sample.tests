// How `sample` treats a model and its settings: what it calls, the scores that it keeps, its seeds
// and its failures.
import nested { BadScore, Score, Settings }
import ./models { Diverged, boxed, hump, on_unit_line, small }

test "each draw has the score of its own parameters" {
  expect on_unit_line(small(1), hump).draws.all(draw => draw.score == hump(draw.parameters))
}

test "a very low score isn't taken for an impossible one" {
  draws = boxed(seed: 1).draws
  expect draws.size == 6066 and draws.count(draw => draw.score == -1e30) == 499
  expect draws.all(draw => draw.score != nested.impossible)
}

// The model gives one score on each half of the line.
fn expect_scores_kept(halves: [F64; 2]) {
  settings = Settings { dimensions: 1, seed: 1, population: 20, sweeps: 1 }
  draws = on_unit_line(settings, x => halves[Int(x >= 0.5)]).draws
  expect draws.any(draw => draw.parameters < 0.5) and draws.any(draw => draw.parameters >= 0.5)
  for draw in draws {
    expect draw.score.bits() == halves[Int(draw.parameters >= 0.5)].bits()
  }
}

test "a draw has the very score that the model gave, whatever that is" (one: Score, other: Score) {
  expect_scores_kept([one, other])
}

test "a draw has the very score that the model gave, at every size that an F64 has" {
  sizes = List.filled_by(308, power => 10.0.powi(power)) + [F64.max_value(), 5e-324, 0.0]
  for size in sizes { expect_scores_kept([-size, size]) }
}

test "a seed repeats its run, and another seed doesn't" {
  run = on_unit_line(small(1, seed: 1), hump)
  expect run.draws == on_unit_line(small(1, seed: 1), hump).draws
  expect run.draws != on_unit_line(small(1, seed: 2), hump).draws
}

// A merge trusts that runs with different seeds are independent.
test "no two seeds share a point, whichever bits they differ in" {
  seeds = [0, -1, Int.min_value(), Int.max_value()] + List.filled_by(63, bit => 1 << bit)
  points = seeds.flat_map(seed => {
    run = on_unit_line(Settings { dimensions: 1, seed, population: 10 }, _ => 0.0)
    run.draws.map(draw => draw.parameters.bits())
  })

  expect Set.of(points).size == 10 * seeds.size
}

test "each sweep lengthens the walks" {
  // Every place but the first beats the threshold, so each move takes one call.
  sweeps = each(1, 2, 30)
  var first: F64? = none
  run = on_unit_line(Settings { dimensions: 1, seed: 1, population: 2, sweeps }, x => {
    if first is none { first = x }
    if first == x { 0.0 } else { 1.0 }
  })

  expect run.draws.size == 3 and run.endings[0].calls == 2 + sweeps
}

test "prior is called for each score, and then once for each draw" {
  var priors = 0, scores = 0
  run = nested.sample(
    small(1),
    uniforms => {
      priors += 1
      expect uniforms.size == 1 and 0.0 < uniforms[0] < 1.0
      uniforms[0]
    },
    x => {
      scores += 1
      hump(x)
    },
  )

  expect run.is_converged() and run.endings[0].calls == scores
  expect priors == scores + run.draws.size
}

test "a score that isn't a number fails the run, and says where" {
  bad = each(F64.nan(), F64.infinity())

  // The first points are unlikely to find the narrower range, so a search does.
  width = each(0.1, 1e-4)
  _ = on_unit_line(small(1), x => if x.is_near(0.4, width) { bad } else { hump(x) }) catch e {
    expect e.uniforms[0].is_near(0.4, width) and e.score.bits() == bad.bits()
    return
  }

  expect false
}

expect "{BadScore { uniforms: [0.25], score: F64.nan() }}"
  == "the score for the uniform numbers [0.25] is NaN"

type OffTable {}

fn solve(x: F64) -> F64 {
  if x < 0.5 { x } else { fail Diverged {} }
}

fn look_up(uniforms: [F64]) -> F64 {
  if uniforms[0] < 0.5 { 0.0 } else { fail OffTable {} }
}

test "the model's own failures reach its caller" {
  expect nested.sample(small(1), uniforms => uniforms[0], solve) fails Diverged {}
  expect nested.sample(small(1), look_up, solve) fails OffTable {}
}
