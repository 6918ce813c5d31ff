// What a run keeps so that it can be carried on: its points in the order that they were made, and
// how far it had got with the next. Its population, evidence and draws all follow from those.
import random { Rng }
import ./population { Point }
import ./tally { Score }

pub data Journal {
  // The points' positions, end to end.
  uniforms: List<F64> = [],
  scores: List<Score> = [],
  // The generator as it was before the next point was begun.
  rng: Rng,
  // The scores that have been paid for toward that point.
  paid: List<Score> = [],
}

pub fn Journal.new(seed: Int) -> Journal { Journal { rng: random.new(seed) } }

// `rng` is the generator once the point has been made.
pub fn Journal.add(edit self, point: Point, rng: Rng) {
  @uniforms.extend(point.position)
  @scores.push(point.score)
  @rng = rng
}

// Returns true if each point has this many uniform numbers, all strictly between 0 and 1.
pub fn Journal.is_in_cube(self, dimensions: Size) -> Bool {
  @scores.size.checked_mul(dimensions) == @uniforms.size
    and @uniforms.all(number => 0.0 < number < 1.0)
}

pub fn Journal.position(self, at: Int, dimensions: Size) -> [F64] {
  @uniforms[at * dimensions..(at + 1) * dimensions]
}

// Returns true if this run made all of the other's points, in their order, as a later save of it
// did.
pub fn Journal.has_points_of(self, other: Journal, dimensions: Size) -> Bool {
  claim if result { @covers(other, dimensions) }
  claim if @starts_with(other, dimensions) { result }

  var found = 0
  for at, score in @scores {
    invariant every i in 0..found {
      any j in 0..at { @shares_point(j, other, i, dimensions) }
    }

    invariant if @starts_with(other, dimensions) { found == at }

    if found == other.scores.size { break }
    if score == other.scores[found]
        and @position(at, dimensions) == other.position(found, dimensions) {
      found += 1
    }
  }

  found == other.scores.size
}

pub spec fn Journal.covers(self, other: Journal, dimensions: Int) -> Bool {
  every i in 0..other.scores.size {
    any j in 0..@scores.size { @shares_point(j, other, i, dimensions) }
  }
}

pub spec fn Journal.starts_with(self, other: Journal, dimensions: Int) -> Bool {
  every i in 0..other.scores.size { @shares_point(i, other, i, dimensions) }
}

spec fn Journal.shares_point(self, own: Int, other: Journal, theirs: Int, dimensions: Int) -> Bool {
  0 <= own < @scores.size
    and 0 <= theirs < other.scores.size
    and @scores[own] == other.scores[theirs]
    and @numbers(own, dimensions) == other.numbers(theirs, dimensions)
}

spec fn Journal.numbers(self, at: Int, dimensions: Int) -> [F64] {
  (start, end) = (at * dimensions, (at + 1) * dimensions)
  if 0 <= start <= end <= @uniforms.size { @uniforms[start..end] } else { [] }
}
