// What `sample` claims of a single run, in terms of the draws that it returns.
part proofs/rules

import ./layers { Threshold, beats }
import ./population { Point, Population }
import ./run { Draw, Run, are_at, scores_of }
import ./sampler { Ending, Phase, Settings, Stop, bears_out, is_explored, phase_of }
import ./tally { Score, impossible, tally_of }

// What a draw keeps of its point, apart from the parameters that the position maps to.
pub spec fn point_marks(point: Point) -> (Score, Threshold) { (point.score, point.threshold) }

pub spec fn draw_marks<P: Owned>(draw: Draw<P>) -> (Score, Threshold) {
  (draw.score, draw.threshold)
}

// The population is full whenever points retire, until too few are left to fill it.
pub spec fn shrinks_only_at_the_end<P: Owned>(run: Run<P>, size: Int) -> Bool {
  every layer in run.layers {
    layer.population == min(size, run.draws.count(draw => draw.score >= layer.score))
  }
}

// The scores are in order, so they end with those of the points that were live at the stop.
pub spec fn shows_its_reason(scores: [Score], ending: Ending) -> Bool {
  retired = scores.size - ending.settings.population
  match ending.stop {
    // Something that fits has retired, so there's evidence to measure the remainder against.
    :converged => retired > 0 and scores[retired - 1] > impossible
    :plateau => (ending.settings.dimensions == 0 or retired > 0) and tie_from(scores, retired)
    :flat_start => ending.settings.dimensions > 0 and retired == 0 and tie_from(scores, retired)
    :no_fit => retired == 0 and every score in scores { score == impossible }
    :stuck | :out_of_calls => true
  }
}

// The scores from `first` on all tie, and fit.
spec fn tie_from(scores: [Score], first: Int) -> Bool {
  first >= 0 and every i in first..scores.size { impossible < scores[i] == scores[first] }
}

// There are parameters to fit, and the first points, which have no threshold, all tie and fit.
pub spec fn started_flat<P: Owned>(draws: [Draw<P>], settings: Settings) -> Bool {
  settings.dimensions >= 1 and every one in draws, other in draws {
    if one.threshold is none and other.threshold is none { impossible < one.score == other.score }
  }
}

// How many of the scores had retired when the run stopped.
spec fn retired_at_stop(scores: [Score], size: Int, phase: Phase) -> Int {
  match phase {
    :full => scores.size - size
    // The live ones are those that too few others reach to fill the population.
    :refilling => scores.count(score => fills(scores, score, size))
  }
}

spec fn fills(scores: [Score], least: Score, size: Int) -> Bool {
  scores.count(score => score >= least) >= size
}

// `best` is the best of the scores, and `remaining` is the estimate for it and those that had
// retired.
pub spec fn estimates_what_remains(scores: [Score], ending: Ending, phase: Phase) -> Bool {
  retired = retired_at_stop(scores, ending.settings.population, phase)
  0 <= retired <= scores.size
    and is_best(ending.best, scores)
    and identical(
      ending.remaining,
      tally_of(scores[..retired], ending.settings.population).remaining(ending.best),
    )
}

spec fn is_best(best: Score, scores: [Score]) -> Bool {
  (every score in scores { score <= best })
    and (best == impossible or any score in scores { score == best })
}
