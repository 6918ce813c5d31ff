// What `sample` claims of a single run, in terms of the scores that it returns. They're in order,
// so they end with those of the points that were live at the stop.
part proofs/rules

import ./population { Point, Population }
import ./sampler { Ending, Stop, bears_out }
import ./tally { Score, impossible }

pub spec fn shows_its_reason(scores: [Score], ending: Ending) -> Bool {
  retired = scores.size - ending.settings.population
  match ending.stop {
    // Something that fits has retired, so there's evidence to measure the remainder against.
    :converged => retired > 0 and scores[retired - 1] > impossible
    :plateau => retired >= 0
      and every i in retired..scores.size { impossible < scores[i] == scores[retired] }
    :no_fit => retired == 0 and every score in scores { score == impossible }
    :stuck | :out_of_calls => true
  }
}
