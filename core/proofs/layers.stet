part of layers

// Says where the first tie of `scores[from..]` ends, and what its size and its place count.
proof fn next_tie(scores: [Score], from: Int, ties: [List<Score>]) {
  require never_decrease(scores), 0 <= from <= scores.size, ties.size > 0
  require identical(ties, scores[from..].chunks_by(score => score))
  require from == 0 or from == scores.size or scores[from - 1] < scores[from]

  spec to = from + ties[0].size

  claim from < to <= scores.size and identical(ties[0][0], scores[from])
  claim identical(ties[1..], scores[to..].chunks_by(score => score))
  claim every i in from..to { scores[i] == scores[from] }
  claim to == scores.size or scores[from] < scores[to]
  claim scores.count(score => score < scores[from]) == from
  claim scores.count(score => score == scores[from]) == to - from

  tied = scores[from]
  count_of_range(scores, 0, from, score => score < tied)
  count_of_range(scores, from, to, score => score == tied)
}

// If just the items in a range pass a test, the count is that range's size.
pub proof fn count_of_range<T: Exact>(items: [T], from: Int, to: Int, passes: fn(T) -> Bool) {
  require 0 <= from <= to <= items.size
  require every i in 0..items.size { passes(items[i]) == (from <= i < to) }

  claim items.count(passes) == to - from

  if items.size > 0 {
    last = items.size - 1
    count_of_range(items[..last], min(from, last), min(to, last), passes)
  }
}

// The points that were drawn before a score are those from the prior and those with a lower bar.
proof fn count_born(thresholds: [Threshold], score: Score) {
  spec bars = thresholds.filter_map(threshold => threshold)

  claim thresholds.count(threshold => beats(score, threshold))
    == thresholds.size - bars.size + bars.count(bar => bar < score)

  if thresholds.size > 0 { count_born(thresholds[..thresholds.size - 1], score) }
}
