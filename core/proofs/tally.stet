part of tally

pub proof fn one_more_tie(earlier: [Score], tied: [Score], population: Size) {
  require 1 <= tied.size <= population, every score in tied { score == tied[0] }
  require every score in earlier { score < tied[0] }

  claim identical(
    tally_of(earlier + tied, population),
    tally_of(earlier, population).with_layer(tied[0], tied.size, population),
  )

  last = tied[tied.size - 1]
  prove earlier.count(score => score == last) == 0
}
