test "one point of n shrinks the log volume by 1/n" {
  var tally = Tally.new()
  log_width = tally.add_layer(2.0, 1, 10)
  expect tally.log_volume == -0.1
  expect log_width.exp().is_near(1.0 - (-0.1).exp(), 1e-15)
  expect tally.log_evidence().is_near(2.0 + log_width, 1e-15)
}

test "a thin layer's width isn't lost to rounding" {
  var tally = Tally.new()
  expect tally.add_layer(0.0, 1, 1_000_000_000_000).is_near(1e-12.ln(), 1e-11)
}

test "tied points leave a population that shrinks" {
  var tally = Tally.new()
  tally.add_layer(0.0, 3, 5)
  expect tally.log_volume.is_near(-(1.0 / 5.0 + 1.0 / 4.0 + 1.0 / 3.0), 1e-15)
}

test "a tie of nine tenths of the points leaves about a tenth of the volume" {
  var tally = Tally.new()
  tally.add_layer(0.0, 9000, 10_000)
  expect tally.log_volume.exp().is_near(0.1, 1e-4)
}

test "the last points take all the volume that's left" {
  var tally = Tally.new()
  first = tally.add_layer(0.0, 1, 4)
  last = tally.add_layer(1.0, 4, 4)
  expect (first.exp() + last.exp()).is_near(1.0, 1e-15)
  expect tally.log_evidence().is_near((first.exp() + (1.0 + last).exp()).ln(), 1e-15)
}

test "impossible points use up volume and add no evidence" {
  var tally = Tally.new()
  tally.add_layer(impossible, 1, 2)
  expect tally.log_evidence() == impossible
  expect tally.remaining(each(impossible, 0.0)) == F64.infinity()

  tally.add_layer(3.0, 2, 2)
  expect tally.log_evidence() == 2.5
}

test "the remaining evidence doesn't depend on the size of the scores" {
  offset = each(0.0, -1e15, 1e15)
  var tally = Tally.new()
  tally.add_layer(offset, 1, 10)
  left = (-0.1).exp()
  expect tally.remaining(offset + 2.0).is_near(2.0.exp() * left / (1.0 - left), 1e-12)
}

test "scores may span the whole range of an F64" {
  var tally = Tally.new()
  tally.add_layer(-F64.max_value(), 1, 2)
  log_width = tally.add_layer(F64.max_value(), 1, 1)
  expect tally.share(F64.max_value(), log_width) == 1.0
  expect tally.share(-F64.max_value(), 0.0) == 0.0
}
