test "scores that were paid for come back in order, and aren't paid for again" {
  var first = Budget.new(2)
  expect first.score([0.5], _ => 1.0) == 1.0 and first.score([0.5], _ => 2.0) == 2.0
  expect first.score([0.5], _ => 3.0) fails OutOfCalls {}

  var second = Budget.new(3, first.calls, first.paid)
  expect second.score([0.5], _ => 9.0) == 1.0 and second.score([0.5], _ => 9.0) == 2.0
  expect second.calls == 2
  expect second.score([0.5], _ => 3.0) == 3.0
  expect second.score([0.5], _ => 4.0) fails OutOfCalls {}
  expect second.calls == 3 and second.paid == [1.0, 2.0, 3.0]
}

test "scores that were paid for come back even when no calls are left" {
  var budget = Budget.new(5, 5, [1.0])
  expect budget.score([0.5], _ => 9.0) == 1.0
  expect budget.score([0.5], _ => 9.0) fails OutOfCalls {}
}

test "one point's scores aren't given to the next" {
  var budget = Budget.new(none, 5, [1.0, 2.0])
  budget.start_next_point()
  expect budget.score([0.5], _ => 9.0) == 9.0
  expect budget.calls == 6 and budget.paid == [9.0]
}
