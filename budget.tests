import ./helpers { at }

// Restarts a child with no delay, if the budget allows it.
fn Budget.restart(edit self, time: Duration) -> Bool {
  is_granted = @grant(1, at(time))
  @spend(1, at(time))
  is_granted
}

test "the window slides, and a restart leaves it exactly one window later" {
  var budget = Budget.new(2, 10s)
  expect budget.restart(0s) and budget.restart(9s)
  expect not budget.restart(10s - 1us)
  expect budget.restart(10s)
  expect not budget.restart(18s)
  expect budget.restart(19s)
}

test "a limit of zero allows no restart" {
  var budget = Budget.new(0, 10s)
  expect not budget.restart(each(0s, 1h))
}

test "a first start isn't a restart" {
  var budget = Budget.new(1, 10s)
  budget.spend(1, at(0s))
  expect budget.restart(0s)
}

test "a restart that's held up counts until one window after it happens" {
  var budget = Budget.new(1, 10s)
  expect budget.grant(1, at(0s))
  expect not budget.grant(2, at(30s))
  budget.spend(1, at(30s))
  expect not budget.grant(2, at(39s))
  expect budget.grant(2, at(40s))
}

test "a grant that's canceled doesn't count" {
  var budget = Budget.new(1, 10s)
  expect budget.grant(1, at(0s))
  budget.cancel(1)
  expect budget.grant(2, at(0s))
}

test "a time that goes backward doesn't make a restart look older" {
  var budget = Budget.new(1, 10s)
  expect budget.grant(1, at(60s))
  budget.spend(1, at(0s))
  expect not budget.restart(69s)
  expect budget.restart(70s)
}
