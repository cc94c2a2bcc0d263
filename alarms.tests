import ./helpers { at }

fn alarm(child: Int, elapsed: Duration) -> Alarm { Alarm { time: at(elapsed), parent: 0, child } }

test "a child's alarm can be replaced or canceled" {
  var alarms = Alarms.new()
  alarms.set(alarm(1, 1s))
  alarms.set(alarm(2, 2s))
  expect alarms.earliest() == alarm(1, 1s)
  alarms.set(alarm(1, 3s))
  expect alarms.earliest() == alarm(2, 2s)
  alarms.cancel(2)
  expect alarms.earliest() == alarm(1, 3s)
  alarms.cancel(1)
  expect alarms.earliest() is none
}

test "two children can have an alarm at the same time" {
  var alarms = Alarms.new()
  for child in [2, 1] { alarms.set(alarm(child, 1s)) }
  alarms.cancel(1)
  expect alarms.earliest() == alarm(2, 1s)
}
