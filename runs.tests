import ./helpers { at }

const pump = WorkerId(1)
const valve = WorkerId(2)

test "a worker's earlier run isn't mistaken for its new one" {
  var runs = Runs.new()
  first = runs.begin(pump)
  expect runs.is_current(first)
  runs.end(pump)
  expect not runs.is_current(first) and runs.current(pump) is none
  second = runs.begin(pump)
  expect not runs.is_current(first) and runs.current(pump) == second
}

test "a deadline can be replaced, and ends with its run" {
  var runs = Runs.new()
  pump_run = runs.begin(pump)
  valve_run = runs.begin(valve)
  runs.set_deadline(pump, at(1s))
  runs.set_deadline(valve, at(2s))
  expect runs.earliest_deadline() == Deadline { time: at(1s), run: pump_run }
  runs.set_deadline(pump, at(3s))
  expect runs.earliest_deadline() == Deadline { time: at(2s), run: valve_run }
  runs.end(valve)
  expect runs.earliest_deadline() == Deadline { time: at(3s), run: pump_run }
  runs.end(pump)
  expect runs.earliest_deadline() is none
}

test "two runs can have the same deadline" {
  var runs = Runs.new()
  _ = runs.begin(pump)
  valve_run = runs.begin(valve)
  runs.set_deadline(valve, at(1s))
  runs.set_deadline(pump, at(1s))
  runs.end(pump)
  expect runs.earliest_deadline() == Deadline { time: at(1s), run: valve_run }
}
