fn with_children(children: [Int]) -> Supervisor {
  var supervisor = Supervisor.new()
  for child in children { supervisor.add(child) }
  supervisor.start()
  supervisor
}

// Returns all that the supervisor does, if each child obeys at once.
fn Supervisor.settle(edit self) -> List<Action> {
  var actions = List<Action>()
  while @next() is some(action) {
    actions.push(action)
    if action is :start(child) { @child_started(child) }
    if action is :stop(child) { @child_ended(child) }
  }

  actions
}

test "children start first to last, and stop last to first" {
  var supervisor = with_children([1, 2, 3])
  expect supervisor.settle() == [:start(1), :start(2), :start(3), :report_running]
  supervisor.stop()
  expect supervisor.settle() == [:stop(3), :stop(2), :stop(1), :report_stopped]
}

test "each child is waited for before the next" {
  var supervisor = with_children([1, 2])
  expect supervisor.next() == :start(1) and supervisor.next() is none
  supervisor.child_started(1)
  expect supervisor.next() == :start(2) and supervisor.next() is none
  supervisor.stop()
  expect supervisor.next() == :stop(2) and supervisor.next() is none
  supervisor.child_ended(2)
  expect supervisor.next() == :stop(1) and supervisor.next() is none
}

test "a child that ends before its turn isn't asked to stop" {
  var supervisor = with_children([1, 2, 3])
  _ = supervisor.settle()
  supervisor.stop()
  supervisor.child_ended(2)
  expect supervisor.settle() == [:stop(3), :stop(1), :report_stopped]
}

test "a supervisor with no children starts and stops at once" {
  var supervisor = with_children([])
  expect supervisor.settle() == [:report_running]
  supervisor.stop()
  expect supervisor.settle() == [:report_stopped]
}
