import ./helpers { at }

const now = at(0s)

fn with_children(children: [Int], policy: Policy = Policy {}) -> Supervisor {
  var supervisor = Supervisor.new(policy)
  for child in children { supervisor.add(child, has_begun: false) }
  supervisor.start()
  supervisor
}

// Returns all that the supervisor does, if each child obeys at once.
fn Supervisor.settle(edit self) -> List<Action> {
  var actions = List<Action>()
  while @next(now) is some(action) {
    actions.push(action)
    if action is :start(child) { @child_started(child) }
    if action is :stop(child) { @child_ended(child, now) }
  }

  actions
}

test "children start first to last, and stop last to first" {
  var supervisor = with_children([1, 2, 3])
  expect supervisor.settle() == [:start(1), :start(2), :start(3), :report_running]
  supervisor.stop()
  expect supervisor.settle() == [:stop(3), :stop(2), :stop(1), :report_stopped]
}

test "each child is waited for before the next" {
  var supervisor = with_children([1, 2])
  expect supervisor.next(now) == :start(1) and supervisor.next(now) is none
  supervisor.child_started(1)
  expect supervisor.next(now) == :start(2) and supervisor.next(now) is none
  supervisor.stop()
  expect supervisor.next(now) == :stop(2) and supervisor.next(now) is none
  supervisor.child_ended(2, now)
  expect supervisor.next(now) == :stop(1) and supervisor.next(now) is none
}

test "a child that ends before its turn isn't asked to stop" {
  var supervisor = with_children([1, 2, 3])
  _ = supervisor.settle()
  supervisor.stop()
  supervisor.child_ended(2, now)
  expect supervisor.settle() == [:stop(3), :stop(1), :report_stopped]
}

test "a supervisor with no children starts and stops at once" {
  var supervisor = with_children([])
  expect supervisor.settle() == [:report_running]
  supervisor.stop()
  expect supervisor.settle() == [:report_stopped]
}

fn after_failure(strategy: Strategy) -> List<Action> {
  var supervisor = with_children([1, 2, 3], Policy { strategy })
  _ = supervisor.settle()
  _ = supervisor.child_failed(2, now)
  supervisor.settle()
}

test after_failure {
  :one_for_one  => [:start(2)]
  :one_for_all  => [:stop(3), :stop(1), :start(1), :start(2), :start(3)]
  :rest_for_one => [:stop(3), :start(2), :start(3)]
}

test "at its limit a supervisor stops, and its next life has a fresh count" {
  var supervisor = with_children([1, 2, 3], Policy { max_restarts: 1 })
  for _ in 0..2 {
    _ = supervisor.settle()
    expect supervisor.child_failed(1, now) == :restart
    expect supervisor.settle() == [:start(1)]
    expect supervisor.child_failed(2, now) == :give_up
    expect supervisor.settle() == [:stop(3), :stop(1), :report_stopped]
    supervisor.start()
  }
}

test "restarting a group counts as one restart" {
  var supervisor = with_children([1, 2, 3], Policy { strategy: :one_for_all, max_restarts: 2 })
  for response in [Response.restart, :restart, :give_up] {
    _ = supervisor.settle()
    expect supervisor.child_failed(2, now) == response
  }
}
