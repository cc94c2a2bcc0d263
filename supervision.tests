import ./helpers { at }

test "workers and subtrees that have come and gone leave nothing behind" {
  var tree = Tree<Int, Bool>.new(Policy {}, is_true)
  for n in 0..100 {
    group = tree.add_supervisor(tree.root(), Policy {})
    tree.add_worker(group, n, start_timeout: 1h)
    handler = tree.add_worker(tree.root(), n, :on_failure, start_timeout: 1h)
    while tree.next(at(0s)) is :start(run, _) { tree.started(run) }
    tree.remove_supervisor(group)
    tree.exited(tree.engine.runs.current(handler) else panic("it has started"), false, at(0s))
    while tree.next(at(0s)) is :stop(run, _) { tree.exited(run, false, at(0s)) }
  }

  expect tree.engine.workers.size == 0
    and tree.engine.supervisors.size == 1
    and tree.engine.agenda.is_empty()
  expect tree.engine.runs.earliest_deadline() is none
}

fn is_true(reason: Bool) -> Bool { reason }
