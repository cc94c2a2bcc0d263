import ./helpers { at }

test "workers and subtrees that have come and gone leave nothing behind" {
  var tree = Tree<Int, Bool>.new(Policy {}, is_true)
  for n in 0..100 {
    group = tree.add_supervisor(tree.root(), Policy {})
    tree.add_worker(group, n, start_timeout: 1h)
    handler = tree.add_worker(tree.root(), n, :on_failure, start_timeout: 1h)
    while tree.next(at(0s)) is :start(run, _) { tree.started(run) }
    tree.remove_supervisor(group)
    tree.exited(tree.engine.runs.current(handler) else panic("it has started"), false, at(0s))
    while tree.next(at(0s)) is :stop(run, _) { tree.exited(run, false, at(0s)) }
  }

  expect tree.engine.workers.size == 0
    and tree.engine.supervisors.size == 1
    and tree.engine.agenda.is_empty()
  expect tree.engine.runs.earliest_deadline() is none
}

test "children that are removed while they pause leave nothing behind" {
  backoff = Backoff { first_pause: 1h, longest_pause: 1h, steady_time: 1h }
  var tree = Tree<Int, Bool>.new(Policy { backoff }, is_true)
  group = tree.add_supervisor(tree.root(), Policy { backoff })
  workers = [tree.add_worker(group, 1), tree.add_worker(tree.root(), 2)]
  while tree.next(at(0s)) is :start(run, _) { tree.started(run) }
  for worker in workers {
    tree.exited(tree.engine.runs.current(worker) else panic("it has started"), true, at(0s))
  }

  tree.remove_supervisor(group)
  tree.remove_worker(workers[1])
  expect tree.next(at(0s)) == :wait(none)
  expect tree.engine.workers.size == 0 and tree.engine.alarms.first() is none
  expect tree.engine.branch(root_id).supervisor.pause(Int(workers[1])) is none
}

fn is_true(reason: Bool) -> Bool { reason }
