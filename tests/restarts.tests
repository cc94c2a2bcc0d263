import supervision { Policy, Restart, Strategy }
import ../helpers { at }
import ./rig { Exit, Rig, running }

fn after_exit(strategy: Strategy, restart: Restart, exit: Exit) -> Text {
  var rig = running(["a", "b", "c"], Policy { strategy }, [("b", restart)])
  rig.exit("b", exit)
}

test after_exit {
  :one_for_one, :always, :crash     => "start b"
  :one_for_all, :always, :crash     => "stop c, stop a, start a, start b, start c"
  :rest_for_one, :always, :crash    => "stop c, start b, start c"
  :one_for_one, :always, :clean     => "start b"
  :one_for_one, :on_failure, :crash => "start b"
  :one_for_all, :on_failure, :clean => ""
  :one_for_all, :no, :crash         => ""
  :one_for_all, :no, :clean         => ""
}

fn after_sibling_crashes(restart: Restart) -> Text {
  var rig = running(["a", "b", "c"], Policy { strategy: :rest_for_one }, [("b", restart)])
  rig.crash("a")
}

test after_sibling_crashes {
  :on_failure => "stop c, stop b, start a, start b, start c"
  :no         => "stop c, stop b, start a, start c"
}

test "a worker that has finished isn't brought back by a sibling's restart" {
  var rig = running(["a", "b", "c"], Policy { strategy: :one_for_all }, [("b", :on_failure)])
  expect rig.exit("b") == ""
  expect rig.crash("a") == "stop c, start a, start c"
}

test "restarts that are spread out never reach the limit" {
  var rig = running(["a", "b", "c"], Policy { max_restarts: 2, window: 10s })
  for _ in 0..20 {
    expect rig.crash("b") == "start b"
    _ = rig.wait(5s)
  }
}

test "the root gives up at its limit, stops the rest in their first order, and says why" {
  var rig = running(["a", "b", "c"], Policy { max_restarts: 2, window: 10s })
  expect rig.crash("a") == "start a" and rig.crash("a") == "start a"
  _ = rig.wait(10s - 1us)
  expect rig.crash("b") == "stop c, stop a, gave up on b: crash"
  expect rig.shut_down() == "gave up on b: crash"
}

test "a crash loop reaches the limit even if each restart takes longer than the window" {
  var rig =
    running(["a", "b", "c"], Policy { strategy: :rest_for_one, max_restarts: 1, window: 100ms })
  rig.slow = ["c"]
  expect rig.crash("b") == "stop c, until 1.5s"
  expect rig.wait(500ms) == "kill c, start b, start c"
  expect rig.crash("b") == "stop c, until 2s"
  expect rig.wait(500ms) == "kill c, stop a, gave up on b: crash"
}

test "workers that fail together cost one restart if they'd be restarted together" {
  var rig = running(["a", "b", "c"], Policy { strategy: :one_for_all, max_restarts: 1 })
  for name in ["b", "a", "c"] { rig.tree.exited(rig.run(name), :crash, at(1s)) }
  expect rig.settle() == "start a, start b, start c"
}

test "an earlier worker's failure widens a restart that's under way" {
  var rig = running(["a", "b", "c"], Policy { strategy: :rest_for_one })
  rig.tree.add_worker(rig.tree.root(), "d")
  _ = rig.settle()
  rig.slow = ["d"]
  expect rig.crash("c") == "stop d, until 6s"
  expect rig.crash("a") == "until 6s"
  expect rig.exit("d") == "stop b, start a, start b, start c, start d"
}

test "a worker that exits before it's ready has failed" {
  var rig = Rig(["a", "b"], Policy { max_restarts: 1 })
  rig.slow = ["a"]
  expect rig.settle() == "start a"
  expect rig.crash("a") == "start a"
  expect rig.crash("a") == "gave up on a: crash"
}

test "late and repeated reports change nothing" {
  var rig = running(["a", "b", "c"], Policy { strategy: :rest_for_one, max_restarts: 1 })
  first_b = rig.run("b")
  killed_c = rig.run("c")
  rig.slow = ["b", "c"]
  _ = rig.crash("b")
  expect rig.wait(500ms) == "kill c, start b"

  for run in [first_b, killed_c] {
    rig.tree.started(run)
    rig.tree.exited(run, :crash, at(1500ms))
  }

  expect rig.settle() == ""
  expect rig.ready("b") == "start c"
}

test "a shutdown calls off a restart, and no later crash starts anything" {
  var rig = running(["a", "b", "c"], Policy { strategy: :rest_for_one, max_restarts: 1 })
  rig.slow = ["c"]
  expect rig.crash("b") == "stop c, until 1.5s"
  expect rig.shut_down() == "until 1.5s"
  expect rig.crash("a") == "until 1.5s"
  expect rig.crash("c") == "done"
}

test "under one-for-one, a worker that's slow to restart holds up no other" {
  var rig = running(["a", "b", "c"])
  rig.slow = ["b"]
  expect rig.crash("b") == "start b"
  expect rig.crash("a") == "start a" and rig.crash("c") == "start c"
  rig.tree.add_worker(rig.tree.root(), "d")
  expect rig.settle() == "start d"
}

test "during startup, a restart doesn't wait for a later worker that may need it" {
  var rig = Rig(["database", "web", "metrics"])
  rig.slow = ["web"]
  expect rig.settle() == "start database, start web"
  expect rig.crash("database") == "start database"
  expect rig.ready("web") == "start metrics"
}

test "a group restarts in order, each once the one before is ready" {
  var rig = running(["a", "b", "c"], Policy { strategy: :rest_for_one })
  rig.slow = ["a"]
  expect rig.crash("a") == "stop c, stop b, start a"
  expect rig.ready("a") == "start b, start c"
}
