#!/bin/sh
# Proves and releases programs that use a tree and have claims of their own. Each has to prove the
# package's claims again, with none of the proofs that are saved here, so this takes about two
# minutes. Run it from the package's top.
set -eu

. test/shared/importer.sh

# Makes a program of standard input, and proves and releases it.
release() {
  make_importer "$1"
  for command in prove release; do
    began=$(date +%s)
    quietly stet "$command"
    echo "$1: stet $command took $(($(date +%s) - began)) s"
  done

  out/main > printed.txt
}

{
  readme_example 1 | sed 's/^  loop {/  Console.print("{larger(1, 2)}")\n&/'
  cat <<'END'

fn larger(a: Int, b: Int) -> Int {
  claim result >= a

  if a < b { b } else { a }
}
END
} | release unrelated
grep -qx 2 "$work/unrelated/printed.txt"

{
  readme_example 1 | sed 's/tree.shut_down()/{ _ = finish(edit tree, Clock.monotonic()) }/'
  cat <<'END'

fn finish(edit tree: Tree<Text, Int>, now: MonotonicTime) -> Bool {
  claim not result

  tree.shut_down()
  tree.next(now) is :start(_, _)
}
END
} | release reliant
grep -q '_ = finish' "$work/reliant/src/main.stet"

# A program only proves the claims that it reaches, and for its own types. This one calls all that a
# tree offers, with types that are nothing like the demo's, and relies on each rule that it can name.
release everything <<'END'
import local/supervision { Instruction, Policy, Run, SupervisorId, Tree, WorkerId }

data Job { name: Text, arguments: List<Text>, weight: F64 }
type Exit = finished | signal(u8) | error(Text)
type Jobs = Tree<Job, Exit>

fn is_failure(exit: Exit) -> Bool { exit is :signal(1..=14) | :error(_) }

fn ask(edit tree: Jobs, now: MonotonicTime) -> Instruction<Job, Exit> {
  claim if (old tree).is_shutting_down() { tree.is_shutting_down() and result is not :start(_, _) }
  claim if result is :start(run, _) { tree.is_current(run) and not (old tree).is_current(run) }
  claim if result is :stop(run, _) { tree.worker_status(run.worker) == :stopping }
  claim if result is :kill(run, _) { (old tree).is_current(run) and not tree.is_current(run) }
  claim if result is :wait(some(time)) { now < time }
  claim if result is :done(_) { tree.is_shutting_down() }
  claim every run: Run {
    if result is :done(_) { not tree.is_current(run) }
  }

  tree.next(now)
}

fn report(edit tree: Jobs, run: Run, now: MonotonicTime) {
  claim not tree.is_current(run)
  claim if not (old tree).is_current(run) { identical(tree, old tree) }

  tree.started(run)
  tree.exited(run, :finished, now)
}

fn change(edit tree: Jobs, worker: WorkerId, group: SupervisorId) {
  claim tree.is_shutting_down()
  claim every run: Run { tree.is_current(run) == (old tree).is_current(run) }

  tree.restart_worker(worker)
  tree.remove_worker(worker)
  tree.remove_supervisor(group)
  tree.shut_down()
}

fn main() {
  var tree = Tree<Job, Exit>.new(Policy {}, is_failure)
  group = tree.add_supervisor(tree.root(), Policy { strategy: :one_for_all })
  worker = tree.add_worker(group, Job { name: "backup", arguments: [], weight: 0.5 })
  while ask(edit tree, Clock.monotonic()) is :start(run, _) | :stop(run, _) {
    change(edit tree, worker, group)
    report(edit tree, run, Clock.monotonic())
  }

  has_paused = tree.worker_pause(worker) is not none or tree.supervisor_pause(group) is not none
  has_left = tree.worker_status(worker) is none and tree.supervisor_status(group) is none
  Console.print("{has_paused} {has_left}")
}
END
grep -qx 'false true' "$work/everything/printed.txt"
