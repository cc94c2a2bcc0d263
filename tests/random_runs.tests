// Drives random trees through random events. Each answer is compared with the plain model's, and
// shown to the watcher.

import random { Rng }
import supervision {
  Backoff, Instruction, Policy, Restart, Run, Status, Strategy, SupervisorId, Tree, WorkerId,
}
import ../helpers { at }
import ./model { Model, Node }
import ./rig { Exit, is_crash }
import ./watcher { Watcher }

type World {
  rng: Rng,
  has_backoffs: Bool,
  has_requests: Bool,
  tree: Tree<Int, Exit>,
  model: Model,
  watcher: Watcher,
  now: MonotonicTime = at(0s),

  // Every run so far, including those that are over.
  runs: List<Run> = [],
}

fn pick<T: Copy>(edit rng: Rng, choices: [T]) -> T { choices[rng.below(choices.size)] }

fn random_policy(edit rng: Rng, limits: [Size], has_backoffs: Bool) -> Policy {
  policy = Policy {
    strategy: pick(edit rng, Strategy.all),
    max_restarts: pick(edit rng, limits),
    window: pick(edit rng, [1s, 3s, 10s, 1h]),
  }

  if not has_backoffs or rng.below(4) == 0 { return policy }
  backoff = Backoff {
    first_pause: pick(edit rng, [0s, 1us, 500ms, 1s, 1s, 3s, forever]),
    longest_pause: pick(edit rng, [0s, 2s, 3s, 3s, 1m, forever]),
    steady_time: pick(edit rng, [0s, 1s, 2s, 5s, 1h]),
    longest_streak: if rng.below(3) == 0 { Size.of(rng.below(4)) } else { none },
  }

  // A streak can only grow long under a high limit.
  Policy { ..policy, max_restarts: pick(edit rng, [policy.max_restarts, 20]), backoff }
}

fn World.new(seed: u64, has_backoffs: Bool, has_requests: Bool) -> World {
  var rng = random.new(seed)
  policy = random_policy(edit rng, [1, 3, 8], has_backoffs)
  var world = World {
    rng,
    has_backoffs,
    has_requests,
    tree: Tree<Int, Exit>.new(policy, is_crash),
    model: Model.new(policy),
    watcher: Watcher.new(policy),
  }

  for _ in 0..world.rng.below(12) { world.add() }
  world
}

fn World.add(edit self) {
  var supervisors = List<Int>()
  for id, node in @model.nodes {
    if node.policy is not none { supervisors.push(id) }
  }

  @add_to(pick(edit @rng, supervisors))
}

fn World.add_to(edit self, parent: Int) {
  id = @model.nodes.size
  if not @model.can_add_to(parent) {
    expect @tree.add_worker(SupervisorId(parent), id) fails _
  } else if @rng.below(3) == 0 {
    _ = @add_supervisor(parent, random_policy(edit @rng, [0, 1, 2], @has_backoffs))
  } else {
    restart = pick(edit @rng, [Restart.always, :always, :always, :on_failure, :no])
    stop_timeout = pick(edit @rng, [0s, 1s, 2s, 4s, 1m, 24h, forever])
    start_timeout = pick(edit @rng, [0s, 2s, 2s, 4s, 4s, 1h, forever, forever])
    added = @tree.add_worker(SupervisorId(parent), id, restart, stop_timeout, start_timeout)
    expect added == WorkerId(id)
    @model.add(Node { parent, restart, stop_timeout, start_timeout })
    @watcher.see_new_worker(id, parent, restart, stop_timeout, start_timeout)
  }
}

fn World.add_supervisor(edit self, parent: Int, policy: Policy) -> Int {
  id = @model.nodes.size
  expect @tree.add_supervisor(SupervisorId(parent), policy) == SupervisorId(id)
  @model.add(Node { parent, policy })
  @watcher.see_new_supervisor(id, parent, policy)
  id
}

fn World.remove(edit self, id: Int) {
  if @model.nodes[id].policy is none {
    @tree.remove_worker(WorkerId(id))
  } else {
    @tree.remove_supervisor(SupervisorId(id))
  }

  @model.remove(id)
  @watcher.see_removal(id, @tree, @now)
}

fn World.restart(edit self, worker: WorkerId) {
  @tree.restart_worker(worker)
  @model.restart(Int(worker))
  @watcher.see_request(Int(worker), @tree, @now)
}

fn World.started(edit self, run: Run) {
  @tree.started(run)
  @model.started(run)
  @watcher.see_ready(run)
}

fn World.exited(edit self, run: Run) {
  exit = pick(edit @rng, [Exit.clean, :crash, :crash])
  @tree.exited(run, exit, @now)
  @model.exited(run, exit, @now)
  @watcher.see_exit(run, exit, @tree, @now)
}

fn World.shut_down(edit self) {
  @tree.shut_down()
  @model.shut_down()
  @watcher.see_shutdown(@tree, @now)
}

fn World.next(edit self) -> Instruction<Int, Exit> {
  instruction = @tree.next(@now)
  expect instruction == @model.next(@now)
  @watcher.see_instruction(instruction, @tree, @now)
  expect @tree.is_shutting_down() == @watcher.is_shutting_down
  if instruction is :start(run, _) { @runs.push(run) }
  instruction
}

// Does one random thing. Reports and changes can come between any two instructions.
fn World.step(edit self) {
  live_run = @rng.choice(@runs.filter(run => @model.is_current(run)))
  any_run = @rng.choice(@runs)
  match @rng.below(if @has_requests { 230 } else { 210 }) {
    0..=99 => match @next() {
      :start(run, _) => if @rng.below(3) > 0 { @started(run) }
      :stop(run, _) => if @rng.below(2) > 0 { @exited(run) }
      // Small steps of time would never reach a deadline that's far off.
      :wait(some(deadline)) => if @rng.below(8) == 0 {
        @now = deadline - pick(edit @rng, [0s, 1us])
      }
      else => {}
    }
    100..=129 => @now += pick(edit @rng, [1s, 1s, 1s - 1us, 1us])
    130..=159 => if live_run is some(run) { @started(run) }
    160..=177 => if live_run is some(run) { @exited(run) }
    178..=185 => if any_run is some(run) { @started(run) }
    186..=191 => if any_run is some(run) { @exited(run) }
    192..=197 => @add()
    198..=199 => @remove(@rng.below(@model.nodes.size))
    // A caller may well remove a child because it has just failed.
    200..=209 => if @rng.choice(@watcher.failed_children()) is some(id) { @remove(id) }
    210..=224 => if live_run is some(run) { @restart(run.worker) }
    else => if @rng.choice(@watcher.workers.keys()) is some(id) { @restart(WorkerId(id)) }
  }
}

// From here on every worker does as it's told, none fails, and pauses are waited out. Returns
// the last instruction.
fn World.obey(edit self) -> Instruction<Int, Exit> {
  for _, worker in copy @watcher.workers {
    if worker.run is some(run) {
      if worker.was_asked { @exited(run) } else { @started(run) }
    }
  }

  loop {
    match @next() {
      :start(run, _) => @started(run)
      :stop(run, _) => @exited(run)
      :kill(_, _) => {}
      :wait(some(time)) if @watcher.pause_ends(@tree).has(time) => @now = time
      :wait(deadline) => return :wait(deadline)
      :done(outcome) => return :done(outcome)
    }
  }
}

fn World.expect_same_statuses(self) {
  expect @tree.is_shutting_down() == (@model.outcome is not none)
  for id, node in @model.nodes {
    (status, pause) = if node.policy is none {
      (@tree.worker_status(WorkerId(id)), @tree.worker_pause(WorkerId(id)))
    } else {
      (@tree.supervisor_status(SupervisorId(id)), @tree.supervisor_pause(SupervisorId(id)))
    }

    expect pause == @model.pause(id)
    expect status == if node.is_gone { none } else { some(node.status) }
  }
}

fn run_until_done(take world: World) {
  shutdown_step = 50 + world.rng.below(250)
  for step in 0..shutdown_step + 50 {
    if step == shutdown_step { world.shut_down() }
    world.step()
    world.expect_same_statuses()
  }

  expect world.obey() is :done(_)
}

test "a tree agrees with the plain model and does no harm, and its shutdown ends" (seed: u64) {
  set_time_limit(120s)
  for round in 0..20 {
    run_until_done(World(seed +% u64(round), has_backoffs: round >= 10, has_requests: false))
  }
}

test "a tree whose caller asks for restarts agrees with the model and does no harm" (seed: u64) {
  set_time_limit(120s)
  for round in 0..20 {
    run_until_done(World(seed +% u64(round), has_backoffs: round >= 10, has_requests: true))
  }
}

test "once the trouble is over, a tree that hasn't given up has every worker running" (seed: u64) {
  set_time_limit(120s)
  var world = World(seed, has_backoffs: each(false, true), has_requests: each(false, true))
  for _ in 0..world.rng.below(200) { world.step() }
  last = world.obey()
  if world.tree.is_shutting_down() {
    expect last is :done(_)
    return
  }

  expect last == :wait(none)
  for id, worker in world.watcher.workers {
    is_removed = world.watcher.is_removed(id)
    status = world.tree.worker_status(WorkerId(id))
    expect status == if is_removed { none } else { some(Status.running) }
    expect (worker.run is not none) == (status is not none)
    expect is_removed or worker.request != :certain
  }
}

// Children rarely queue up in the trees above. Here they're added and asked about all the time.
test "a busy pool agrees with the model and does no harm" (seed: u64) {
  set_time_limit(120s)
  var world = World(seed, has_backoffs: each(false, true), has_requests: true)
  pool = world.add_supervisor(0, Policy { max_restarts: 2 })
  for _ in 0..200 {
    children = world.model.children(pool)
    match world.rng.below(12) {
      0..=1 => if children.size < 8 { world.add_to(pool) }
      2 => if world.rng.choice(children) is some(id) { world.remove(id) }
      3 => if world.rng.choice(children) is some(id) and world.watcher.workers.has(id) {
        world.restart(WorkerId(id))
      }
      else => world.step()
    }

    world.expect_same_statuses()
  }
}
