// A slow, plain supervision tree. It has one list of nodes, which it searches for every decision,
// and it remembers every restart. A worker's description is its position in that list.

import supervision {
  Cause, Failure, Instruction, Outcome, Pause, Policy, Restart, Run, Status, WorkerId,
}
import ./rig { Exit }

pub data Node {
  parent: Int?,
  status: Status = :idle,
  is_ready: Bool = false,
  is_gone: Bool = false,
  is_removed: Bool = false,
  must_stop: Bool = false,
  is_owed_restart: Bool = false,
  has_stopped_siblings: Bool = false,
  streak: Int = 0,

  // Whether it was added after its supervisor's latest life began.
  is_newcomer: Bool = false,

  // How often the caller had asked what to do when this node first had to stop.
  condemned_in: Int = 0,
  started_at: MonotonicTime = MonotonicTime.distant_past(),

  // This is kept until the node starts again or its supervisor does, even if it has been dropped.
  pause_end: MonotonicTime? = none,

  // These are for a supervisor. A worker has no policy.
  policy: Policy? = none,
  restarts: List<MonotonicTime> = [],
  failure: Failure<Int, Exit>? = none,

  // These are for a worker.
  restart: Restart = :always,
  stop_timeout: Duration = forever,
  start_timeout: Duration = forever,
  run_number: Int = 0,
  is_requested: Bool = false,
  since: MonotonicTime = MonotonicTime.distant_past(),
}

pub data Model {
  nodes: List<Node>,
  run_count: Int = 0,
  next_count: Int = 0,
  outcome: Outcome<Int, Exit>? = none,
}

pub fn Model.new(policy: Policy) -> Model {
  Model { nodes: [Node { parent: none, policy, status: :starting }] }
}

// Returns a node's position, followed by those of the supervisors above it.
fn Model.lineage(self, id: Int) -> List<Int> {
  var ids: List<Int> = [id]
  while @nodes[ids[ids.size - 1]].parent is some(parent) { ids.push(parent) }
  ids
}

pub fn Model.children(self, parent: Int) -> List<Int> {
  var ids = List<Int>()
  for id, node in @nodes {
    if node.parent == parent and not node.is_gone { ids.push(id) }
  }

  ids
}

// Returns the children whose restarts haven't been counted yet, even if they're gone.
fn Model.owed(self, parent: Int) -> List<Int> {
  var ids = List<Int>()
  for id, node in @nodes {
    is_called_off = node.is_gone and not node.has_stopped_siblings
    if node.parent == parent and node.is_owed_restart and not is_called_off { ids.push(id) }
  }

  ids
}

fn Model.is_condemned(self, id: Int) -> Bool { @lineage(id).any(above => @nodes[above].must_stop) }

fn Model.is_due_to_stop(self, id: Int) -> Bool {
  @is_condemned(id) or @lineage(id).any(above => @nodes[above].status == :stopping)
}

// Returns the siblings that are restarted along with a node.
fn Model.named_siblings(self, id: Int) -> List<Int> {
  parent = @nodes[id].parent else return []
  strategy = @nodes[parent].policy?.strategy
  @children(parent).filter(sibling => {
    strategy == :one_for_all or strategy == :rest_for_one and sibling > id
  })
}

fn Model.run(self, id: Int) -> Run { Run { worker: WorkerId(id), number: @nodes[id].run_number } }

pub fn Model.is_current(self, run: Run) -> Bool {
  run == @run(Int(run.worker)) and @nodes[Int(run.worker)].status != :idle
}

pub fn Model.pause(self, id: Int) -> Pause? {
  node = @nodes[id]
  ends_at = try node.pause_end
  if node.is_gone or @is_due_to_stop(id) or @nodes[try node.parent].status == :idle { return none }
  Pause { streak: node.streak, ends_at }
}

fn Model.is_pausing(self, id: Int, now: MonotonicTime) -> Bool {
  @pause(id) is some(pause) and now < pause.ends_at
}

pub fn Model.can_add_to(self, parent: Int) -> Bool {
  @outcome is none and not @lineage(parent).any(id => @nodes[id].is_removed)
}

pub fn Model.add(edit self, node: Node) {
  @nodes.push(Node { ..node, is_newcomer: @next_count > 0 })
}

pub fn Model.shut_down(edit self) {
  if @outcome is not none { return }
  @outcome = :shut_down
  @stop_all(0)
}

pub fn Model.remove(edit self, id: Int) {
  if id == 0 { return @shut_down() }
  @nodes[id].is_removed = true
  if @nodes[id].status == :idle { @erase(id) } else { @condemn(id) }
}

pub fn Model.restart(edit self, id: Int) {
  node = @nodes[id]
  if node.is_gone or node.status == :idle or @is_due_to_stop(id) or node.restart == :no { return }
  @nodes[id].is_requested = true
  @condemn(id)
  for sibling in @named_siblings(id) { @condemn(sibling) }
}

pub fn Model.started(edit self, run: Run) {
  id = Int(run.worker)
  if @is_current(run) and @nodes[id].status == :starting and not @nodes[id].is_requested {
    @nodes[id] = Node { ..@nodes[id], status: :running, is_ready: true }
  }
}

pub fn Model.exited(edit self, run: Run, exit: Exit, now: MonotonicTime) {
  if @is_current(run) { @end_worker(Int(run.worker), :exited(exit), now) }
}

fn Model.erase(edit self, id: Int) {
  for child in @children(id) { @erase(child) }
  @nodes[id].is_gone = true
}

fn Model.condemn(edit self, id: Int) {
  if not @nodes[id].must_stop { @nodes[id].condemned_in = @next_count }
  if @nodes[id].status is :starting | :running { @nodes[id].must_stop = true }

  // A supervisor that has given up still has to be asked, before its parent moves on.
  if @nodes[id].failure is not none and not @was_asked(id) { @nodes[id].must_stop = true }
}

fn Model.was_asked(self, id: Int) -> Bool {
  @nodes[id].status == :stopping and @nodes[id].failure is none
}

fn Model.stop_all(edit self, id: Int) {
  @nodes[id].status = :stopping
  for child in @children(id) { @condemn(child) }
}

fn Model.end_worker(edit self, id: Int, cause: Cause<Exit>, now: MonotonicTime) {
  has_finished = cause == :exited(:clean) and not @was_asked(id) and not @nodes[id].is_requested
  @nodes[id].is_requested = false
  restart = @nodes[id].restart
  if restart == :no or restart == :on_failure and has_finished { @nodes[id].is_removed = true }
  @end(id, Failure { worker: id, cause }, now)
}

fn Model.end(edit self, id: Int, failure: Failure<Int, Exit>?, now: MonotonicTime) {
  is_expected = @was_asked(id) or @is_condemned(id)
  @nodes[id] = Node { ..@nodes[id], status: :idle, must_stop: false, failure: none }
  if @nodes[id].is_removed { return @erase(id) }

  parent = @nodes[id].parent else return
  policy = @nodes[parent].policy else panic("a parent is a supervisor")
  if policy.backoff is some(backoff) and @nodes[id].is_ready {
    if @nodes[id].started_at + backoff.steady_time <= now { @nodes[id].streak = 0 }
  }

  if is_expected { return }

  streak = @nodes[id].streak + 1
  is_hopeless = policy.backoff?.longest_streak is some(longest) and streak > longest
  recent = @nodes[parent].restarts.count(time => now - time < policy.window)
  if recent + @owed(parent).size >= policy.max_restarts or is_hopeless {
    @nodes[parent].failure = failure
    if parent == 0 { @outcome = :gave_up(failure else panic("it has failed")) }
    return @stop_all(parent)
  }

  if policy.backoff is some(backoff) {
    var pause: Duration = backoff.first_pause
    for _ in 1..streak { pause += pause }
    @nodes[id] = Node { ..@nodes[id], streak, pause_end: now + min(pause, backoff.longest_pause) }
  }

  @nodes[id].is_owed_restart = true
  siblings = @named_siblings(id)
  @nodes[id].has_stopped_siblings =
    siblings.any(sibling => @is_up(sibling) and not @nodes[sibling].must_stop)
  for sibling in siblings { @condemn(sibling) }
}

fn Model.deadline(self, id: Int) -> (MonotonicTime, Int)? {
  node = @nodes[id]
  timeout = match node.status {
    :starting if not @is_condemned(id) => node.start_timeout
    :stopping => node.stop_timeout
    else => forever
  }

  if timeout == forever { none } else { (node.since + timeout, id) }
}

pub fn Model.next(edit self, now: MonotonicTime) -> Instruction<Int, Exit> {
  @next_count += 1
  ids = List.filled_by(@nodes.size, id => Int(id))
  if ids.filter_map(id => @deadline(id)).min() is some((time, id)) and time <= now {
    @end_worker(id, :timed_out, now)
    return :kill(@run(id), id)
  }

  while ids.filter_map(id => @move(id, now)).first() is some(move) {
    if @make(move, now) is some(instruction) { return instruction }
  }

  if @nodes[0].status == :idle { return :done(@outcome else panic("the root has stopped")) }
  deadlines = ids.filter_map(id => @deadline(id)).map(deadline => deadline.0)
  pause_ends = ids.filter(id => @is_pausing(id, now)).filter_map(id => @nodes[id].pause_end)
  :wait((deadlines + pause_ends).min())
}

type Move = start(Int) | count(Int) | stop(Int) | become_ready(Int) | finish(Int)

// Returns what a supervisor can do now.
fn Model.move(self, id: Int, now: MonotonicTime) -> Move? {
  policy = try @nodes[id].policy
  status = @nodes[id].status
  if status == :idle or @is_condemned(id) { return none }

  ignores_newcomers = policy.strategy == :one_for_one and status == :starting
  children = @children(id).filter(child => not (ignores_newcomers and @nodes[child].is_newcomer))
  is_waiting = children.any(child => @was_asked(child))
  var due = children.filter(child => @nodes[child].must_stop).reversed()
  if policy.strategy == :one_for_one and status != :stopping {
    due.sort_by(child => @nodes[child].condemned_in)
  }

  if not is_waiting and due.first() is some(child) { return :stop(child) }

  if status == :stopping {
    return if is_waiting { none } else { :finish(id) }
  }

  is_group = policy.strategy != :one_for_one
  if is_group and is_waiting { return none }
  if @owed(id).first_where(child => @nodes[child].is_gone) is some(child) { return :count(child) }

  // A supervisor that gave up before it was ready is still what its parent is waiting for.
  unready = children.filter(child => {
    node = @nodes[child]
    not node.is_ready and @is_up(child) or node.is_requested and not node.is_removed
  })

  pausing = children.filter(child => @is_pausing(child, now))
  child = children.first_where(
    child => @nodes[child].status == :idle and not pausing.has(child)
  ) else {
    is_whole = unready.is_empty() and pausing.is_empty()
    return if status == :starting and is_whole { :become_ready(id) } else { none }
  }

  if policy.strategy == :one_for_all and not pausing.is_empty() { return none }
  if (is_group or status == :starting) and (unready + pausing).any(other => other < child) {
    return none
  }

  :start(child)
}

fn Model.is_up(self, id: Int) -> Bool { @nodes[id].status != :idle and not @was_asked(id) }

fn Model.count_restart(edit self, id: Int, now: MonotonicTime) {
  parent = @nodes[id].parent else panic("the root isn't started again")
  if @nodes[id].is_owed_restart { @nodes[parent].restarts.push(now) }
  @nodes[id].is_owed_restart = false
}

fn Model.make(edit self, move: Move, now: MonotonicTime) -> Instruction<Int, Exit>? {
  match move {
    :become_ready(id) => @nodes[id] = Node { ..@nodes[id], status: :running, is_ready: true }
    :finish(id) => @end(id, @nodes[id].failure, now)
    :stop(id) => {
      @nodes[id] = Node { ..@nodes[id], must_stop: false, failure: none, since: now }
      @stop_all(id)
      if @nodes[id].policy is none { return :stop(@run(id), id) }
    }
    :count(id) => @count_restart(id, now)
    :start(id) => {
      @count_restart(id, now)
      for child in @owed(id) { @nodes[child].is_owed_restart = false }
      for child in @children(id) {
        @nodes[child] = Node { ..@nodes[child], streak: 0, pause_end: none, is_newcomer: false }
      }

      @nodes[id] = Node {
        ..@nodes[id],
        status: :starting,
        is_ready: false,
        restarts: [],
        since: now,
        started_at: now,
        pause_end: none,
      }

      if @nodes[id].policy is none {
        @run_count += 1
        @nodes[id].run_number = @run_count
        return :start(@run(id), id)
      }
    }
  }

  none
}
