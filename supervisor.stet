// One supervisor's decisions about its own children.
//
// A child is just a number here, whether it's a worker or another supervisor. A child that was
// added later has a higher number, so the numbers are the start order.
//
// A method that has a `proved require` is `internal`. If it were `pub`, each program that imports
// the package would have to prove the tree's claims again.

import sorted { SortedMap }
import ./budget { Budget, Window }
import ./priority_map { PriorityMap }
import ./streaks { Backoff, Pause, Streaks }

// Which children are restarted when one fails: just that one, all of them, or that one and those
// that start after it.
pub type Strategy = one_for_one | one_for_all | rest_for_one

// The siblings that are restarted with a child are those from this number on, if there are any.
fn Strategy.first_named(self, child: Int) -> Int? {
  match self {
    :one_for_one => none
    :one_for_all => Int.min_value()
    :rest_for_one => child
  }
}

// A supervisor gives up rather than make more than max_restarts restarts within any one window.
// Without a backoff, it restarts a child with no pause.
pub data Policy {
  strategy: Strategy = :one_for_one,
  max_restarts: Size = 3,
  window: Window = 5s,
  backoff: Backoff? = none,
}

pub type Status = idle | starting | running | stopping

// What the supervisor wants done next. A report is news for its parent. `skip` needs nothing done:
// it stands for the start of a failed child that has left, whose restart still had to be counted.
pub type Action = start(Int) | skip(Int) | stop(Int) | report_running | report_stopped

pub type Response = restart | give_up

// How many times the caller has asked what to do. Its requests in between are made together.
pub type Round = Size

// The caller's request to restart a child, which is withdrawn if the caller then removes that
// child. One that stands sorts before one that's withdrawn.
data Request { is_withdrawn: Bool }

Request is Ordered

const standing = Request { is_withdrawn: false }
const withdrawn = Request { is_withdrawn: true }

// A sorted set. It's a map because proofs can't see into a SortedSet.
type Children = SortedMap<Int, ()>

pub type Supervisor {
  strategy: Strategy,
  budget: Budget,
  streaks: Streaks,
  pub readonly status: Status = :idle,

  // The first child to be added since the latest life began. It and all later ones are newcomers.
  first_newcomer: Int? = none,

  // The children that aren't alive, and will be started when their turn comes.
  waiting: Children = SortedMap.new(),

  // The children that have failed, and have no turn until their pause is over or the supervisor
  // begins a new life.
  paused: Children = SortedMap.new(),

  // The children that are alive, and may stay so.
  kept: Children = SortedMap.new(),

  // The children that are alive, and will be asked to stop when their turn comes.
  doomed: Children = SortedMap.new(),

  // The round in which the caller asked about each of them, under a one-for-one supervisor that
  // isn't stopping. Otherwise this is empty. They go by round, and then last to first.
  turns: PriorityMap<Round> = PriorityMap.new(),

  // The child that has been asked to stop, and hasn't ended yet.
  pub readonly stopping: Int? = none,

  // The kept or doomed children that have been told to start, and aren't ready yet.
  starting: Children = SortedMap.new(),

  // The doomed or stopping children that the caller has asked to restart. Their runs can no longer
  // become ready, and their siblings wait for those whose request stands.
  requests: PriorityMap<Request> = PriorityMap.new(),

  // The children that are owed a restart for which siblings were stopped. Those siblings come back
  // even if the child leaves, so such a restart can't be taken back.
  disruptive: Set<Int> = Set(),

  // Those of them that have left.
  departed: Children = SortedMap.new(),

  // The children that have been singled out to be stopped. Only proofs have this.
  pub readonly dismissed: ProofOnly<SpecSet<Int>> = proof_only(SpecSet<Int>()),
}
  // The sorted maps are well formed.
  claim @waiting.is_valid() and @paused.is_valid() and @kept.is_valid() and @doomed.is_valid()
  claim @starting.is_valid() and @departed.is_valid()

  // Policy and status. Nothing changes the policy, and only these methods change the status.
  claim every pub method { @has_same_policy(old self) }
  claim every pub method except [start, stop, child_failed, next] { @status == old @status }

  // Places. Each child is in just one of waiting, paused, kept, doomed and stopping.
  claim every child: Int { not @waiting.has(child) or not @is_alive(child) }
  claim every child: Int {
    not @paused.has(child) or not @waiting.has(child) and not @is_alive(child)
  }
  claim every child: Int { not @kept.has(child) or not @doomed.has(child) }
  claim if @stopping is some(child) { not @kept.has(child) and not @doomed.has(child) }

  // A supervisor that's stopping keeps no child, and one that's idle has none alive.
  claim every child: Int { @status != :stopping or not @kept.has(child) }
  claim every child: Int { @status != :idle or not @is_alive(child) }

  // Stop order. No later child is alive while one is being stopped, unless that one is stopped
  // alone. The other three claims are what keeps that so.
  claim if @stopping is some(child) and not @stops_alone(child) {
    every later: Int { later <= child or not @is_alive(later) }
  }
  claim every child: Int {
    if @doomed.has(child) and not @stops_alone(child) {
      every later: Int { later <= child or not @kept.has(later) }
    }
  }
  claim if @strategy == :one_for_one and @status != :stopping {
    every child: Int {
      not @is_alive(child) or @kept.has(child) or @stops_alone(child)
    }
  }
  claim every pub method except [dismiss] { identical(@dismissed, old @dismissed) }

  // A child that has been asked to stop is waited for until it ends.
  claim every pub method except [child_ended, child_failed, forget] {
    old @stopping is none or @stopping == old @stopping
  }

  // A child keeps its turn until it's asked to stop or ends, or the supervisor itself stops.
  claim every child: Int {
    (@turns.get(child) is not none) == (@takes_turns() and @doomed.has(child))
  }
  claim every pub method { @keeps_turns(old self) }

  // Readiness. A child is starting until it's reported to be ready, is asked to stop or ends.
  claim every child: Int {
    not @starting.has(child) or @kept.has(child) or @doomed.has(child)
  }
  claim every pub method except [child_started] { @makes_none_ready(old self) }

  // A newcomer stays one until the next life, and doesn't start until a one-for-one supervisor is
  // ready.
  claim every pub method except [add, start] { @first_newcomer == old @first_newcomer }
  claim if @strategy == :one_for_one and @status == :starting {
    every child: Int {
      not @is_newcomer(child) or not @is_alive(child) and not @paused.has(child)
    }
  }

  // Requests. Only the caller makes one, and its child is then due to stop until the run ends.
  claim every pub method except [request_restart] {
    every child: Int { not @has_request(child) or (old self).has_request(child) }
  }
  claim every child: Int {
    not @has_request(child) or @doomed.has(child) or @stopping == child
  }
  claim every pub method { @keeps_requests(old self) }

  // Grants. Only a failure earns one, and only a new life clears them or the count.
  claim every pub method except [child_failed] {
    every child: Int { (old @budget).owed.has(child) or not @budget.owed.has(child) }
  }
  claim every pub method except [start] { @keeps_grants(old self) }
  claim every pub method except [start] { (old @budget.history).is_prefix_of(@budget.history) }

  // A grant is for a child that's waiting to start, or that has left after siblings were stopped
  // for it.
  claim every child: Int {
    if @budget.owed.has(child) {
      @waiting.has(child) or @paused.has(child) or @departed.has(child) and not @is_alive(child)
    }
  }
  claim every child: Int { not @departed.has(child) or @disruptive.has(child) }
  claim every child: Int {
    if @disruptive.has(child) { @budget.owed.has(child) and @strategy != :one_for_one }
  }

  // Pauses. Only a failure begins one, and only under a backoff.
  claim every pub method except [child_failed] { @begins_no_pause(old self) }
  claim every child: Int { not @paused.has(child) or @streaks.backoff is not none }

  // A child is paused until its pause is over, it leaves, or a new life begins. The pause is only
  // dropped when the supervisor stops, or is told to drop it.
  claim every pub method except [end_pause, start] { @ends_no_pause(old self) }
  claim every pub method except [drop_pauses] { @drops_no_pause(old self) }

pub fn Supervisor.new(policy: Policy) -> Supervisor {
  claim result.has_policy(policy) and result.status == :idle
  claim every child: Int {
    result.place(child) == :absent and not result.dismissed.has(child)
  }

  Supervisor {
    strategy: policy.strategy,
    budget: Budget.new(policy.max_restarts, policy.window),
    streaks: Streaks.new(policy.backoff),
  }
}

// Says whether children stop in the order that the caller asked about them.
fn Supervisor.takes_turns(self) -> Bool { @strategy == :one_for_one and @status != :stopping }

// Says whether a child was added after the latest life began.
fn Supervisor.is_newcomer(self, child: Int) -> Bool {
  @first_newcomer is some(first) and child >= first
}

// Says whether a child waits for the supervisor to become ready, and not the other way around.
fn Supervisor.defers(self, child: Int) -> Bool {
  @strategy == :one_for_one and @status == :starting and @is_newcomer(child)
}

// Says whether a child is alive, with no plan to stop it.
pub fn Supervisor.keeps(self, child: Int) -> Bool { @kept.has(child) }

// Says whether a child is waiting for its turn to be stopped.
pub fn Supervisor.has_doomed(self, child: Int) -> Bool { @doomed.has(child) }

pub fn Supervisor.is_starting(self, child: Int) -> Bool { @starting.has(child) }

// Says whether the caller has asked to restart a child's present run, even if it has removed the
// child since.
pub fn Supervisor.has_request(self, child: Int) -> Bool { @requests.get(child) is not none }

// Says whether such a request still stands, so that the child is to start again.
pub fn Supervisor.has_standing_request(self, child: Int) -> Bool {
  @requests.get(child) == standing
}

// Returns the first child whose request stands.
fn Supervisor.first_requested(self) -> Int? {
  (request, child) = try @requests.first()
  if request == standing { child } else { none }
}

// Returns a child's pause, from its failure until it starts again or the pause is dropped.
pub fn Supervisor.pause(self, child: Int) -> Pause? { @streaks.pause(child) }

// Returns the children that aren't alive, which is all of them if the supervisor is idle.
pub fn Supervisor.waiting_children(self) -> List<Int> {
  claim every child in result { @place(child) == :waiting }

  @waiting.keys() + @paused.keys()
}

// Adds a last child. If the supervisor's life has begun, it's a newcomer until the next one.
internal fn Supervisor.add(edit self, child: Int, has_begun: Bool) {
  proved require every other: Int { other < child or @place(other) == :absent }
  claim @has_moved(child, :waiting, old self)
  claim if has_begun { @is_newcomer(child) } else { @first_newcomer == old @first_newcomer }
  claim every other: Int {
    if other < child { @is_newcomer(other) == (old self).is_newcomer(other) }
  }

  if has_begun and not @is_newcomer(child) { @first_newcomer = child }
  _ = @waiting.put(child, ())
}

// Begins a new life, with a fresh count of restarts and no streaks or pauses. The last life has to
// be over, with no child left alive, or this would be a way around the limit.
internal fn Supervisor.start(edit self) {
  proved require @status == :idle
  claim @status == :starting and @has_same_places(old self)
  claim @budget.history.size == 0 and @budget.owed.size == 0
  claim every child: Int { not @is_paused(child) and @streaks.length(child) == 0 }
  claim @first_newcomer is none

  @status = :starting
  @first_newcomer = none
  @budget = Budget.new(@budget.max_restarts, @budget.window)
  @disruptive = Set()
  @departed = SortedMap.new()
  @streaks = Streaks.new(@streaks.backoff)
  move_from(edit @paused, edit @waiting, Int.min_value())
}

internal fn Supervisor.stop(edit self) {
  proved require @status != :idle
  claim @has_only_doomed(old self)
  claim @status == :stopping and @stopping == old @stopping
  claim every child: Int { @is_alive(child) == (old self).is_alive(child) }

  move_from(edit @kept, edit @doomed, Int.min_value())
  @status = :stopping
  @turns = PriorityMap.new()
  @drop_pauses()
}

// Forgets the streaks and pauses of a life that's about to end. That lets no child start.
pub fn Supervisor.drop_pauses(edit self) {
  claim @has_same_places(old self) and @stopping == old @stopping
  claim every child: Int { @pause(child) is none and @pause_end(child) is none }

  @streaks = Streaks.new(@streaks.backoff)
}

// Has one child stopped in its turn, unless that's already in hand.
pub fn Supervisor.dismiss(edit self, child: Int, round: Round) {
  claim @has_moved(
    child,
    if (old self).keeps(child) { :doomed } else { (old self).place(child) },
    old self,
  )

  claim every other: Int {
    @dismissed.has(other) == (other == child or (old @dismissed).has(other))
  }

  claim if (old self).keeps(child) and @takes_turns() { @turns.get(child) == round }

  if @keeps(child) and @takes_turns() { @turns.set(child, round) }
  @dismissed = proof_only(@dismissed.with_key(child))
  if @kept.remove(child) is not none { _ = @doomed.put(child, ()) }
  if @has_request(child) { @requests.set(child, withdrawn) }
}

// Has a kept child stopped in its turn and started again, along with the siblings that the strategy
// names. That isn't a failure, so it needs no grant.
internal fn Supervisor.request_restart(edit self, child: Int, round: Round) {
  proved require @keeps(child)
  claim @has_requested(child, old self) and @stopping == old @stopping
  claim if @takes_turns() { @turns.get(child) == round }
  claim identical(self, Supervisor {
    ..old self,
    kept: @kept,
    doomed: @doomed,
    turns: @turns,
    requests: @requests,
  })

  if @takes_turns() { @turns.set(child, round) }
  @requests.set(child, standing)
  _ = @kept.remove(child)
  _ = @doomed.put(child, ())
  if @strategy.first_named(child) is some(first) { move_from(edit @kept, edit @doomed, first) }
}

pub fn Supervisor.child_started(edit self, child: Int) {
  claim @has_same_places(old self)
  claim every other: Int {
    @is_starting(other) == ((old self).is_starting(other) and other != child)
  }

  _ = @starting.remove(child)
  @streaks.mark_ready(child)
}

// Notes that a child is no longer alive. It waits to be started again.
internal fn Supervisor.child_ended(edit self, child: Int, now: MonotonicTime) {
  proved require @is_alive(child)
  claim @has_moved(child, :waiting, old self)
  claim old @stopping == child or @stopping == old @stopping
  claim @streaks.length(child) == (old @streaks).length_after_run(child, now)
  claim @is_spared(old self)

  @streaks.end_run(child, now)
  @unlist(child)
  _ = @waiting.put(child, ())
}

// Notes that a kept child has ended and should be restarted. If the limit or the longest streak
// doesn't allow that, the supervisor begins to stop.
internal fn Supervisor.child_failed(edit self, child: Int, now: MonotonicTime) -> Response {
  proved require @keeps(child)
  claim @place(child) == :waiting and (result == :give_up or @status == old @status)
  claim every other: Int {
    other == child or (old self).place(other).is_same_or_doomed(@place(other))
  }

  claim old @stopping == child or @stopping == old @stopping

  // It gives up exactly when it's at its limit, or the child is at its longest streak.
  claim (result == :restart) == (old self).may_restart(child, now)
  claim @has_answered(child, now, old self)

  // It begins or moves no sibling's pause.
  claim @pause_end(child) == if result == :restart { @pause(child)?.ends_at } else { none }
  claim every other: Int {
    other == child
      or @is_paused(other) == (old self).is_paused(other)
        and @pause_end(other) == if result == :restart { (old self).pause_end(other) } else { none }
  }

  // A restart dooms just the siblings that the strategy names, and loses track of none.
  claim if result == :restart {
    every sibling: Int {
      is_named = @strategy.names(sibling, child)
      sibling == child or @keeps(sibling) == ((old self).keeps(sibling) and not is_named)
    }
  }

  // If it dooms any, it's bound to be counted.
  claim if result == :restart {
    every sibling: Int {
      if (old self).keeps(sibling) and @has_doomed(sibling) { @disruptive.has(child) }
    }
  }

  claim every sibling: Int {
    sibling == child or @is_alive(sibling) == (old self).is_alive(sibling)
  }

  @child_ended(child, now)
  if @streaks.is_at_longest(child) or not @budget.grant(child, now) {
    @stop()
    return :give_up
  }

  @streaks.add_failure(child, now)
  if @pause(child) is not none {
    _ = @waiting.remove(child)
    _ = @paused.put(child, ())
  }

  first = @strategy.first_named(child) else return :restart
  if @kept.last()?.key is some(last) and last >= first { @disruptive.add(child) }
  move_from(edit @kept, edit @doomed, first)
  :restart
}

// Lets a child start in its turn, if its pause is over.
pub fn Supervisor.end_pause(edit self, child: Int, now: MonotonicTime) {
  claim @has_same_places(old self)
  claim every other: Int {
    is_over = other == child and (old self).pause_end(child) is some(end) and end <= now
    @is_paused(other) == ((old self).is_paused(other) and not is_over)
  }

  pause = @pause(child) else return
  if pause.ends_at <= now and @paused.remove(child) is not none { _ = @waiting.put(child, ()) }
}

pub fn Supervisor.forget(edit self, child: Int) {
  claim @has_moved(child, :absent, old self)
  claim old @stopping == child or @stopping == old @stopping
  claim if (old self).is_alive(child) { @is_spared(old self) }

  @unlist(child)
  if @disruptive.has(child) { _ = @departed.put(child, ()) } else { @budget.cancel(child) }
  @streaks.forget(child)
  _ = @waiting.remove(child)
  _ = @paused.remove(child)
}

// Takes a child off the lists of those that are alive.
fn Supervisor.unlist(edit self, child: Int) {
  _ = @kept.remove(child)
  _ = @doomed.remove(child)
  @turns.remove(child)
  _ = @starting.remove(child)
  @requests.remove(child)
  if @stopping == child { @stopping = none }
}

// Returns the next thing to do, which counts as done from now on, or none if it has to wait.
pub fn Supervisor.next(edit self, now: MonotonicTime) -> Action? {
  claim @has_done(result, old self)

  // Children are asked to stop one at a time, whenever there's one to ask. They go last to first,
  // except that under a one-for-one supervisor that isn't stopping, none overtakes a sibling that
  // the caller asked about in an earlier round.
  claim if old @stopping is not none { @stopping == old @stopping and result is not some(:stop(_)) }
  claim if old @stopping is none and not old @doomed.is_empty() { result is some(:stop(_)) }
  claim if result is some(:stop(child)) {
    @stopping == child and (old self).has_doomed(child) and every other: Int {
      if @has_doomed(other) {
        if @strategy == :one_for_one and @status != :stopping {
          (old @turns).is_ahead(child, other)
        } else {
          other < child
        }
      }
    }
  }

  // When the supervisor itself is stopping, no later child is alive, and it ends only after them
  // all.
  claim if @status == :stopping and result is some(:stop(child)) {
    every other: Int {
      if @is_alive(other) { other <= child }
    }
  }

  claim if result is some(:report_stopped) {
    every child: Int { not @is_alive(child) }
  }

  // Children start first to last, each once those before it are ready. Only a one-for-one
  // supervisor that has become ready doesn't wait for that, or for one that's paused.
  claim if result is some(:start(child)) {
    is_independent = @strategy == :one_for_one and @status == :running
    @is_starting(child) and every earlier: Int {
      if earlier < child {
        (@place(earlier) != :waiting or is_independent and @is_paused(earlier))
          and (not @is_starting(earlier) and not @has_standing_request(earlier) or is_independent)
      }
    }
  }

  // A paused child doesn't start, and under one-for-all, nor does any other.
  claim if result is some(:start(child)) {
    every other: Int {
      if (old self).is_paused(other) { other != child and @strategy != :one_for_all }
    }
  }

  // It's only ready when every child is, apart from those that are leaving and a one-for-one
  // supervisor's newcomers.
  claim if result is some(:report_running) {
    every child: Int {
      @is_ready_or_gone(child)
        or @dismissed.has(child)
        or @strategy == :one_for_one and @is_newcomer(child)
    }
  }

  // Newcomers never delay that.
  spec has_only_newcomers_left = every child: Int {
    (old self).is_ready_or_gone(child) or (old self).is_newcomer(child)
  }

  claim if @strategy == :one_for_one and old @status == :starting and has_only_newcomers_left {
    result is some(:report_running)
  }

  // One that's stopping starts nothing, and a restart that was granted is counted when it happens.
  claim if result is some(:start(child)) {
    old @status is :starting | :running
      and @budget.history.size == old @budget.history.size + Int((old @budget).owed.has(child))
  }

  claim if @budget.history.size > old @budget.history.size {
    result is some(:start(_) | :skip(_))
      and @budget.history == old @budget.history + [(old @budget).date(now)]
  }

  claim @budget.history.size + @budget.owed.size == old @budget.history.size + old @budget.owed.size

  // One whose child has left is counted after its siblings have stopped, and before they start.
  claim if result is some(:skip(child)) {
    (old @departed).has(child) and @stopping is none and @doomed.is_empty()
  }

  claim if result is some(:start(_)) {
    every child: Int { not @departed.has(child) }
  }

  if @stopping is none and (@turns.last_of_least() else @doomed.last()?.key) is some(child) {
    @stopping = child
    _ = @doomed.remove(child)
    @turns.remove(child)
    _ = @starting.remove(child)
    return :stop(child)
  }

  match @status {
    :idle => none
    :starting | :running => @start_next(now)
    :stopping => {
      if @stopping is not none { return none }
      @status = :idle
      :report_stopped
    }
  }
}

fn Supervisor.start_next(edit self, now: MonotonicTime) -> Action? {
  require @status is :starting | :running
  proved require @stopping is not none or @doomed.is_empty()

  if @stopping is none and @departed.pop_first()?.key is some(child) {
    @disruptive.swap_remove(child)
    @budget.spend(child, now)
    return :skip(child)
  }

  if @waiting.first()?.key is some(child) and not @defers(child) {
    if @must_wait(child) { return none }
    _ = @waiting.remove(child)
    _ = @kept.put(child, ())
    _ = @starting.put(child, ())
    @disruptive.swap_remove(child)
    @budget.spend(child, now)
    @streaks.begin_run(child, now)
    return :start(child)
  }

  if @status == :running or @is_group_stopping() { return none }

  // The prover needs to be shown a child in each list that isn't empty.
  prove @starting.is_empty() or @starting.first() is some(entry) and @starting.has(entry.key)
  prove @paused.is_empty() or @paused.first() is some(entry) and @paused.has(entry.key)
  if not @starting.is_empty() or not @paused.is_empty() or @first_requested() is not none {
    return none
  }

  @status = :running
  :report_running
}

// Says whether a child's start has to wait for a sibling to start, stop or finish a pause.
fn Supervisor.must_wait(self, child: Int) -> Bool {
  follows_unready_sibling = @starting.first()?.key is some(sibling) and sibling < child
    or @paused.first()?.key is some(failed) and failed < child
    or @first_requested() is some(requested) and requested < child
  match @strategy {
    // Once these children have all started they're independent, and a slow one holds up no other.
    :one_for_one => follows_unready_sibling and @status == :starting
    :one_for_all => follows_unready_sibling or @is_group_stopping() or not @paused.is_empty()
    :rest_for_one => follows_unready_sibling or @is_group_stopping()
  }
}

// Says whether a child is being stopped that its siblings depend on, or that may have to start
// again.
fn Supervisor.is_group_stopping(self) -> Bool {
  @strategy != :one_for_one and @stopping is not none
}

// Moves every child from this one on to another list.
fn move_from(edit source: Children, edit target: Children, first: Int) {
  proved require source.is_valid() and target.is_valid()
  claim source.is_valid() and target.is_valid()
  claim every child: Int {
    source.has(child) == ((old source).has(child) and child < first)
  }

  claim every child: Int {
    target.has(child) == ((old target).has(child) or (old source).has(child) and child >= first)
  }

  while source.last()?.key is some(last) and last >= first {
    invariant source.is_valid() and target.is_valid()
    invariant every child: Int {
      if source.has(child) {
        (old source).has(child)
      } else {
        not (old source).has(child) or child >= first
      }
    }

    invariant every child: Int {
      target.has(child)
        == ((old target).has(child) or (old source).has(child) and not source.has(child))
    }

    _ = source.remove(last)
    _ = target.put(last, ())
  }
}

// Whether a sibling is restarted along with a child.
spec fn Strategy.names(self, sibling: Int, child: Int) -> Bool {
  self == :one_for_all or self == :rest_for_one and sibling > child
}

pub spec fn Supervisor.is_alive(self, child: Int) -> Bool {
  @kept.has(child) or @doomed.has(child) or @stopping == child
}

// Whether a child is ready and may stay so, or has left.
spec fn Supervisor.is_ready_or_gone(self, child: Int) -> Bool {
  @place(child) == :absent or @keeps(child) and not @is_starting(child)
}

// Whether a child may be stopped while later ones carry on.
spec fn Supervisor.stops_alone(self, child: Int) -> Bool {
  @dismissed.has(child) or @restarts_alone(child)
}

// Whether the caller has asked to restart a child, and no sibling is restarted with it.
pub spec fn Supervisor.restarts_alone(self, child: Int) -> Bool {
  @strategy == :one_for_one and @has_standing_request(child)
}

// Whether a request has been noted for this child alone, and the only children to have moved are
// it and the kept siblings that the strategy names, which are all doomed.
pub spec fn Supervisor.has_requested(self, child: Int, earlier: Supervisor) -> Bool {
  every other: Int {
    is_named = other == child or @strategy.names(other, child)
    was = earlier.place(other)
    @place(other) == (if is_named and was == :kept { :doomed } else { was })
      and @requests.get(other)
        == if other == child { some(standing) } else { earlier.requests.get(other) }
  }
}

// Whether nothing has been held against the supervisor: it hasn't given up, it has just as much
// room under its limit, no streak is longer and no pause has begun.
pub spec fn Supervisor.is_spared(self, earlier: Supervisor) -> Bool {
  @status == earlier.status and @budget.has_same_room(earlier.budget) and every child: Int {
    @streaks.length(child) <= earlier.streaks.length(child)
      and (not @is_paused(child) or earlier.is_paused(child))
  }
}

// Whether each child that was owed a restart still is, unless that has been counted, or the child
// has left without any sibling having been stopped for it.
pub spec fn Supervisor.keeps_grants(self, earlier: Supervisor) -> Bool {
  every child: Int {
    if @budget.owed.has(child) {
      @disruptive.has(child) or not earlier.disruptive.has(child)
    } else if earlier.budget.owed.has(child) {
      is_counted = @budget.history.size == earlier.budget.history.size + 1
      is_counted and (@place(child) == :kept or earlier.departed.has(child))
        or @place(child) == :absent and not earlier.disruptive.has(child)
    } else {
      true
    }
  }
}

// Whether each child that had a turn, and still waits for one, has the same.
spec fn Supervisor.keeps_turns(self, earlier: Supervisor) -> Bool {
  every child: Int {
    if earlier.turns.get(child) is some(round) and @takes_turns() and @has_doomed(child) {
      @turns.get(child) == round
    }
  }
}

// Whether each request whose run hasn't ended is as it was, or was withdrawn by a dismissal.
spec fn Supervisor.keeps_requests(self, earlier: Supervisor) -> Bool {
  every child: Int {
    if earlier.requests.get(child) is some(request) and @is_alive(child) {
      @requests.get(child) == request or @requests.get(child) == withdrawn and @dismissed.has(child)
    }
  }
}

// Whether each child that was starting still is, unless it has been asked to stop or has ended.
spec fn Supervisor.makes_none_ready(self, earlier: Supervisor) -> Bool {
  every child: Int {
    if earlier.is_starting(child) and @place(child) is :kept | :doomed { @is_starting(child) }
  }
}

// Whether no child is newly paused, and no pause's end has moved.
spec fn Supervisor.begins_no_pause(self, earlier: Supervisor) -> Bool {
  every child: Int {
    (not @is_paused(child) or earlier.is_paused(child))
      and (@pause_end(child) is none or @pause_end(child) == earlier.pause_end(child))
  }
}

// Whether each child that was paused still is, unless it has left.
spec fn Supervisor.ends_no_pause(self, earlier: Supervisor) -> Bool {
  every child: Int {
    if earlier.is_paused(child) { @is_paused(child) or @place(child) == :absent }
  }
}

// Whether each child that's still paused has the same pause, unless the supervisor is stopping.
spec fn Supervisor.drops_no_pause(self, earlier: Supervisor) -> Bool {
  every child: Int {
    if earlier.is_paused(child) and @is_paused(child) and @status != :stopping {
      @pause(child) == earlier.pause(child)
    }
  }
}

pub spec fn Supervisor.is_paused(self, child: Int) -> Bool { @paused.has(child) }

// When a paused child's pause ends, unless it has been dropped.
pub spec fn Supervisor.pause_end(self, child: Int) -> MonotonicTime? {
  opaque

  claim result is none
    or fits(child) and @is_paused(child) and @place(child) == :waiting and @pause(child) is not none

  if not fits(child) { return none }
  if @paused.has(child) { @pause(child)?.ends_at } else { none }
}

// Whether the limit and the longest streak both allow for a child's failure.
pub spec fn Supervisor.may_restart(self, child: Int, now: MonotonicTime) -> Bool {
  @budget.has_room(now)
    and if @streaks.backoff?.longest_streak is some(longest) {
      @streaks.length_after_run(child, now) + 1 <= longest
    }
}

// Whether a child's failure has been met with a grant and the right pause if those were allowed,
// and else by giving up.
pub spec fn Supervisor.has_answered(
  self,
  child: Int,
  now: MonotonicTime,
  earlier: Supervisor,
) -> Bool {
  if not earlier.may_restart(child, now) { return @status == :stopping }
  @budget.owed.has(child)
    and @status == earlier.status
    and if @streaks.backoff is some(backoff) {
      @is_paused(child)
        and @pause(child) is some(pause)
        and pause.streak == earlier.streaks.length_after_run(child, now) + 1
        and pause.ends_at == now + backoff.pause_for(pause.streak)
    }
}

pub spec fn Supervisor.has_policy(self, policy: Policy) -> Bool {
  @strategy == policy.strategy
    and @budget.max_restarts == policy.max_restarts
    and @budget.window == policy.window
    and @streaks.backoff == policy.backoff
}

spec fn Supervisor.has_same_policy(self, earlier: Supervisor) -> Bool {
  @strategy == earlier.strategy
    and @budget.max_restarts == earlier.budget.max_restarts
    and @budget.window == earlier.budget.window
    and @streaks.backoff == earlier.streaks.backoff
}

// Which of the supervisor's lists a child is in. One that's paused counts as waiting.
pub type Place = absent | waiting | kept | doomed | stopping

pub spec fn Supervisor.place(self, child: Int) -> Place {
  opaque

  claim (result is :kept | :doomed | :stopping) == (fits(child) and @is_alive(child))
  claim (result == :kept) == (fits(child) and @keeps(child))
  claim (result == :doomed) == (fits(child) and @has_doomed(child))
  claim (result == :stopping) == (@stopping == child)
  claim @status != :idle or result is :absent | :waiting
  claim @status != :stopping or result != :kept

  if not fits(child) { return :absent }
  if @stopping == child { return :stopping }
  if @doomed.has(child) { return :doomed }
  if @kept.has(child) { return :kept }
  if @waiting.has(child) or @paused.has(child) { :waiting } else { :absent }
}

// A proof's numbers have no limit, but a child's fits in an Int. A spec function's own claim has to
// test that before it passes one to code. Otherwise it's proved here, but not in an importer.
spec fn fits(child: Int) -> Bool { Int.min_value() <= child <= Int.max_value() }

pub spec fn Place.is_same_or_doomed(self, later: Place) -> Bool {
  later == self or self == :kept and later == :doomed
}

pub spec fn Supervisor.has_same_places(self, earlier: Supervisor) -> Bool {
  every child: Int { @place(child) == earlier.place(child) }
}

// Whether one child is now in this place, and the others are where they were.
pub spec fn Supervisor.has_moved(self, child: Int, place: Place, earlier: Supervisor) -> Bool {
  every other: Int {
    @place(other) == if other == child { place } else { earlier.place(other) }
  }
}

// Whether the only children to have moved are kept ones that were doomed.
pub spec fn Supervisor.has_only_doomed(self, earlier: Supervisor) -> Bool {
  every child: Int { earlier.place(child).is_same_or_doomed(@place(child)) }
}

// Whether an action was due, and has moved the children and the status as it says.
pub spec fn Supervisor.has_done(self, action: Action?, earlier: Supervisor) -> Bool {
  match action {
    none | some(:skip(_)) => @status == earlier.status and @has_same_places(earlier)
    some(:start(child)) => @status == earlier.status
      and earlier.place(child) == :waiting
      and @has_moved(child, :kept, earlier)
    some(:stop(child)) => @status == earlier.status
      and earlier.place(child) == :doomed
      and @has_moved(child, :stopping, earlier)
    some(:report_running) =>
      earlier.status == :starting and @status == :running and @has_same_places(earlier)
    some(:report_stopped) =>
      earlier.status == :stopping and @status == :idle and @has_same_places(earlier)
  }
}
