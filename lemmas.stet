// The lemmas of the engine's proofs. Most carry what each supervisor knows of its own children down
// through the whole tree.

part of supervision

// No more nodes are within a doomed one than earlier, if nothing more has been doomed.
proof fn doom_only_shrinks<Worker: Copy + Owned, Reason: Copy + Owned>(
  earlier: Engine<Worker, Reason>,
  later: Engine<Worker, Reason>,
  id: Int,
) {
  require every node: Int { later.parent(node) == earlier.parent(node) }
  require every parent: Int {
    every child: Int {
      later.place(parent, child) != :doomed or earlier.place(parent, child) == :doomed
    }
  }

  decreases id
  claim earlier.is_within_doomed(id) or not later.is_within_doomed(id)

  if later.parent(id) is some(parent) and root_id <= parent < id {
    doom_only_shrinks(earlier, later, parent)
  }
}

// Deadlines and rounds have no bearing on which nodes are within a doomed one.
proof fn doom_ignores_runs<Worker: Copy + Owned, Reason: Copy + Owned>(
  earlier: Engine<Worker, Reason>,
  later: Engine<Worker, Reason>,
) {
  require identical(later, Engine {
    ..earlier,
    runs: later.runs,
    has_begun: later.has_begun,
    round: later.round,
  })

  claim every id: Int { later.is_within_doomed(id) == earlier.is_within_doomed(id) }
}

// Every supervisor above a node that's alive is alive too.
proof fn life_is_inherited<Worker: Copy + Owned, Reason: Copy + Owned>(
  engine: Engine<Worker, Reason>,
  id: Int,
) {
  require engine.is_valid() and engine.is_alive(id)
  decreases id
  claim engine.is_alive(root_id)
  claim every top: Int { not engine.is_within(id, top) or engine.is_alive(top) }

  if engine.parent(id) is some(parent) { life_is_inherited(engine, parent) }
}

// Whatever is below a supervisor is within any doomed node that the supervisor is.
proof fn doom_is_inherited<Worker: Copy + Owned, Reason: Copy + Owned>(
  engine: Engine<Worker, Reason>,
  id: Int,
  top: Int,
) {
  require engine.is_within(id, top) and engine.is_within_doomed(top)
  decreases id
  claim engine.is_within_doomed(id)

  if id != top and engine.parent(id) is some(parent) { doom_is_inherited(engine, parent, top) }
}

// A node that has to stop, and isn't within a doomed one, has been asked to.
proof fn it_has_been_asked<Worker: Copy + Owned, Reason: Copy + Owned>(
  engine: Engine<Worker, Reason>,
  id: Int,
) {
  require engine.is_valid()
    and engine.is_alive(id)
    and engine.must_stop(id)
    and not engine.is_within_doomed(id)
  decreases id
  claim engine.parent(id) is some(parent) and engine.place(parent, id) == :stopping

  if engine.parent(id) is some(parent) and engine.must_stop(parent) {
    it_has_been_asked(engine, parent)
  }
}

// A live node that isn't within a doomed one can be stopped without breaking the order.
proof fn later_workers_have_ended<Worker: Copy + Owned, Reason: Copy + Owned>(
  engine: Engine<Worker, Reason>,
  id: Int,
) {
  require engine.is_valid() and engine.is_alive(id) and not engine.is_within_doomed(id)
  claim engine.is_in_turn(id)

  life_is_inherited(engine, id)
  prove every own: Int {
    if engine.is_within(id, own) and engine.must_stop(own) and not engine.stops_alone(own) {
      engine.is_last_alive(own)
    }
  } by {
    if engine.is_within_doomed(own) { doom_is_inherited(engine, id, own) }
    it_has_been_asked(engine, own)
    prove every later: Int {
      if later > own and engine.parent(later) == engine.parent(own) {
        not engine.has_live_worker(later)
      }
    } by {
      prove not engine.is_alive(later)
      idle_means_no_workers(engine, later)
    }
  }
}

// No worker is alive below an idle supervisor, which is the only kind that's given a fresh count.
proof fn idle_means_no_workers<Worker: Copy + Owned, Reason: Copy + Owned>(
  engine: Engine<Worker, Reason>,
  id: Int,
) {
  require engine.is_valid() and not engine.is_alive(id)
  claim not engine.has_live_worker(id)

  prove every worker: WorkerId {
    if engine.runs.current(worker) is not none { not engine.is_within(Int(worker), id) }
  } by {
    life_is_inherited(engine, Int(worker))
  }
}

// The steps toward is_valid after a change to a supervisor, without which the search is slow. A
// call proves each `require` by itself, which is quicker than proving them as one spec function.
proof fn shape_is_kept<Worker: Copy + Owned, Reason: Copy + Owned>(
  earlier: Engine<Worker, Reason>,
  later: Engine<Worker, Reason>,
) {
  require every id: Int { later.parent(id) == earlier.parent(id) }
  require later.has_alarms()
  require later.is_linked()
  claim every id: Int { later.parent(id) == earlier.parent(id) }
  claim later.is_linked() and later.has_alarms()
}
