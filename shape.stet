// What holds of a tree's nodes between calls. Only proofs use this.

part of supervision

// Whether the nodes make a tree, in which each supervisor knows just which children are alive.
spec fn Engine.is_valid(self) -> Bool { @is_valid_except(root_id) }

// The same, but for one child that has changed before its supervisor has been told, or after.
spec fn Engine.is_valid_except(self, changed: Int) -> Bool {
  @is_linked() and @root_follows_outcome() and every id: Int { id == changed or @parent_knows(id) }
}

spec fn Engine.is_linked(self) -> Bool {
  @supervisors.has(root_id)
    and every id, leaf in @workers {
      root_id <= leaf.parent < id <= @last_id and not @supervisors.has(id)
    }
    and every id, branch in @supervisors {
      id <= @last_id
        and if branch.parent is some(parent) { root_id <= parent < id } else { id == root_id }
    }
    and every worker: WorkerId { @runs.current(worker) is none or @workers.has(Int(worker)) }
    and every parent: Int {
      every child: Int { @place(parent, child) == :absent or @parent(child) == parent }
    }
}

spec fn Engine.root_follows_outcome(self) -> Bool {
  @is_shutting_down() == (@status(root_id) is :stopping | :idle)
}

// Whether a node's supervisor is right about whether it's alive, and whether it's stopping.
spec fn Engine.parent_knows(self, id: Int) -> Bool {
  parent = @parent(id) else return true
  place = @place(parent, id)
  @is_alive(id) == (place is :kept | :doomed | :stopping)
    and (place != :stopping or @workers.has(id) or @status(id) == :stopping)
}

spec fn Engine.parent(self, id: Int) -> Int? {
  if @workers.get(id) is some(leaf) { leaf.parent } else { @supervisors.get(id)?.parent }
}

spec fn Engine.place(self, parent: Int, child: Int) -> Place {
  if @supervisors.get(parent) is some(branch) { branch.supervisor.place(child) } else { :absent }
}

// A supervisor's status. Any other id counts as idle.
spec fn Engine.status(self, id: Int) -> Status {
  if @supervisors.get(id) is some(branch) { branch.supervisor.status } else { :idle }
}

spec fn Engine.is_alive(self, id: Int) -> Bool {
  @runs.current(WorkerId(id)) is not none or @status(id) != :idle
}

// Whether a node can be forgotten, since it isn't alive and no supervisor counts it as a child.
spec fn Engine.is_loose(self, id: Int) -> Bool {
  id != root_id and not @is_alive(id) and every parent: Int { @place(parent, id) == :absent }
}
