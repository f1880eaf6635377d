// Which tasks have to be placed before each task of a small batch, directly or not. One walk
// through the project answers for the whole batch, since each of its members is one bit of a word.
import graph { Graph }

pub const batch_size = 64

// A position in the batch.
pub type Member = Int where 0 <= it < batch_size

pub type Precedence {
  // For each task, the members that waited for it at first. One waits for itself.
  waiters: List<u64>,
  // For each member, itself and the members that added waits have put before it.
  leaders: List<u64>,
}

// `waits_for` has an edge from each task to each that has to go before it, and has no cycle.
pub fn Precedence.new(waits_for: Graph, batch: [Int]) -> Precedence {
  require batch.size <= batch_size

  leaders = List.filled_by(batch.size, member => u64(1) << member)
  var waiters = List.filled(waits_for.node_count, u64(0))
  for member, task in batch { waiters[task] |= leaders[member] }
  for task in reverse waits_for.postorder(batch) {
    for before in waits_for.successors(task) { waiters[before] |= waiters[task] }
  }

  Precedence { waiters, leaders }
}

// Makes a task wait for a member, unless the member waits for it. Returns whether it did.
pub fn Precedence.put_behind(edit self, task: Size, member: Member) -> Bool {
  waiters = @waiters[task]
  gained = @leaders[member]
  if (waiters & gained) != 0 { return false }

  // Any member that waits for the task now waits for this member too, and for all that it does.
  for edit leaders in @leaders {
    if (waiters & leaders) != 0 { leaders |= gained }
  }

  true
}
