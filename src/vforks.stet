// Tells a vfork, which runs in its parent's memory, from a fork, which has a copy of it.
import ./process { Sizes, Stat }
import ./procfs
import ./units { Pid }

// A vfork is over long before this, unless something holds up its exec.
const usual_vfork_limit = 1s

// The parent's other threads may be changing its sizes, so one mismatch settles nothing.
const max_comparisons = 3

// What a process has of its parent's memory.
type Tie =
  | same_memory  // By a vfork.
  | own_copy     // By a fork.
  | lost         // One of them has called exec or gone, so nothing shows what it had.

// Leaves out those that are between a vfork and its exec. They have no memory, and their maps are
// their parents' over again.
pub fn leave_out(processes: [Stat]) -> List<Stat> {
  now = procfs.since_boot()
  sizes = Map.of(processes, listed => (Int(listed.pid), listed.sizes))
  processes.filter(listed => {
    // Most can be cleared without another read.
    may_be_vfork = not listed.has_called_exec
      and (listed.age(now) < usual_vfork_limit or sizes.get(listed.parent) == listed.sizes)
    not may_be_vfork or tie_of(listed.pid) is not :same_memory
  })
}

// Says whether it can be seen to have its own copy of its parent's memory.
pub fn is_real_fork(pid: Pid) -> Bool { tie_of(pid) is :own_copy }

// /proc doesn't say who shares an address space, but those that do show the same sizes.
fn tie_of(pid: Pid) -> Tie {
  var before = procfs.visible_stat(pid) else return :lost
  for _ in 0..max_comparisons {
    if before.has_called_exec or before.is_zombie { return :lost }
    if before.has_exited { return :own_copy }
    parent = procfs.visible_stat(Pid.of(before.parent) else return :lost) else return :lost
    after = procfs.visible_stat(pid) else return :lost
    if after.has_called_exec or parent.image != before.image { return :lost }
    has_same_sizes = not after.has_exited and are_between(parent.sizes, before.sizes, after.sizes)
    if has_same_sizes and is_new_or_awaited(after, parent) { return :same_memory }
    before = after
  }

  :own_copy
}

// A fork can grow to the same sizes, but that takes time, and its parent doesn't wait for it.
fn is_new_or_awaited(child: Stat, parent: Stat) -> Bool {
  child.age(procfs.since_boot()) < usual_vfork_limit or procfs.has_blocked_thread(parent.pid)
}

fn are_between(sizes: Sizes, one: Sizes, other: Sizes) -> Bool {
  is_between(sizes.mapped_bytes, one.mapped_bytes, other.mapped_bytes)
    and is_between(sizes.resident_pages, one.resident_pages, other.resident_pages)
}

fn is_between(size: Int, one: Int, other: Int) -> Bool {
  min(one, other) <= size <= max(one, other)
}
