// Finds a parent's family among the processes that /proc lists.
import unix
import ./process { Stat }
import ./procfs
import ./units { Pid }
import ./vforks

// One of the parent's children, and all that it has started.
pub data Branch { leader: Stat, helpers: List<Stat> = [] }

pub fn Branch.size(self) -> Size { 1 + @helpers.size }

pub data Family {
  parent: Stat,
  branches: List<Branch>,  // Oldest first.
  hidden: List<Pid>,       // The children that /proc hides.
  processes: List<Stat>,   // All that have memory of their own, in the family or not.
}

pub fn find(parent: Stat) -> Family {
  named_children = procfs.children(parent.pid)
  visible = procfs.all_processes()
  processes = vforks.leave_out(visible)
  tree = Tree.of(processes)
  children = tree.children_of(parent.pid).sorted_by(child => (child.started, child.pid))
  Family {
    parent,
    branches: children.map(child => tree.branch_of(child)),
    hidden: hidden_children(parent.pid, named_children, visible),
    processes,
  }
}

// Counts its processes, even the hidden ones.
pub fn Family.size(self) -> Size { 1 + @branches.sum(branch => branch.size()) + @hidden.size }

pub fn Family.visible_pids(self) -> Set<Pid> {
  var pids = Set.of([@parent.pid])
  for branch in @branches {
    pids.add(branch.leader.pid)
    for helper in branch.helpers { pids.add(helper.pid) }
  }

  pids
}

pub fn Family.outsiders(self) -> List<Stat> {
  members = @visible_pids()
  @processes.filter(other => not members.has(other.pid))
}

// A child that the parent named both before and after the processes were listed was alive all that
// time. So if it wasn't listed, /proc is hiding it.
fn hidden_children(parent: Pid, named_before: [Pid], listed: [Stat]) -> List<Pid> {
  unlisted = Set.of(named_before).difference(Set.of(listed.map(stat => stat.pid)))
  own_pid = Process.pid()
  Set.of(procfs.children(parent)).filter(pid => unlisted.has(pid) and pid != own_pid).keys()
}

// Who started whom, as of one listing.
pub type Tree { by_parent: Map<Int, List<Stat>> }

pub fn Tree.now() -> Tree { Tree.of(vforks.leave_out(procfs.all_processes())) }

// Leaves out the census itself, which is one of the family if the parent has started it.
fn Tree.of(processes: [Stat]) -> Tree {
  own_pid = Process.pid()
  var by_parent = Map<Int, List<Stat>>()
  for listed in processes {
    if listed.pid != own_pid { by_parent.get_or_insert(listed.parent, []).push(listed) }
  }

  Tree { by_parent }
}

fn Tree.children_of(self, pid: Pid) -> [Stat] { @by_parent.get(pid) else [] }

pub fn Tree.branch_of(self, leader: Stat) -> Branch {
  var helpers = List<Stat>(), waiting: List<Pid> = [leader.pid], seen = Set.of([leader.pid])
  while waiting.pop() is some(pid) {
    for child in @children_of(pid) {
      // The list wasn't read in one instant, so a reused pid could close a loop.
      if seen.has(child.pid) { continue }
      seen.add(child.pid)
      waiting.push(child.pid)
      helpers.push(child)
    }
  }

  Branch { leader, helpers }
}
