// Stands in for the children that /proc hides. Their parent names them, but only by their pids.
import ./recording { Gap, Member, Sample }
import ./units { Pid }

// Every saved member has a start time, so this is saved for one that was never seen.
const unknown_start = 0

pub fn member(pid: Pid) -> Member {
  Member {
    pid,
    started: unknown_start,
    name: "?",
    age_ms: 0s,
    private_kib: 0,
    gaps: [Gap { pid, reason: :hidden }],
  }
}

fn is_stand_in(child: Member) -> Bool {
  child.started == unknown_start and child.gaps.has(Gap { pid: child.pid, reason: :hidden })
}

// A child that's hidden for only a part of the watch would pass for two, and its visible self for
// one that had never been missed. So once the watch is over, each stand-in takes the start time and
// the name of the child that has its pid in the sample before, or else in the one after.
pub fn identify(edit samples: [Sample]) {
  for at in 1..samples.size {
    identify_from(samples[at - 1].workers, edit samples[at].workers)
  }

  for at in reverse 1..samples.size {
    identify_from(samples[at].workers, edit samples[at - 1].workers)
  }
}

fn identify_from(neighbors: [Member], edit children: [Member]) {
  if not children.any(is_stand_in) { return }
  known = Map.of(neighbors, neighbor => (neighbor.pid, (neighbor.started, copy neighbor.name)))
  for edit child in children {
    if is_stand_in(child) and known.get(child.pid) is some((started, name)) {
      (child.started, child.name) = (started, name)
    }
  }
}
