// Takes one sample of a family's memory.
import ./ages { Programs }
import ./families
import ./footprint { Footprint }
import ./forks { Kin }
import ./hidden
import ./naming { Who }
import ./owners { Holder }
import ./portions { Portion, Portions }
import ./process { Stat }
import ./recording { Member, Sample, Shared }
import ./surveys { Survey }
import ./units { Kib }

pub data TooLarge {}

TooLarge is Shown {
  fn text(self) -> LogLine { "the family maps more than a pebibyte of memory" }
}

// Returns none if the parent has exited. Its children are orphans then, and what they shared with
// it looks private.
pub fn take_sample(
  listed_parent: Stat,
  at: Duration,
  services: [Who],
  edit programs: Programs,
) -> Sample? {
  family = families.find(listed_parent)
  programs.keep_only(family.visible_pids())
  var children = surveys.of_children(family, services, edit programs)

  // The parent is read last, so that if it's still there, it was there for the whole sample.
  parent = surveys.of_parent(listed_parent, edit programs)

  // What a child keeps with its forks has to be its own before the rest is divided.
  kin = Kin.new(family, parent, children)
  var filled = List<List<Int>>()
  for edit child in children {
    filled.push(forks.keep(edit child.footprint, child.team, kin))
  }

  divided = portions.of_family(to_holder(parent), children.map(to_holder))

  var members = family.hidden.map(hidden.member)
  for index, child in children {
    members.push(to_child(child, divided.children[index], filled[index]))
  }

  parent_member = to_member(parent, divided.parent)
  if parent_member.has_exited() { return none }

  Sample {
    at_ms: at,
    resident_kib: Size(parent.footprint.resident + children.sum(child => child.footprint.resident)),
    shared: to_shared(divided),
    parent: parent_member,
    parent_inherited_kib: to_kib(left_shared(parent.footprint)),
    workers: members.sorted_by(member => member.pid),
  }
}

fn to_holder(survey: Survey) -> Holder { Holder { role: survey.role, footprint: survey.footprint } }

fn to_member(survey: Survey, portion: Portion) -> Member {
  leader = survey.team.leader
  Member {
    pid: leader.pid,
    started: leader.started,
    name: leader.name,
    age_ms: survey.leaders_age,
    private_kib: to_kib(portion.private),
    swapped_kib: to_kib(portion.swapped),
    unfilled_kib: to_kib(portion.unfilled),
    gaps: Set.of(survey.earlier_gaps + survey.gaps).keys(),
  }
}

// A child's reading is as old as the processes that hold most of it, if any were read.
fn to_child(survey: Survey, portion: Portion, filled: [Int]) -> Member {
  var member = to_member(survey, portion)
  in_objects = member.private_kib - survey.footprint.own
  member.age_ms = survey.team.age(filled, member.private_kib, in_objects) else member.age_ms
  member
}

fn to_shared(divided: Portions) -> Shared {
  Shared {
    inherited_kib: to_kib(divided.inherited),
    files_kib: to_kib(divided.files),
    segments_kib: to_kib(divided.segments),
    unfilled_kib: to_kib(divided.unfilled),
  }
}

// Returns the parent's anonymous pages that a fork has left shared, in memory or in swap.
fn left_shared(parent: Footprint) -> Int {
  parent.inherited_seen + parent.others_swap + parent.inherited_copies
}

fn to_kib(amount: Int) -> Kib { Kib.of(amount) else fail TooLarge {} }
