// Finds a parent's family, and takes one sample of its memory.
import tasks
import unix
import ./ages { Programs }
import ./families { Branch, Tree }
import ./footprint { Footprint }
import ./forks { Kin }
import ./hidden
import ./inspection
import ./naming { Who }
import ./owners { Holder, Role }
import ./portions { Portion }
import ./process { Stat }
import ./procfs
import ./recording { Gap, Member, Sample, Shared }
import ./teams { Team, Teammate }
import ./units { Kib }

pub data TooLarge {}

TooLarge is Shown {
  fn text(self) -> LogLine { "the family maps more than a pebibyte of memory" }
}

// Long enough for a worker to replace a job that has exited.
const turnover = 20ms

// A team that keeps changing is read only this many times, and the last reading stands.
const max_looks = 3

// A member whose maps have been read, but not yet set beside the others'.
type Survey {
  stat: Stat,
  role: Role,
  age: Duration,  // Its first process's.
  footprint: Footprint,
  team: Team,
  gaps: List<Gap>,
  earlier_gaps: List<Gap> = [],  // Helpers that had exited at an earlier look.
}

// Returns none if the parent has exited. Its workers are orphans then, and what they shared with it
// looks private.
pub fn take_sample(
  parent: Stat,
  at: Duration,
  services: [Who],
  edit programs: Programs,
) -> Sample? {
  family = families.find(parent)
  programs.keep_only(family.visible_pids())
  var surveys = family.branches.map(branch => {
    is_service = naming.picks(services, branch.leader.pid, branch.leader.name)
    survey(branch, if is_service { :service } else { :worker }, edit programs)
  })

  look_again(edit surveys, edit programs)

  // The parent is read last, so that if it's still there, it was there for the whole sample.
  parents_survey = survey(Branch { leader: parent }, :parent, edit programs)
  var kin = Kin.new(family, parents_survey.team)
  for surveyed in surveys { kin.recount(surveyed.team) }
  for edit surveyed in surveys { forks.keep(edit surveyed.footprint, surveyed.team, kin) }

  divided = portions.of_family(parents_survey.holder(), surveys.map(surveyed => surveyed.holder()))
  members =
    List.filled_by(surveys.size, index => surveys[index].member(divided.children[index], kin))
  parent_member = parents_survey.member(divided.parent, kin)
  if parent_member.has_exited() { return none }

  parent_footprint = parents_survey.footprint
  Sample {
    at_ms: at,
    resident_kib: Size(
      parent_footprint.resident + surveys.sum(surveyed => surveyed.footprint.resident)
    ),
    shared: Shared {
      inherited_kib: to_kib(divided.inherited),
      files_kib: to_kib(divided.files),
      segments_kib: to_kib(divided.segments),
      unfilled_kib: to_kib(divided.unfilled),
    },
    parent: parent_member,
    parent_inherited_kib: to_kib(
      parent_footprint.inherited_seen
        + parent_footprint.others_swap
        + parent_footprint.inherited_copies
    ),
    workers: (members + family.hidden.map(pid => hidden.member(pid))).sorted_by(
      member => member.pid
    ),
  }
}

fn survey(branch: Branch, role: Role, edit programs: Programs) -> Survey {
  Branch { leader, helpers } = branch

  // The age is taken first, so that a slow read can't make a newborn pass for warm.
  now = procfs.since_boot()
  var gaps = List<Gap>(), helper_footprints = List<Footprint>()
  var team = Team { leader, listed: [leader] + helpers, mates: [] }
  own = measure(leader, role, now, edit programs, edit team, edit gaps) else Footprint {}
  for helper in helpers {
    if measure(helper, role, now, edit programs, edit team, edit gaps) is some(measured) {
      helper_footprints.push(measured)
    }
  }

  team.mates.sort_by(mate => -mate.age.micros())
  whole = footprint.of_member(own, helper_footprints, role.is_host())
  is_gap = role is :worker and not gaps.all(gap => gap.is_harmless_to(leader.pid))
  Survey {
    stat: leader,
    role: if is_gap { :gap } else { role },
    age: leader.age(since_boot: now),
    footprint: whole,
    team,
    gaps,
  }
}

// A job's own memory would drop out of a reading that caught it exiting, and coming back would pass
// for growth. So a team that changed while it was read is worth another look.
fn look_again(edit surveys: [Survey], edit programs: Programs) {
  for _ in 1..max_looks {
    if not surveys.any(surveyed => surveyed.has_changed()) { return }
    _ = tasks.sleep(turnover)
    tree = Tree.now()
    for edit surveyed in surveys {
      if not surveyed.has_changed() { continue }
      var again = survey(tree.branch_of(surveyed.stat), surveyed.role, edit programs)
      again.earlier_gaps = surveyed.earlier_gaps + surveyed.gaps
      surveyed = again
    }
  }
}

// A helper has come or gone, and nothing else was missed.
fn Survey.has_changed(self) -> Bool {
  @gaps.all(gap => gap.is_harmless_to(@stat.pid)) and (not @gaps.is_empty() or @team.has_unlisted())
}

fn measure(
  stat: Stat,
  role: Role,
  since_boot: Duration,
  edit programs: Programs,
  edit team: Team,
  edit gaps: List<Gap>,
) -> Footprint? {
  match inspection.of_process(stat, looks_for_fork: role is not :parent) {
    :measured(reading) => {
      team.mates.push(Teammate {
        listed: stat,
        image: reading.image,
        age: programs.age(stat, reading.image, since_boot),
        own: reading.footprint.own,
        swapped: reading.footprint.swapped,
        inherited_share: reading.footprint.inherited_share,
        inherited_seen: reading.footprint.inherited_seen,
        objects: if team.listed.size > 1 { reading.footprint.pages_by_object() } else { Map() },
        heaps: reading.heaps,
        copies: reading.copies,
        children: reading.children.filter(pid => pid != Process.pid()),
        has_fork: reading.has_fork,
      })

      take reading.footprint
    }
    :gap(reason) => {
      gaps.push(Gap { pid: stat.pid, reason })
      none
    }
  }
}

fn Survey.holder(self) -> Holder { Holder { role: @role, footprint: @footprint } }

fn Survey.member(self, portion: Portion, kin: Kin) -> Member {
  reading = to_kib(portion.private)
  age = if @role is :parent {
    none
  } else {
    @team.age(forks.filled_by_maps(@team, kin), reading, reading - @footprint.own)
  }

  Member {
    pid: @stat.pid,
    started: @stat.started,
    name: @stat.name,
    age_ms: age else @age,
    private_kib: reading,
    swapped_kib: to_kib(portion.swapped),
    unfilled_kib: to_kib(portion.unfilled),
    gaps: Set.of(@earlier_gaps + @gaps).keys(),
  }
}

fn to_kib(amount: Int) -> Kib { Kib.of(amount) else fail TooLarge {} }
