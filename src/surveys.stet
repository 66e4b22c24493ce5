// Reads each member of a family, one process at a time, and reads it again if it changed meanwhile.
import tasks
import unix
import ./ages { Programs }
import ./families { Branch, Family, Tree }
import ./footprint { Footprint }
import ./inspection
import ./naming { Who }
import ./owners { Role }
import ./process { Stat }
import ./procfs
import ./recording { Gap }
import ./teams { Team, Teammate }

// Long enough for a worker to replace a job that has exited.
const turnover = 20ms

// A team that keeps changing is read only this many times, and the last reading stands.
const max_looks = 3

// A member whose maps have been read, but not yet set beside the others'.
pub data Survey {
  role: Role,
  leaders_age: Duration,
  team: Team,
  footprint: Footprint,  // The whole team's.
  gaps: List<Gap>,
  earlier_gaps: List<Gap> = [],  // Helpers that had exited at an earlier look.
}

// Returns one survey for each of the family's branches, in order.
pub fn of_children(family: Family, services: [Who], edit programs: Programs) -> List<Survey> {
  var surveys = family.branches.map(branch => {
    is_service = naming.picks(services, branch.leader.pid, branch.leader.name)
    of_branch(branch, if is_service { :service } else { :worker }, edit programs)
  })

  look_again(edit surveys, edit programs)
  surveys
}

pub fn of_parent(parent: Stat, edit programs: Programs) -> Survey {
  of_branch(Branch { leader: parent }, :parent, edit programs)
}

fn of_branch(branch: Branch, role: Role, edit programs: Programs) -> Survey {
  Branch { leader, helpers } = branch

  // The age is taken first, so that a slow read can't make a newborn pass for warm.
  now = procfs.since_boot()
  var gaps = List<Gap>(), helper_footprints = List<Footprint>()
  var team = Team { leader, listed: [leader] + helpers, mates: [] }
  own = measure(leader, role, now, edit programs, edit team, edit gaps) else Footprint {}
  for helper in helpers {
    if measure(helper, role, now, edit programs, edit team, edit gaps) is some(measured) {
      helper_footprints.push(measured)
    }
  }

  team.mates.sort_by(mate => -mate.age.micros())
  is_gap = role is :worker and not gaps.all(gap => gap.is_harmless_to(leader.pid))
  Survey {
    role: if is_gap { :gap } else { role },
    leaders_age: leader.age(since_boot: now),
    team,
    footprint: footprint.of_member(own, helper_footprints, role.is_host()),
    gaps,
  }
}

// Adds one process to the team's mates, or else to the gaps.
fn measure(
  stat: Stat,
  role: Role,
  since_boot: Duration,
  edit programs: Programs,
  edit team: Team,
  edit gaps: List<Gap>,
) -> Footprint? {
  match inspection.of_process(stat, looks_for_fork: role is not :parent) {
    :measured(reading) => {
      team.mates.push(Teammate {
        listed: stat,
        image: reading.image,
        age: programs.age(stat, reading.image, since_boot),
        own: reading.footprint.own,
        swapped: reading.footprint.swapped,
        inherited_share: reading.footprint.inherited_share,
        inherited_seen: reading.footprint.inherited_seen,
        objects: if team.listed.size > 1 { reading.footprint.pages_by_object() } else { Map() },
        heaps: reading.heaps,
        copies: reading.copies,
        children: reading.children.filter(pid => pid != Process.pid()),
        has_fork: reading.has_fork,
      })

      take reading.footprint
    }
    :gap(reason) => {
      gaps.push(Gap { pid: stat.pid, reason })
      none
    }
  }
}

// A job's own memory would drop out of a reading that caught it exiting, and coming back would pass
// for growth. So a team that changed while it was read is worth another look.
fn look_again(edit surveys: [Survey], edit programs: Programs) {
  for _ in 1..max_looks {
    if not surveys.any(survey => survey.has_changed()) { return }
    _ = tasks.sleep(turnover)
    tree = Tree.now()
    for edit survey in surveys {
      if not survey.has_changed() { continue }
      var again = of_branch(tree.branch_of(survey.team.leader), survey.role, edit programs)
      again.earlier_gaps = survey.earlier_gaps + survey.gaps
      survey = again
    }
  }
}

// A helper has come or gone, and nothing else was missed.
fn Survey.has_changed(self) -> Bool {
  @gaps.all(gap => gap.is_harmless_to(@team.leader.pid))
    and (not @gaps.is_empty() or @team.has_unlisted())
}
