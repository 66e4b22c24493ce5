// Finds a parent's family, and takes one sample of its memory.
import tasks
import unix
import ./ages { Programs }
import ./footprint { Footprint }
import ./forks { Kin }
import ./hidden
import ./inspection
import ./naming { Who }
import ./owners { Holder, Role }
import ./portions { Portion }
import ./process { Stat }
import ./procfs
import ./recording { Gap, Member, Sample, Shared }
import ./teams { Team, Teammate }
import ./units { Kib, Pid }
import ./vforks

pub data TooLarge {}

TooLarge is Shown {
  fn text(self) -> LogLine { "the family maps more than a pebibyte of memory" }
}

// Long enough for a worker to replace a job that has exited.
const turnover = 20ms

// A team that keeps changing is read only this many times, and the last reading stands.
const max_looks = 3

// A member whose maps have been read, but not yet set beside the others'.
type Survey {
  stat: Stat,
  role: Role,
  age: Duration,  // Its first process's.
  footprint: Footprint,
  team: Team,
  most_users: Size,
  gaps: List<Gap>,
  earlier_gaps: List<Gap> = [],  // Helpers that had exited at an earlier look.
}

// Returns none if the parent has exited. Its workers are orphans then, and what they shared with it
// looks private.
pub fn take_sample(
  parent: Stat,
  at: Duration,
  services: [Who],
  edit programs: Programs,
) -> Sample? {
  named_children = procfs.children(parent.pid)
  visible = procfs.all_processes()
  processes = vforks.leave_out(visible)
  children = children_by_parent(processes)
  listed: [Stat] = children.get(parent.pid) else []
  workers = listed.sorted_by(worker => (worker.started, worker.pid))
  hidden_pids = hidden_children(parent.pid, named_children, visible)
  helpers = workers.map(worker => descendants(worker.pid, children))
  family_size = Size(1 + workers.size + hidden_pids.size + helpers.sum(group => group.size))
  family = Set.of(([parent] + workers + helpers.join([])).map(member => member.pid))
  programs.keep_only(family)
  outsiders = processes.filter(other => not family.has(other.pid))

  // A fork keeps its image. So an outsider with a worker's image may share its anonymous pages, as
  // the process that forked the parent does.
  outsiders_by_image = count_images(outsiders)
  var surveys = List.filled_by(workers.size, index => {
    relatives = outsiders_by_image.get(workers[index].image) else 0
    is_service = naming.picks(services, workers[index].pid, workers[index].name)
    role: Role = if is_service { :service } else { :worker }
    survey(workers[index], helpers[index], Size(family_size + relatives), role, edit programs)
  })

  look_again(edit surveys, edit programs)

  // The parent is read last, so that if it's still there, it was there for the whole sample.
  parents_survey = survey(parent, [], family_size, :parent, edit programs)
  kin = kin_of(parents_survey, surveys, processes, outsiders)
  for edit surveyed in surveys {
    forks.keep(edit surveyed.footprint, surveyed.team, surveyed.most_users, kin)
  }

  divided = portions.of_family(parents_survey.holder(), surveys.map(surveyed => surveyed.holder()))
  members =
    List.filled_by(surveys.size, index => surveys[index].member(divided.children[index], kin))
  parent_member = parents_survey.member(divided.parent, kin)
  if parent_member.has_exited() { return none }

  parent_footprint = parents_survey.footprint
  Sample {
    at_ms: at,
    resident_kib: Size(
      parent_footprint.resident + surveys.sum(surveyed => surveyed.footprint.resident)
    ),
    shared: Shared {
      inherited_kib: to_kib(divided.inherited),
      files_kib: to_kib(divided.files),
      segments_kib: to_kib(divided.segments),
      unfilled_kib: to_kib(divided.unfilled),
    },
    parent: parent_member,
    parent_inherited_kib: to_kib(
      parent_footprint.inherited_seen
        + parent_footprint.others_swap
        + parent_footprint.inherited_copies
    ),
    workers: (members + hidden_pids.map(pid => hidden.member(pid))).sorted_by(member => member.pid),
  }
}

// Leaves out the census itself, which is one of the family if the parent has started it.
fn children_by_parent(processes: [Stat]) -> Map<Int, List<Stat>> {
  own_pid = Process.pid()
  var children = Map<Int, List<Stat>>()
  for listed in processes {
    if listed.pid != own_pid { children.get_or_insert(listed.parent, []).push(listed) }
  }

  children
}

fn descendants(worker: Pid, children: Map<Int, List<Stat>>) -> List<Stat> {
  var found = List<Stat>(), waiting: List<Pid> = [worker], seen = Set.of([worker])
  while waiting.pop() is some(pid) {
    for child in children.get(pid) else continue {
      // The list wasn't read in one instant, so a reused pid could close a loop.
      if seen.has(child.pid) { continue }
      seen.add(child.pid)
      waiting.push(child.pid)
      found.push(child)
    }
  }

  found
}

fn kin_of(parent: Survey, surveys: [Survey], processes: [Stat], outsiders: [Stat]) -> Kin {
  var by_image = count_images(processes)

  recount(edit by_image, parent.team)
  for surveyed in surveys { recount(edit by_image, surveyed.team) }

  Kin {
    parents_heaps: parent.team.leaders_reading()?.heaps else Map(),
    team_count: surveys.size,
    by_image,
    detached_by_image: count_images(detached(outsiders, parent.stat)),
  }
}

// A command that was listed just before its exec is no fork.
fn recount(edit by_image: Map<Text, Int>, team: Team) {
  for mate in team.mates {
    by_image.get_or_insert(mate.listed.image, 0) -= 1
    by_image.increment(mate.image)
  }
}

fn count_images(processes: [Stat]) -> Map<Text, Int> {
  var counts = Map<Text, Int>()
  for listed in processes { counts.increment(listed.image) }
  counts
}

// Returns the outsiders that may have left the family: those that are younger than the parent, and
// aren't just forks of an older one.
fn detached(outsiders: [Stat], parent: Stat) -> List<Stat> {
  var unrelated = Map<Int, Text>(), found = List<Stat>()
  for other in outsiders.sorted_by(other => (other.started, other.pid)) {
    is_older = (other.started, other.pid) < (parent.started, parent.pid)
    if is_older or unrelated.get(other.parent) == other.image {
      unrelated[other.pid] = other.image
    } else {
      found.push(other)
    }
  }

  found
}

// A child that the parent named both before and after the processes were listed was alive all that
// time. So if it wasn't listed, /proc is hiding it.
fn hidden_children(parent: Pid, named_before: [Pid], listed: [Stat]) -> List<Pid> {
  unlisted = Set.of(named_before).difference(Set.of(listed.map(stat => stat.pid)))
  own_pid = Process.pid()
  Set.of(procfs.children(parent)).filter(pid => unlisted.has(pid) and pid != own_pid).keys()
}

fn survey(
  leader: Stat,
  helpers: [Stat],
  most_users: Size,
  role: Role,
  edit programs: Programs,
) -> Survey {
  // The age is taken first, so that a slow read can't make a newborn pass for warm.
  now = procfs.since_boot()
  var gaps = List<Gap>(), helper_footprints = List<Footprint>()
  var team = Team { leader, listed: [leader] + helpers, mates: [] }
  own = measure(leader, role, now, edit programs, edit team, edit gaps) else Footprint {}
  for helper in helpers {
    if measure(helper, role, now, edit programs, edit team, edit gaps) is some(measured) {
      helper_footprints.push(measured)
    }
  }

  team.mates.sort_by(mate => -mate.age.micros())
  whole = footprint.of_member(own, helper_footprints, role.is_host())
  is_gap = role is :worker and not gaps.all(gap => gap.is_harmless_to(leader.pid))
  Survey {
    stat: leader,
    role: if is_gap { :gap } else { role },
    age: leader.age(since_boot: now),
    footprint: whole,
    team,
    most_users,
    gaps,
  }
}

// A job's own memory would drop out of a reading that caught it exiting, and coming back would pass
// for growth. So a team that changed while it was read is worth another look.
fn look_again(edit surveys: [Survey], edit programs: Programs) {
  for _ in 1..max_looks {
    if not surveys.any(surveyed => surveyed.has_changed()) { return }
    _ = tasks.sleep(turnover)
    children = children_by_parent(vforks.leave_out(procfs.all_processes()))
    for edit surveyed in surveys {
      if not surveyed.has_changed() { continue }
      helpers = descendants(surveyed.stat.pid, children)
      most_users = Size(surveyed.most_users - surveyed.team.listed.size + 1 + helpers.size)
      var again = survey(surveyed.stat, helpers, most_users, surveyed.role, edit programs)
      again.earlier_gaps = surveyed.earlier_gaps + surveyed.gaps
      surveyed = again
    }
  }
}

// A helper has come or gone, and nothing else was missed.
fn Survey.has_changed(self) -> Bool {
  @gaps.all(gap => gap.is_harmless_to(@stat.pid)) and (not @gaps.is_empty() or @team.has_unlisted())
}

fn measure(
  stat: Stat,
  role: Role,
  since_boot: Duration,
  edit programs: Programs,
  edit team: Team,
  edit gaps: List<Gap>,
) -> Footprint? {
  match inspection.of_process(stat, looks_for_fork: role is not :parent) {
    :measured(reading) => {
      team.mates.push(Teammate {
        listed: stat,
        image: reading.image,
        age: programs.age(stat, reading.image, since_boot),
        own: reading.footprint.own,
        swapped: reading.footprint.swapped,
        inherited_share: reading.footprint.inherited_share,
        inherited_seen: reading.footprint.inherited_seen,
        objects: if team.listed.size > 1 { reading.footprint.pages_by_object() } else { Map() },
        heaps: reading.heaps,
        copies: reading.copies,
        children: reading.children.filter(pid => pid != Process.pid()),
        has_fork: reading.has_fork,
      })

      take reading.footprint
    }
    :gap(reason) => {
      gaps.push(Gap { pid: stat.pid, reason })
      none
    }
  }
}

fn Survey.holder(self) -> Holder { Holder { role: @role, footprint: @footprint } }

fn Survey.member(self, portion: Portion, kin: Kin) -> Member {
  reading = to_kib(portion.private)
  age = if @role is :parent {
    none
  } else {
    @team.age(forks.filled_by_maps(@team, kin), reading, reading - @footprint.own)
  }

  Member {
    pid: @stat.pid,
    started: @stat.started,
    name: @stat.name,
    age_ms: age else @age,
    private_kib: reading,
    swapped_kib: to_kib(portion.swapped),
    unfilled_kib: to_kib(portion.unfilled),
    gaps: Set.of(@earlier_gaps + @gaps).keys(),
  }
}

fn to_kib(amount: Int) -> Kib { Kib.of(amount) else fail TooLarge {} }
