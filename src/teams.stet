// A team is a child and all that it has started. The shares of those that were read add up to their
// heap only if no fork was missed, so this makes up for the forks that were. It also finds which of
// the team's processes hold its memory.
import ./ages { Holding }
import ./heaps { Heaps, Users }
import ./process { Stat }
import ./units { Pid, Total }

// A process that was read.
pub data Teammate {
  listed: Stat,
  image: Text,  // As of the read.
  age: Duration,
  own: Int,
  swapped: Int,  // The part of `own` that's in swap.
  // What it uses of each file or segment, if it isn't the only one listed.
  objects: Map<Text, Int>,
  heaps: Heaps,
  children: List<Pid>,  // Those that it had just before the read, or just after.
  has_fork: Bool,       // One of those was seen to have a copy of its memory.
}

pub data Team {
  listed: List<Stat>,
  mates: List<Teammate>,  // Oldest first.
}

// What the whole sample says of who could share a team's pages. A fork keeps its image.
pub data Kin {
  parents_heaps: Heaps,
  team_count: Size,
  by_image: Map<Text, Int>,
  detached_by_image: Map<Text, Int>,
}

pub fn Team.has_unlisted(self) -> Bool {
  pids = Set.of(@listed.map(stat => stat.pid))
  @mates.any(mate => mate.children.any(pid => not pids.has(pid)))
}

// Returns what the team has filled for itself, as far as each process's own maps show.
pub fn Team.filled(self, kin: Kin) -> Int { @filled_by_each(kin).sum() }

// Forks show the same pages again, so each is credited only with what no older one has.
fn Team.filled_by_each(self, kin: Kin) -> List<Int> {
  var users = Map<Text, Users>(), held = Map<Text, Int>()
  for image, forks in @mates.group_by(mate => copy mate.image) {
    if forks.any(mate => not mate.heaps.is_empty()) { users[image] = @users(image, forks, kin) }
  }

  @mates.map(mate => {
    its_users = users.get(mate.image) else return mate.own
    mate.own + hold(edit held, mate.image, heaps.kept(mate.heaps, kin.parents_heaps, its_users))
  })
}

// Returns the age of the team's reading, of which `in_objects` is in files and segments. /proc
// doesn't say which process has those pages, so the youngest are taken to have all that they could.
pub fn Team.age(self, kin: Kin, reading: Total, in_objects: Int) -> Duration? {
  if @mates.is_empty() { return none }

  var held = Map<Text, Int>()
  touched =
    @mates.map(mate => mate.objects.map((name, pages) => hold(edit held, name, pages)).sum())
  filled = @filled_by_each(kin)
  var holdings = List<Holding>(), left = in_objects
  for at, mate in reverse @mates {
    pages = min(touched[at], left)
    left -= pages
    holdings.push(Holding { age: mate.age, size: filled[at] + pages })
  }

  ages.of_reading(holdings, reading)
}

// Returns how many more pages that is than any earlier process had.
fn hold(edit held: Map<Text, Int>, name: Text, pages: Int) -> Int {
  edit most = held.get_or_insert(name, 0)
  more = max(pages - most, 0)
  most += more
  more
}

fn Team.users(self, image: Text, forks: [Teammate], kin: Kin) -> Users {
  listed = @listed.count(stat => may_be_fork(stat, image))

  // Those that were there during the reads may not be the ones that were listed.
  var present = Set.of(forks.flat_map(mate => mate.children + [mate.listed.pid]))
  for stat in @listed {
    if not may_be_fork(stat, image) { _ = present.swap_remove(stat.pid) }
  }

  // Nothing says whose a detached fork is. So each team is likely to have its part of them, and may
  // have them all.
  detached = kin.detached_by_image.get(image) else 0
  most = max(listed, present.size) + detached

  // A vfork copies nothing, so with no sign of a fork, any children that were missed were commands.
  runs_only_commands = detached == 0
    and forks is [only]
    and not only.has_fork
    and not heaps.show_fork(only.heaps, kin.parents_heaps, private: only.own - only.swapped)
  Users {
    likely: Size(max(listed + detached.ceil_div(kin.team_count), 2)),
    most: Size(most),
    program: Size(kin.by_image.get(image) else 0),
    are_all_read: runs_only_commands or most == forks.count(mate => mate.listed.image == image),
  }
}

// A process that's exiting shows no image, but has its pages until it's a zombie.
fn may_be_fork(stat: Stat, image: Text) -> Bool {
  not stat.is_zombie and (stat.has_exited or stat.image == image)
}
