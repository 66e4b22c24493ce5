// A team is a child and all that it has started. The shares of those that were read add up to their
// heap only if no fork was missed, so this finds the forks that were, and makes up for them.
import ./heaps { Heaps, Users }
import ./process { Stat }
import ./units { Pid }

// A process that was read.
pub data Teammate {
  listed: Stat,
  image: Text,  // As of the read.
  own: Int,
  heaps: Heaps,
  children: List<Pid>,  // Those that it had just before the read, or just after.
}

pub data Team { listed: List<Stat>, mates: List<Teammate> }

// What the whole sample says of who could share a team's pages. A fork keeps its image.
pub data Kin {
  parents_heaps: Heaps,
  team_count: Size,
  by_image: Map<Text, Int>,
  detached_by_image: Map<Text, Int>,
}

// Returns what the team has filled for itself, as far as each process's own maps show.
pub fn Team.filled(self, kin: Kin) -> Int {
  var total = @mates.sum(mate => mate.own)
  for image, forks in @mates.group_by(mate => copy mate.image) {
    if forks.all(mate => mate.heaps.is_empty()) { continue }
    users = @users(image, forks, kin)

    // Forks show the same pages again.
    total += forks.map(mate => heaps.kept(mate.heaps, kin.parents_heaps, users)).max() else 0
  }

  total
}

fn Team.users(self, image: Text, forks: [Teammate], kin: Kin) -> Users {
  listed = @listed.count(stat => may_be_fork(stat, image))

  // Those that were there during the reads may not be the ones that were listed.
  var present = Set.of(forks.flat_map(mate => mate.children + [mate.listed.pid]))
  for stat in @listed {
    if not may_be_fork(stat, image) { _ = present.swap_remove(stat.pid) }
  }

  // Nothing says whose a detached fork is. So each team is likely to have its part of them, and may
  // have them all.
  detached = kin.detached_by_image.get(image) else 0
  most = max(listed, present.size) + detached
  Users {
    likely: Size(max(listed + detached.ceil_div(kin.team_count), 2)),
    most: Size(most),
    program: Size(kin.by_image.get(image) else 0),
    are_all_read: most == forks.count(mate => mate.listed.image == image),
  }
}

// A process that's exiting shows no image, but has its pages until it's a zombie.
fn may_be_fork(stat: Stat, image: Text) -> Bool {
  not stat.is_zombie and (stat.has_exited or stat.image == image)
}
