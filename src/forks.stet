// Works out what a team keeps with its forks. Every amount is in KiB.
import ./footprint
import ./heaps { Heap, Heaps }
import ./process { Stat }
import ./teams { Team, Teammate }

// What the whole sample says of who could share a team's pages. A fork keeps its image.
pub data Kin {
  parents_heaps: Heaps,
  team_count: Size,
  by_image: Map<Text, Int>,
  detached_by_image: Map<Text, Int>,
}

// How many processes could be using a page of one of a team's programs.
data Sharers {
  likely: Size,           // The process and the forks that it's thought to have.
  most: Size,             // The same, if every fork that could be its own is.
  program: Size,          // Every process with its image, in the family or not.
  may_lack_a_fork: Bool,  // One of its forks may not have been read.
}

// Returns what each of the team's processes has filled for itself, as far as its own maps show.
// Forks show the same pages again, so each is credited only with what no older one has.
pub fn filled_by_maps(team: Team, kin: Kin) -> List<Int> {
  var by_image = Map<Text, Sharers>(), held = Map<Text, Int>()
  for image, mates in team.mates.group_by(mate => copy mate.image) {
    if mates.any(mate => not mate.heaps.is_empty()) {
      by_image[image] = sharers_of(image, mates, team.listed, kin)
    }
  }

  team.mates.map(mate => {
    sharers = by_image.get(mate.image) else return mate.own
    kept = kept_in_maps(mate.heaps, kin.parents_heaps, sharers)
    mate.own + teams.hold(edit held, mate.image, kept)
  })
}

// `mates` are the team's processes that were read with this image, and `listed` are all that it
// had, with any image.
fn sharers_of(image: Text, mates: [Teammate], listed: [Stat], kin: Kin) -> Sharers {
  listed_count = listed.count(stat => may_be_fork(stat, image))

  // Those that were there during the reads may not be the ones that were listed.
  var present = Set.of(mates.flat_map(mate => mate.children + [mate.listed.pid]))
  for stat in listed {
    if not may_be_fork(stat, image) { _ = present.swap_remove(stat.pid) }
  }

  // Nothing says whose a detached fork is. So each team is likely to have its part of them, and may
  // have them all.
  detached = kin.detached_by_image.get(image) else 0
  most = max(listed_count, present.size) + detached
  has_missed_some = most != mates.count(mate => mate.listed.image == image)
  Sharers {
    likely: Size(max(listed_count + detached.ceil_div(kin.team_count), 2)),
    most: Size(most),
    program: Size(kin.by_image.get(image) else 0),
    may_lack_a_fork: has_missed_some and has_sign_of_fork(mates, detached, kin.parents_heaps),
  }
}

// A process that's exiting shows no image, but has its pages until it's a zombie.
fn may_be_fork(stat: Stat, image: Text) -> Bool {
  not stat.is_zombie and (stat.has_exited or stat.image == image)
}

// Returns the most that a process could be sharing with nobody but its forks.
fn kept_in_maps(its_heaps: Heaps, parents: Heaps, sharers: Sharers) -> Int {
  var total = 0
  for address, heap in its_heaps {
    total += kept_in_map(heap, parents.get(address) else Heap {}, sharers)
  }

  total
}

fn kept_in_map(heap: Heap, parents: Heap, sharers: Sharers) -> Int {
  claim 0 <= result <= heap.unpaid

  // A process with no forks keeps nothing. One with forks keeps all of a map that the parent lacks
  // and that has no more users than they could be.
  claim if sharers.most < 2 { result == 0 }
  claim if sharers.most >= 2 and parents == Heap {} and heap.seen <= heap.share * sharers.most {
    result >= min(heap.seen, heap.unpaid)
  }

  // Nothing is kept of a map that the parent has too, if the whole program uses it or no fork was
  // missed.
  claim if parents.seen >= heap.seen and heap.share * sharers.program <= heap.seen { result == 0 }
  claim if parents.seen >= heap.seen and not sharers.may_lack_a_fork { result == 0 }

  if sharers.most < 2 { return 0 }

  // If all of its forks were read, their shares have already shown what it rewrote.
  rewritten = if sharers.may_lack_a_fork { rewritten_pages(heap, parents, sharers) } else { 0 }
  min(max(added_pages(heap, parents, sharers.most), rewritten), heap.unpaid)
}

// Returns the pages that the parent lacks, unless they have more users than the forks explain. Then
// the parent has only released them, and other workers have them too.
fn added_pages(heap: Heap, parents: Heap, most_sharers: Size) -> Int {
  (pages, share) = (heap.seen - parents.seen, heap.share - parents.share)

  // The kernel rounds a share down, so this allows a KiB and half a user more.
  if 2 * pages <= (share + 1) * (2 * most_sharers + 1) { max(pages, 0) } else { 0 }
}

// A process's own pages may also lie among inherited ones, where only its larger share gives them
// away. Each of its forks is taken to have the same share.
fn rewritten_pages(heap: Heap, parents: Heap, sharers: Sharers) -> Int {
  everyone = sharers.program - Int(parents.seen == 0)
  team = min(sharers.likely, everyone - 1)
  if team < 2 { return 0 }
  footprint.most_kept(team * heap.share, team * heap.seen, Size(team), Size(everyone))
}

// A child that wasn't read shows nothing of how it was started. It's taken for a command unless
// the processes of its worker's program show some sign of a fork.
fn has_sign_of_fork(mates: [Teammate], detached: Int, parents: Heaps) -> Bool {
  [only] = mates else return true
  detached > 0 or only.has_fork or looks_just_forked(only, parents)
}

// A new fork takes away nearly all of a process's private pages, and they then make its share of
// their maps larger than the parent's.
fn looks_just_forked(mate: Teammate, parents: Heaps) -> Bool {
  var excess = 0
  for address, heap in mate.heaps {
    parents_share = parents.get(address)?.share else 0
    excess += min(max(heap.share - parents_share, 0), heap.unpaid)
  }

  excess > mate.own - mate.swapped
}
