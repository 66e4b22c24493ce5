// Works out, from one process's maps alone, how much of what looks shared it may be sharing only
// with its own forks. Every amount is in KiB.
import ./footprint
import ./smaps { Mapping }
import ./units { Total }

// The pages of one map that a fork has left shared, in memory or in swap.
pub data Heap {
  seen: Total = 0,
  share: Total = 0,
  unpaid: Total = 0,  // The anonymous ones that aren't in the process's own part already.
}

// By address, since a fork leaves each map where it was.
pub type Heaps = Map<Size, Heap>

// How many processes could be using a page.
pub data Users {
  likely: Size,        // The process and the forks that it's thought to have.
  most: Size,          // The same, if every fork that could be its own is.
  program: Size,       // Every process with its image, in the family or not.
  are_all_read: Bool,  // None of its forks was missed.
}

pub fn of_process(mappings: [Mapping]) -> Heaps {
  var found = Heaps()
  for mapping in mappings {
    if mapping.is_shared { continue }
    others_swap = mapping.swap - mapping.swap_share
    unpaid = max(mapping.anonymous - mapping.private, 0) + others_swap
    if unpaid == 0 { continue }

    // Its share of a swapped page is never more than all the others' shares.
    swap_share = min(mapping.swap_share, others_swap)
    found[mapping.address] = Heap {
      seen: mapping.shared + others_swap + swap_share,
      share: mapping.share + swap_share,
      unpaid,
    }
  }

  found
}

// Says whether the maps look as a new fork leaves them. It takes away nearly all of a process's
// private pages, and they then make its share of their maps larger than the parent's.
pub fn show_fork(its_heaps: Heaps, parents: Heaps, private: Int) -> Bool {
  var excess = 0
  for address, heap in its_heaps {
    parents_share = parents.get(address)?.share else 0
    excess += min(max(heap.share - parents_share, 0), heap.unpaid)
  }

  excess > private
}

// Returns the most that the process could be sharing with nobody but its forks.
pub fn kept(its_heaps: Heaps, parents: Heaps, users: Users) -> Int {
  var total = 0
  for address, heap in its_heaps { total += heap.kept(parents.get(address) else Heap {}, users) }
  total
}

fn Heap.kept(self, parents: Heap, users: Users) -> Int {
  claim 0 <= result <= @unpaid

  // A process with no forks keeps nothing. One with forks keeps all of a map that the parent lacks
  // and that has no more users than they could be.
  claim if users.most < 2 { result == 0 }
  claim if users.most >= 2 and parents == Heap {} and @seen <= @share * users.most {
    result >= min(@seen, @unpaid)
  }

  // Nothing is kept of a map that the parent has too, if the whole program uses it or no fork was
  // missed.
  claim if parents.seen >= @seen and @share * users.program <= @seen { result == 0 }
  claim if parents.seen >= @seen and users.are_all_read { result == 0 }

  if users.most < 2 { return 0 }
  rewritten = if users.are_all_read { 0 } else { @rewritten(parents, users) }
  min(max(@added(parents, users.most), rewritten), @unpaid)
}

// Returns the pages that the parent lacks, unless they have more users than its forks explain. Then
// the parent has only released them, and other workers have them too.
fn Heap.added(self, parents: Heap, most_users: Size) -> Int {
  (pages, share) = (@seen - parents.seen, @share - parents.share)

  // The kernel rounds a share down, so this allows a KiB and half a user more.
  if 2 * pages <= (share + 1) * (2 * most_users + 1) { max(pages, 0) } else { 0 }
}

// Its own pages may also lie among inherited ones, where only its larger share gives them away.
// Where all of its forks were read, their shares already have.
fn Heap.rewritten(self, parents: Heap, users: Users) -> Int {
  everyone = users.program - Int(parents.seen == 0)
  team = min(users.likely, everyone - 1)
  if team < 2 { return 0 }
  footprint.most_kept(team * @share, team * @seen, Size(team), Size(everyone))
}
