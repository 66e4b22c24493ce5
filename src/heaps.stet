// Notes the pages of one process that a fork has left shared. forks.stet works out whose they are.
// Every amount is in KiB.
import ./smaps { Mapping }
import ./units { Total }

// The pages of one map that a fork has left shared, in memory or in swap.
pub data Heap {
  seen: Total = 0,
  share: Total = 0,
  unpaid: Total = 0,  // The anonymous ones that aren't in the process's own part already.
}

// By address, since a fork leaves each map where it was.
pub type Heaps = Map<Size, Heap>

pub fn of_process(mappings: [Mapping]) -> Heaps {
  var found = Heaps()
  for mapping in mappings {
    if mapping.is_shared { continue }
    others_swap = mapping.swap - mapping.swap_share
    unpaid = max(mapping.anonymous - mapping.private, 0) + others_swap
    if unpaid == 0 { continue }

    // Its share of a swapped page is never more than all the others' shares.
    swap_share = min(mapping.swap_share, others_swap)
    found[mapping.address] = Heap {
      seen: mapping.shared + others_swap + swap_share,
      share: mapping.share + swap_share,
      unpaid,
    }
  }

  found
}

// Pages that were written in private copies of a file, and that a fork has left shared.
pub data Copies {
  pages: Total = 0,
  share: Total = 0,  // These two are as in a Region, for the mappings that have such pages.
  seen: Total = 0,
}

pub fn Copies.add(edit self, other: Copies) {
  @pages += other.pages
  @share += other.share
  @seen += other.seen
}

pub fn copies_by_file(mappings: [Mapping]) -> Map<Text, Copies> {
  var found = Map<Text, Copies>()
  for mapping in mappings {
    pages = mapping.anonymous - mapping.private
    if mapping.backing is :anonymous or mapping.is_shared or pages <= 0 { continue }
    seen = mapping.shared + mapping.shared_huge
    found.get_or_insert(mapping.object, Copies {}).add(Copies { pages, share: mapping.share, seen })
  }

  found
}
