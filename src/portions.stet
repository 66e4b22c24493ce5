// Takes a family's footprints through the passes that divide its memory. Every amount is in KiB.
import ./accounts
import ./filling
import ./owners { Holder }
import ./slices

// What one member adds to the family.
pub data Portion {
  private: Int,
  swapped: Int,   // The part of that which is in swap.
  unfilled: Int,  // What it would add if its buffers filled.
}

pub data Portions {
  parent: Portion,
  children: List<Portion>,  // In the order that they were given.
  inherited: Int,           // These four are paid for once.
  files: Int,
  segments: Int,
  unfilled: Int,
}

// The children have to be in order of age, oldest first.
pub fn of_family(take parent: Holder, take children: List<Holder>) -> Portions {
  // The passes take one list, and know the parent by its role.
  var holders = children
  parents_place = holders.size
  holders.push(parent)

  // This comes first, since it settles which views are of buffers, and only those can be sliced.
  owners.mark_buffer_files(edit holders)

  // These two correct what the kernel reports of slices, which it counts by maps and not by who
  // needs them. One changes only workers' views and the other only hosts', so either can go first.
  slices.share_swap(edit holders)
  slices.gather_hosts_pages(edit holders)

  // Dividing cuts the slices out, and hands them the hosts' lone pages. So the pages that may only
  // lie beside the slices have to be counted now, while the hosts' views still have them.
  beside_slices = filling.beside_slices(holders)
  divided = accounts.divide(holders)

  var all = List.filled_by(divided.charges.size, at => Portion {
    private: divided.charges[at].private,
    swapped: divided.charges[at].swapped,
    unfilled: divided.rooms[at],
  })

  parents_portion = all.remove(parents_place)
  Portions {
    parent: parents_portion,
    children: all,
    inherited: divided.inherited + divided.inherited_swap,
    files: divided.files,
    segments: divided.segments,
    unfilled: divided.unfilled + beside_slices,
  }
}
