// Sorts one process's memory into what's surely its own, and what depends on who else maps it.
// Every amount is in KiB.
import ./smaps { Backing, Mapping }
import ./units { Kib }

// A process's view of one file or segment.
pub data Region {
  backing: Backing,
  offset: Size,  // Where its first mapping of the object starts.
  size: Int = 0,
  lone: Int = 0,     // The object's pages that nobody else has touched so far.
  share: Int = 0,    // Its proportional share of the pages that others use too.
  seen: Int = 0,     // Those same pages, counted in full.
  swapped: Int = 0,  // The object's pages in swap, which each of its users reports in full.
}

// Says whether the process has any of the object's pages in memory.
pub fn Region.is_touched(self) -> Bool { @lone + @seen > 0 }

pub data Footprint {
  resident: Int = 0,         // What ps and top would show.
  own: Int = 0,              // Its private pages, wherever they are, and its page tables.
  swapped: Int = 0,          // The part of `own` that's in swap.
  inherited_share: Int = 0,  // Anonymous pages that a fork left shared, as in a Region.
  inherited_seen: Int = 0,
  others_swap: Int = 0,  // Other processes' shares of its anonymous pages in swap.
  regions: Map<Text, Region> = Map(),
}

// /proc doesn't say which swapped pages are shared, so this returns the most that could be. Its own
// share of one is never more than all the others' shares.
pub fn Footprint.most_shared_swap(self) -> Int { @others_swap + min(@others_swap, @swapped) }

// Returns the part of a mapping that another worker would need its own copy of.
pub fn own_part(mapping: Mapping) -> Int {
  // Anonymous memory costs the same whether it's resident or swapped out.
  claim if mapping.backing is :anonymous {
    result == mapping.private + mapping.private_huge + mapping.swap_share
  }

  claim result >= mapping.swap_share

  // No resident page that another process uses is in it.
  claim result <= mapping.private + mapping.private_huge + mapping.swap_share

  // A page that the process alone has written in its copy of a file is both private and anonymous.
  // However many of those there are, all are in it.
  spec is_copy = mapping.backing is not :anonymous and not mapping.is_shared
  claim every written: Kib {
    if is_copy and written <= mapping.private and written <= mapping.anonymous {
      result >= written + mapping.private_huge + mapping.swap_share
    }
  }

  // Being the first to read a file, or to touch a segment, doesn't make its pages a process's own.
  claim if is_copy {
    result <= mapping.anonymous + mapping.private_huge + mapping.swap_share
  }

  claim if mapping.backing is not :anonymous and mapping.is_shared { result == mapping.swap_share }

  mapping.private + mapping.private_huge - lone_part(mapping) + mapping.swap_share
}

// The kernel calls a page private if just one process has touched it, even in a file or a segment
// that the whole family maps. Returns those pages, which still belong to the object.
fn lone_part(mapping: Mapping) -> Int {
  if mapping.backing is :anonymous { return 0 }
  if mapping.is_shared { return mapping.private + mapping.private_huge }

  // The kernel doesn't say how many of the written copies are private, so all may be.
  mapping.private - min(mapping.private, mapping.anonymous)
}

pub fn of_process(mappings: [Mapping], page_tables: Kib) -> Footprint {
  var footprint = Footprint { own: page_tables }
  for mapping in mappings { footprint.add(mapping) }
  footprint
}

fn Footprint.add(edit self, mapping: Mapping) {
  @resident += mapping.private + mapping.shared
  @own += own_part(mapping)
  @swapped += mapping.swap_share
  seen = mapping.shared + mapping.shared_huge
  if mapping.backing is :anonymous {
    @inherited_share += mapping.share
    @inherited_seen += seen
    @others_swap += mapping.swap - mapping.swap_share
    return
  }

  edit region = @regions.get_or_insert_by(mapping.object, () => Region {
    backing: mapping.backing,
    offset: mapping.offset,
  })

  if mapping.backing is :segment { region.backing = :segment }
  region.size += mapping.size
  region.lone += lone_part(mapping)
  region.share += mapping.share
  region.seen += seen
  region.swapped += mapping.swap - mapping.swap_share
}

// Returns the footprint of a worker together with the helpers that it has started. `family_size`
// counts every process in the family, including these and the parent.
pub fn with_helpers(take worker: Footprint, helpers: [Footprint], family_size: Size) -> Footprint {
  require family_size > helpers.size + 1

  kept = kept_among_themselves(worker, helpers, family_size)
  var whole = worker
  for helper in helpers {
    whole.resident += helper.resident
    whole.own += helper.own
    whole.swapped += helper.swapped
    whole.inherited_share += helper.inherited_share
    whole.others_swap = max(whole.others_swap, helper.others_swap)
    for object, region in helper.regions {
      blank = Region { backing: region.backing, offset: region.offset }
      whole.regions.get_or_insert(object, blank).merge(region)
    }
  }

  whole.own += kept
  whole.inherited_share -= kept
  whole.inherited_seen = max(whole.inherited_seen - kept, 0)
  whole
}

// A worker that forks makes its whole heap look shared, though each new worker will need such a
// heap. /proc doesn't say who shares a page, so this returns the most that only the worker and its
// helpers could be sharing. It's exact if the rest is shared by the whole family.
fn kept_among_themselves(worker: Footprint, helpers: [Footprint], family_size: Size) -> Int {
  require family_size > helpers.size + 1

  // Some helper uses each such page, and has as large a share of it as the worker has.
  helpers_share = helpers.sum(helper => helper.inherited_share)
  by_helpers = helpers_share + min(worker.inherited_share, helpers_share)

  // No page has more than `family_size` users, so none lowers `excess`. A page that they keep among
  // themselves raises it by at least the number of the other processes.
  share = worker.inherited_share + helpers_share
  seen = worker.inherited_seen + helpers.sum(helper => helper.inherited_seen)
  excess = max(share * family_size - seen, 0)
  min(by_helpers, excess.ceil_div(family_size - helpers.size - 1))
}

// Adds another process's view of the same object. Only lone pages and shares add up, since the
// other amounts count the same pages again.
pub fn Region.merge(edit self, other: Region) {
  if other.backing is :segment { @backing = :segment }
  @lone += other.lone
  @share += other.share
  @size = max(@size, other.size)
  @seen = max(@seen, other.seen)
  @swapped = max(@swapped, other.swapped)
}
