// Decides which shared memory segments are one worker's, so that each new worker will need one too.
import ./footprint { Footprint, Region }

pub type Role =
  | parent
  | worker
  | gap  // A worker that wasn't read in full, so it may map more than its footprint shows.

// The parent, or a worker with its helpers.
pub data Holder { role: Role, footprint: Footprint }

// How the family uses one segment. Workers go by their positions in the family.
type Usage {
  size: Int = 0,
  has_swap: Bool = false,
  is_mapped_by_parent: Bool = false,
  mappers: List<Size> = [],
  touchers: List<Size> = [],  // Those with a page of it in memory.
}

// Returns the position of each segment's worker, for those that have one. The workers have to be in
// order of age, oldest first.
pub fn of_segments(family: [Holder]) -> Map<Text, Size> {
  usages = usages_in(family)
  var owners = Map<Text, Size>()
  for object, usage in usages {
    if usage.sole_worker() is some(worker) { owners[object] = worker }
  }

  deal_out_swapped(usages, edit owners)

  // If all the workers map a segment and only one has any, that one has just been first to use it.
  if Set.of(owners.values()).size == 1 {
    inspected = family.count(holder => holder.role is :worker)
    owners.retain((object, _) => {
      usage = usages.get(object) else panic("only a segment has an owner")
      is_mapped_by_all = usage.mappers.count(at => family[at].role is :worker) == inspected
      has_one_member = usage.mappers.size == 1 and not usage.is_mapped_by_parent
      has_one_member or not is_mapped_by_all
    })
  }

  owners
}

fn usages_in(family: [Holder]) -> Map<Text, Usage> {
  var usages = Map<Text, Usage>()
  for holder in family {
    for object, region in holder.footprint.regions {
      if region.backing is :segment and not usages.has(object) { usages[object] = Usage {} }
    }
  }

  // A member that maps a private copy of a segment sees it as a file, but uses its pages too.
  for at, holder in family {
    for object, region in holder.footprint.regions {
      if edit usages.get(object) is some(usage) { usage.add(region, holder.role, at) }
    }
  }

  usages
}

fn Usage.add(edit self, region: Region, role: Role, at: Size) {
  @size = max(@size, region.size)
  if region.swapped > 0 { @has_swap = true }
  if role is :parent {
    @is_mapped_by_parent = true
  } else {
    @mappers.push(at)
    if region.is_touched() { @touchers.push(at) }
  }
}

fn Usage.sole_worker(self) -> Size? {
  if @mappers.size == 1 { return @mappers[0] }
  if @touchers.size == 1 { @touchers[0] } else { none }
}

// Swap leaves no trace of who had touched a page, so any of the workers that map this may have.
fn Usage.is_hidden_by_swap(self) -> Bool {
  @has_swap and @touchers.is_empty() and @mappers.size > 1
}

// Workers' buffers come in sets of one size. So a segment that swap hides is taken for a worker's
// if there's another like it, and goes to whichever of its workers has the fewest. In a tie that's
// the oldest, since a newborn would keep it out of the average.
fn deal_out_swapped(usages: Map<Text, Usage>, edit owners: Map<Text, Size>) {
  var set_sizes = Map<Int, Int>(), held = Map<(Size, Int), Int>()
  for object, usage in usages {
    if owners.has(object) or usage.is_hidden_by_swap() { set_sizes.increment(usage.size) }
    if owners.get(object) is some(worker) { held.increment((worker, usage.size)) }
  }

  for object, usage in usages {
    if not usage.is_hidden_by_swap() or set_sizes.get(usage.size) == 1 { continue }
    worker = usage.mappers.min_by(at => held.get((at, usage.size)) else 0)
      else panic("several workers map it")
    owners[object] = worker
    held.increment((worker, usage.size))
  }
}
