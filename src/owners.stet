// Decides which shared memory segments are one worker's, so that each new worker will need one too.
part buffers, proofs/owners

import ./footprint { Footprint, Region }
import ./tally

pub type Role =
  | parent
  | service
  | worker
  | gap  // A worker that wasn't read in full, so it may map more than its footprint shows.

// The parent and the services are the hosts. Their maps never make a segment common to workers.
pub fn Role.is_host(self) -> Bool { self is :parent | :service }

// The parent, or a child with its helpers.
pub data Holder { role: Role, footprint: Footprint }

// How the family uses one segment. Workers go by their positions in the family.
type Usage {
  size: Int = 0,
  has_swap: Bool = false,
  is_mapped_by_host: Bool = false,
  mappers: List<Size> = [],
  inspected_mappers: Int = 0,
  touchers: List<Size> = [],  // Those with a page of it in memory.
}

// Returns the position of each segment's worker, for those that have one. The workers have to be in
// order of age, oldest first.
pub fn of_segments(family: [Holder]) -> Map<Text, Size> {
  // No worker is given a file, a segment that it doesn't map, or one that another worker has
  // touched.
  claim every object, worker in result {
    worker < family.size
      and is_segment(family, object)
      and is_worker_with(family[worker], object)
      and every at, other in family { at == worker or not is_worker_using(other, object) }
  }

  // It's given only one that's plainly its own, or one of a set that swap hides.
  claim every object, worker in result {
    is_sole_user(family, worker, object) or is_in_hidden_set(family, object)
  }

  // It's given every such segment, unless it may just have been the first to use a common one.
  claim every object: Text {
    every worker in 0..family.size {
      if is_sole_user(family, worker, object) {
        (result.get(object) == worker)
          == (not looks_common(family, object) or has_other_owner(result, worker))
      }
    }
  }

  // So two workers that each have a buffer both pay for theirs, whoever maps them.
  claim every one in 0..family.size {
    every object: Text {
      if is_sole_user(family, one, object) and has_other_sole_user(family, one) {
        result.get(object) == one
      }
    }
  }

  claim every object: Text {
    if is_in_hidden_set(family, object) { result.has(object) }
  }

  usages = usages_in(family)
  var owners = sole_workers(usages)
  proof usages_tell(usages, family)
  deal_out_swapped(usages, edit owners)
  spec all = owners
  prove every object: Text {
    every worker in 0..family.size {
      if is_sole_user(family, worker, object) { all.get(object) == worker }
    }
  }

  prove every object, worker in all {
    worker < family.size
      and is_worker_with(family[worker], object)
      and (is_sole_user(family, worker, object) or is_in_hidden_set(family, object))
  }

  prove every object: Text {
    if is_in_hidden_set(family, object) { all.has(object) and has_two_owners(all) }
  }

  // If all the workers map a segment and only one has any, that one has just been first to use it.
  if has_one_owner(owners) {
    inspected = family.count(holder => holder.role is :worker)
    owners.retain((object, _) => {
      usage = usages.get(object) else panic("only a segment has an owner")
      not usage.looks_common(inspected)
    })

    prove every object: Text {
      owners.get(object) == if looks_common(family, object) { none } else { all.get(object) }
    }
  }

  owners
}

fn sole_workers(usages: Map<Text, Usage>) -> Map<Text, Size> {
  claim every object: Text { result.get(object) == usages.get(object)?.sole_worker() }

  var owners = Map<Text, Size>()
  for object, usage in usages {
    if usage.sole_worker() is some(worker) { owners[object] = worker }
  }

  owners
}

fn has_one_owner(owners: Map<Text, Size>) -> Bool {
  claim result == not has_two_owners(owners)

  owners.all((_, worker) => worker == owners.value_at(0))
}

fn Usage.looks_common(self, inspected: Int) -> Bool {
  is_mapped_by_all = @inspected_mappers == inspected
  has_one_member = @mappers.size == 1 and not @is_mapped_by_host
  is_mapped_by_all and not has_one_member
}

fn usages_in(family: [Holder]) -> Map<Text, Usage> {
  claim are_usages_of(result, family)

  var usages = Map<Text, Usage>()
  for at, holder in family {
    invariant every object: Text {
      usages.get(object) == if is_segment(family[..at], object) { Usage {} } else { none }
    }

    for object, region in holder.footprint.regions {
      if region.backing is :segment and not usages.has(object) { usages[object] = Usage {} }
    }
  }

  // A member that maps a private copy of a segment sees it as a file, but uses its pages too.
  for at, holder in family {
    invariant every object: Text { usages.has(object) == is_segment(family, object) }
    invariant every object, usage in usages { describes(usage, family[..at], object) }

    spec before = usages
    add_holder(edit usages, holder, at)
    prove every object, usage in usages { describes(usage, family[..at + 1], object) } by {
      if before.get(object) is some(was) {
        one_more_holder(was, usage, family[..at], holder, object)
      }

      prove family[..at] + [holder] == family[..at + 1]
    }
  }

  usages
}

fn add_holder(edit usages: Map<Text, Usage>, holder: Holder, at: Size) {
  claim every object: Text { usages.has(object) == (old usages).has(object) }
  claim every object, usage in usages {
    (old usages).get(object) is some(was) and has_added(usage, was, holder, at, object)
  }

  for object, region in holder.footprint.regions {
    invariant every name: Text { usages.has(name) == (old usages).has(name) }
    invariant every name, usage in usages {
      (old usages).get(name) is some(was)
        and if _rest.has(name) { usage == was } else { has_added(usage, was, holder, at, name) }
    }

    if edit usages.get(object) is some(usage) { usage.add(region, holder.role, at) }
  }
}

fn Usage.add(edit self, region: Region, role: Role, at: Size) {
  @size = max(@size, region.size)
  if region.swapped > 0 { @has_swap = true }
  if role.is_host() {
    @is_mapped_by_host = true
  } else {
    @mappers.push(at)
    if role is :worker { @inspected_mappers += 1 }
    if region.is_touched() { @touchers.push(at) }
  }
}

fn Usage.sole_worker(self) -> Size? {
  if @mappers.size == 1 { return @mappers[0] }
  if @touchers.size == 1 { @touchers[0] } else { none }
}

// Swap leaves no trace of who had touched a page, so any of the workers that map this may have.
fn Usage.is_hidden_by_swap(self) -> Bool {
  @has_swap and @touchers.is_empty() and @mappers.size > 1
}

// Workers' buffers come in sets of one size. So a segment that swap hides is taken for a worker's
// if there's another like it, and goes to whichever of its workers has the fewest. In a tie that's
// the oldest, since a newborn would keep it out of the average.
fn deal_out_swapped(usages: Map<Text, Usage>, edit owners: Map<Text, Size>) {
  proved require every object: Text { owners.get(object) == usages.get(object)?.sole_worker() }
  proved require every _, usage in usages { usage.mappers.all_distinct(at => at) }
  claim every object: Text {
    if usages.get(object) is some(usage) and is_dealt(usages, object) {
      owners.get(object) is some(worker) and usage.mappers.has(worker) and has_two_owners(owners)
    } else {
      owners.get(object) == (old owners).get(object)
    }
  }

  set_sizes = count_sets(usages)
  var held = count_held(usages, owners)
  for object, usage in usages {
    invariant counts_held(held, usages, owners)
    invariant every name: Text {
      if usages.get(name) is some(dealt) and is_dealt(usages, name) and not _rest.has(name) {
        owners.get(name) is some(worker) and dealt.mappers.has(worker)
      } else {
        owners.get(name) == (old owners).get(name)
      }
    }

    invariant every name, dealt in usages {
      every other, like in usages {
        if is_dealt(usages, name)
            and owners.has(name)
            and owners.has(other)
            and name != other
            and dealt.size == like.size {
          has_two_owners(owners)
        }
      }
    }

    if not usage.is_hidden_by_swap() or set_sizes.get(usage.size) == 1 { continue }
    prove is_dealt(usages, object) and not owners.has(object)
    worker = usage.mappers.min_by(at => held.get((at, usage.size)) else 0)
      else panic("several workers map it")
    spec before = owners
    prove usage.mappers[0] != usage.mappers[1]
    prove every other, like in usages {
      if like.size == usage.size and owners.get(other) == worker {
        (held.get((usage.mappers[0], usage.size)) else 0) > 0
          and (held.get((usage.mappers[1], usage.size)) else 0) > 0
          and has_two_owners(owners)
      }
    }

    owners[object] = worker
    held.increment((worker, usage.size))
    prove if has_two_owners(before) { has_two_owners(owners) }
    prove every other, like in usages {
      if like.size == usage.size and before.has(other) { has_two_owners(owners) }
    }
  }

  prove every name, dealt in usages {
    every other, like in usages {
      if is_dealt(usages, name)
          and name != other
          and like.size == dealt.size
          and is_candidate(like) {
        owners.has(other)
      }
    }
  }
}

// Counts the segments of each size that are a worker's, or that swap hides.
fn count_sets(usages: Map<Text, Usage>) -> Map<Int, Int> {
  claim every object, usage in usages {
    if usage.is_hidden_by_swap() {
      (result.get(usage.size) == 1) == not is_dealt(usages, object)
    }
  }

  var counts = Map<Int, Int>()
  for _, usage in usages {
    invariant every size, count in counts {
      count >= 1 and any name, one in usages {
        not _rest.has(name) and is_candidate(one) and one.size == size
      }
    }

    invariant every name, one in usages {
      if not _rest.has(name) and is_candidate(one) {
        counts.get(one.size) is some(count)
          and (count > 1) == any other, like in usages {
            other != name and not _rest.has(other) and is_candidate(like) and like.size == one.size
          }
      }
    }

    if usage.sole_worker() is not none or usage.is_hidden_by_swap() { counts.increment(usage.size) }
  }

  counts
}

// Counts the segments of each size that each worker has.
fn count_held(usages: Map<Text, Usage>, owners: Map<Text, Size>) -> Map<(Size, Int), Int> {
  claim counts_held(result, usages, owners)

  var held = Map<(Size, Int), Int>()
  for object, usage in usages {
    invariant every key, count in held {
      count > 0 and any name, one in usages { owners.get(name) == key.0 and one.size == key.1 }
    }

    invariant every name, one in usages {
      if not _rest.has(name) and owners.get(name) is some(worker) { held.has((worker, one.size)) }
    }

    if owners.get(object) is some(worker) { held.increment((worker, usage.size)) }
  }

  held
}

// A member that maps a private copy of a segment sees it as a file.
pub spec fn is_segment(family: [Holder], object: Text) -> Bool {
  any holder in family {
    holder.footprint.regions.get(object) is some(view) and view.backing is :segment
  }
}

pub spec fn is_worker_with(holder: Holder, object: Text) -> Bool {
  not holder.role.is_host() and holder.footprint.regions.has(object)
}

// It has a page of the object in memory.
pub spec fn is_worker_using(holder: Holder, object: Text) -> Bool {
  not holder.role.is_host()
    and holder.footprint.regions.get(object) is some(view)
    and (view.lone > 0 or view.seen > 0)
}

// No other worker maps the segment, or this is the only one that has touched it.
pub spec fn is_sole_user(family: [Holder], worker: Int, object: Text) -> Bool {
  0 <= worker < family.size
    and is_segment(family, object)
    and ((every at, holder in family { is_worker_with(holder, object) == (at == worker) })
      or (every at, holder in family { is_worker_using(holder, object) == (at == worker) }))
}

// Every inspected worker maps it, and it has more than one member.
pub spec fn looks_common(family: [Holder], object: Text) -> Bool {
  (every holder in family {
    holder.role is not :worker or holder.footprint.regions.has(object)
  }) and family.count(holder => holder.footprint.regions.has(object)) > 1
}

pub spec fn has_other_sole_user(family: [Holder], worker: Int) -> Bool {
  any other in 0..family.size {
    other != worker and any object: Text { is_sole_user(family, other, object) }
  }
}

spec fn has_other_owner(owners: Map<Text, Size>, worker: Int) -> Bool {
  any _, other in owners { other != worker }
}

// Several workers map it, some of it is in swap, and none of them has a page of it in memory.
spec fn is_hidden(family: [Holder], object: Text) -> Bool {
  is_segment(family, object)
    and family.count(holder => is_worker_with(holder, object)) > 1
    and (any holder in family {
      holder.footprint.regions.get(object) is some(view) and view.swapped > 0
    })
    and every holder in family { not is_worker_using(holder, object) }
}

// It's hidden, and another segment of its size is a worker's or is hidden too.
spec fn is_in_hidden_set(family: [Holder], object: Text) -> Bool {
  is_hidden(family, object) and any other: Text {
    other != object
      and size_of(family, other) == size_of(family, object)
      and (is_hidden(family, other)
        or any worker in 0..family.size { is_sole_user(family, worker, other) })
  }
}

spec fn size_of(family: [Holder], object: Text) -> Int {
  tally.most(family.map(holder => if holder.footprint.regions.get(object) is some(view) {
    Int(view.size)
  } else {
    0
  }))
}
