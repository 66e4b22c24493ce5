// Ties each segment's Usage to the family that it was gathered from.
part of owners

spec fn has_two_owners(owners: Map<Text, Size>) -> Bool {
  any _, worker in owners { has_other_owner(owners, worker) }
}

spec fn are_usages_of(usages: Map<Text, Usage>, family: [Holder]) -> Bool {
  (every object: Text { usages.has(object) == is_segment(family, object) })
    and every object, usage in usages { describes(usage, family, object) }
}

spec fn describes(usage: Usage, family: [Holder], object: Text) -> Bool {
  opaque

  usage.size == size_of(family, object)
    and usage.has_swap == (any holder in family {
      holder.footprint.regions.get(object) is some(view) and view.swapped > 0
    })
    and usage.mappers.size == family.count(holder => is_worker_with(holder, object))
    and usage.inspected_mappers
      == family.count(holder => holder.role is :worker and holder.footprint.regions.has(object))
    and usage.is_mapped_by_host
      == (family.count(holder => holder.role.is_host() and holder.footprint.regions.has(object))
        > 0)
    and usage.mappers.all_distinct(at => at)
    and usage.touchers.all_distinct(at => at)
    and (every at in usage.mappers { at < family.size and is_worker_with(family[at], object) })
    and (every at in usage.touchers { at < family.size and is_worker_using(family[at], object) })
    and (every at, holder in family {
      if is_worker_with(holder, object) { usage.mappers.has(at) }
    })
    and (every at, holder in family {
      if is_worker_using(holder, object) { usage.touchers.has(at) }
    })
}

spec fn has_added(usage: Usage, was: Usage, holder: Holder, at: Size, object: Text) -> Bool {
  view = holder.footprint.regions.get(object) else return usage == was
  usage.size == max(was.size, view.size)
    and usage.has_swap == (was.has_swap or view.swapped > 0)
    and usage.is_mapped_by_host == (was.is_mapped_by_host or holder.role.is_host())
    and usage.inspected_mappers == was.inspected_mappers + Int(holder.role is :worker)
    and usage.mappers
      == (if is_worker_with(holder, object) { was.mappers + [at] } else { was.mappers })
    and usage.touchers
      == (if is_worker_using(holder, object) { was.touchers + [at] } else { was.touchers })
}

proof fn one_more_holder(was: Usage, usage: Usage, done: [Holder], holder: Holder, object: Text) {
  require done.size <= 1 << 48
  require describes(was, done, object), has_added(usage, was, holder, done.size, object)

  claim describes(usage, done + [holder], object)
}

spec fn is_candidate(usage: Usage) -> Bool {
  usage.sole_worker() is not none or usage.is_hidden_by_swap()
}

spec fn is_dealt(usages: Map<Text, Usage>, object: Text) -> Bool {
  usages.get(object) is some(usage) and usage.is_hidden_by_swap() and any name, other in usages {
    name != object and other.size == usage.size and is_candidate(other)
  }
}

spec fn tells(usage: Usage, family: [Holder], object: Text) -> Bool {
  usage.size == size_of(family, object)
    and usage.mappers.all_distinct(at => at)
    and (every at in usage.mappers { at < family.size and is_worker_with(family[at], object) })
    and (if usage.sole_worker() is some(worker) {
      is_sole_user(family, worker, object)
    } else {
      true
    })
    and (every worker in 0..family.size {
      if is_sole_user(family, worker, object) { usage.sole_worker() == worker }
    })
    and usage.is_hidden_by_swap() == is_hidden(family, object)
    and (not is_candidate(usage)
      or usage.looks_common(family.count(holder => holder.role is :worker))
        == looks_common(family, object))
}

proof fn usage_tells(usage: Usage, family: [Holder], object: Text) {
  require describes(usage, family, object), is_segment(family, object)

  claim tells(usage, family, object)

  prove if usage.mappers.size > 1 { usage.mappers[0] != usage.mappers[1] }
  prove if usage.touchers.size > 1 { usage.touchers[0] != usage.touchers[1] }
  prove if usage.sole_worker() is some(worker) { is_sole_user(family, worker, object) }

  prove usage.is_hidden_by_swap() == is_hidden(family, object)

  counts_of_mappers(family, object)
  prove if is_candidate(usage) { usage.mappers.size > 0 }
}

proof fn counts_of_mappers(family: [Holder], object: Text) {
  claim family.count(holder => holder.footprint.regions.has(object))
    == family.count(holder => is_worker_with(holder, object))
      + family.count(holder => holder.role.is_host() and holder.footprint.regions.has(object))
  claim family.count(holder => holder.role is :worker and holder.footprint.regions.has(object))
    <= family.count(holder => holder.role is :worker)
  claim (family.count(holder => holder.role is :worker and holder.footprint.regions.has(object))
      == family.count(holder => holder.role is :worker))
    == every holder in family {
      holder.role is not :worker or holder.footprint.regions.has(object)
    }

  if family.size > 0 { counts_of_mappers(family[..family.size - 1], object) }
}

proof fn usages_tell(usages: Map<Text, Usage>, family: [Holder]) {
  require are_usages_of(usages, family)

  claim every object, usage in usages { tells(usage, family, object) }
  claim every object: Text { is_dealt(usages, object) == is_in_hidden_set(family, object) }

  prove every object, usage in usages { tells(usage, family, object) } by {
    usage_tells(usage, family, object)
  }
}

spec fn counts_held(
  held: Map<(Size, Int), Int>,
  usages: Map<Text, Usage>,
  owners: Map<Text, Size>,
) -> Bool {
  (every key, count in held {
    count > 0 and any name, one in usages { owners.get(name) == key.0 and one.size == key.1 }
  })
    and every name, one in usages {
      if owners.get(name) is some(worker) { held.has((worker, one.size)) }
    }
}
