// The lemmas behind the budget for a number of workers.
part of forecast

spec fn above(charges: [Int], level: Int) -> Int { charges.sum(amount => max(amount - level, 0)) }

proof fn charges_are_the_workers(charges: [Int], children: [Child], each_worker: Int) {
  spec unsorted =
    children.filter(child => child.is_running_worker()).map(child => charge(child, each_worker))

  require is_permutation(charges, unsorted)

  claim charges.size == running_count(children)
    and charges.sum() == set_aside(children, each_worker)
  claim every amount in charges { amount >= each_worker }
  claim every level: Int {
    if level >= each_worker { above(charges, level) == excess(children, level) }
  }
}

proof fn largest_are_bounded(charges: [Int], count: Int, level: Int) {
  require 0 <= count <= charges.size

  spec first = charges.size - count
  claim charges[first..].sum() <= count * level + above(charges, level)
  claim if (every at in 0..first { charges[at] <= level })
      and (every at in first..charges.size { charges[at] >= level }) {
    charges[first..].sum() == count * level + above(charges, level)
  }

  if count > 0 {
    largest_are_bounded(charges[..charges.size - 1], count - 1, level)
  }
}

proof fn fit_just_if_paid_for(end: Estimate, count: Int) {
  require count >= 1, end.each >= 1
  require end.more >= 0, (end.more + 1) * end.each > end.room
  require end.more == 0 or end.more * end.each <= end.room

  claim (end.more >= count) == (count * end.each <= end.room)
}

spec fn is_as_dear(end: Estimate, other: Estimate) -> Bool {
  end.each >= other.each >= 0
    and end.once.total() + end.services >= other.once.total() + other.services
}

spec fn exceeds_as_much(children: [Child], others: [Child]) -> Bool {
  every level: Int { excess(children, level) >= excess(others, level) }
}

proof fn dearer_needs_more(
  end: Estimate,
  children: [Child],
  count: WorkerCount,
  dearer: Estimate,
  others: [Child],
  larger: WorkerCount,
) {
  require count <= larger, is_as_dear(dearer, end), exceeds_as_much(others, children)

  claim end.allowance(children, count) <= dearer.allowance(others, larger)
}

proof fn dearer_range_needs_more(ends: Range, children: [Child], dearer: Range, others: [Child]) {
  require is_as_dear(dearer.cautious, ends.cautious), is_as_dear(dearer.hopeful, ends.hopeful)
  require exceeds_as_much(others, children)

  claim every count: WorkerCount {
    ends.cautious.allowance(children, count) <= dearer.cautious.allowance(others, count)
      and ends.hopeful.allowance(children, count) <= dearer.hopeful.allowance(others, count)
  }
}

proof fn larger_workers_exceed_more(before: [Child], after: [Child]) {
  require before.size == after.size
  require every at, child in before {
    child.track.peak <= after[at].track.peak
      and child.is_running_worker() == after[at].is_running_worker()
  }

  claim exceeds_as_much(after, before)

  if before.size > 0 {
    larger_workers_exceed_more(before[..before.size - 1], after[..before.size - 1])
  }
}

proof fn extras_add_to_excess(before: [Child], after: [Child], extras: [Identity]) {
  spec kept = others_than(after, extras)

  require kept.size == before.size
  require every at, child in before {
    child.track == kept[at].track and child.is_service == kept[at].is_service
  }

  claim exceeds_as_much(after, before)
}
