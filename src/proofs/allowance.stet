// The lemmas behind the budget for a number of workers.
part of forecast

spec fn above(charges: [Int], level: Int) -> Int { charges.sum(amount => max(amount - level, 0)) }

proof fn charges_are_the_workers(charges: [Int], children: [Child], each_worker: Int) {
  spec unsorted =
    children.filter(child => child.is_running_worker()).map(child => charge(child, each_worker))

  require is_permutation(charges, unsorted)

  claim charges.size == running_count(children)
    and charges.sum() == set_aside(children, each_worker)
  claim every amount in charges { amount >= each_worker }
  claim every level: Int {
    if level >= each_worker { above(charges, level) == excess(children, level) }
  }

  prove every level: Int {
    if level >= each_worker { above(charges, level) == excess(children, level) }
  } by {
    permutation_sum(charges, unsorted, amount => max(amount - level, 0))
  }
}

proof fn largest_are_bounded(charges: [Int], count: Int, level: Int) {
  require 0 <= count <= charges.size

  spec first = charges.size - count
  claim charges[first..].sum() <= count * level + above(charges, level)
  claim if (every at in 0..first { charges[at] <= level })
      and (every at in first..charges.size { charges[at] >= level }) {
    charges[first..].sum() == count * level + above(charges, level)
  }

  if count > 0 {
    largest_are_bounded(charges[..charges.size - 1], count - 1, level)
  }
}

proof fn fit_just_if_paid_for(end: Estimate, count: Int) {
  require count >= 1, end.each >= 1
  require end.more >= 0, (end.more + 1) * end.each > end.room
  require end.more == 0 or end.more * end.each <= end.room

  claim (end.more >= count) == (count * end.each <= end.room)
}

proof fn dearer_needs_more(
  end: Estimate,
  children: [Child],
  count: WorkerCount,
  dearer: Estimate,
  others: [Child],
  larger: WorkerCount,
) {
  require count <= larger, 0 <= end.each <= dearer.each
  require end.once.total() + end.services <= dearer.once.total() + dearer.services
  require every level: Int { excess(children, level) <= excess(others, level) }

  claim end.allowance(children, count) <= dearer.allowance(others, larger)
}
