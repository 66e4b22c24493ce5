// Nothing flatters the forecast. Each rule here compares the answers for two recordings.
part of forecast

// Adding any number of newborns and gaps to a recording gets no number where there was none, and
// raises neither end. They may appear in any samples, in any order, and at any size.
// The one exception is where they've shown whose a lone worker's segment is.
pub proof fn newborns_and_gaps_never_help(
  samples: [Sample],
  with_extras: [Sample],
  extras: [Identity],
  budget: Kib,
  warm_up: Duration,
) {
  require samples.size > 0, with_extras.size == samples.size
  require every at, sample in samples {
    sample.workers == leaving_out(with_extras[at].workers, extras)
      and pays_as_much_once(with_extras[at], sample)
  }

  require evidence.parent_readings(with_extras, warm_up)
    == evidence.parent_readings(samples, warm_up)
  require every who in extras {
    not evidence.is_grown(evidence.sightings(evidence.all_sightings(with_extras), who), warm_up)
  }

  claim if of(with_extras, budget, warm_up).answer is :steady(found) {
    (of(samples, budget, warm_up).answer is :steady(without) and is_no_better(found, without))
      or (of(samples, budget, warm_up).answer is :lone_worker
        and has_smaller_segments(with_extras, samples))
  }

  spec (after, before) = (of(with_extras, budget, warm_up), of(samples, budget, warm_up))
  if after.answer is :steady(_) {
    same_tracks(samples, with_extras, extras, before.children, after.children, warm_up)
    extras_are_unsettled(after.children, with_extras, extras, warm_up)
    same_standings(samples, with_extras, extras, before.children, after.children, warm_up)
    extras_settle_no_doubt(samples, before.children, with_extras, after.children, extras)
    prove before.answer is :steady(_) | :lone_worker
    extras_raise_neither_end(samples, before.children, with_extras, after.children, extras, budget)
  }
}

// If no reading is lower and no sample pays less once, neither end is higher. It makes no
// difference how much of any of it is in swap, or what the resident sizes are.
pub proof fn more_memory_never_helps(
  samples: [Sample],
  heavier: [Sample],
  budget: Kib,
  warm_up: Duration,
) {
  require samples.size > 0, heavier.size == samples.size
  require every at, sample in samples {
    are_no_smaller(heavier[at].workers, sample.workers) and pays_as_much_once(heavier[at], sample)
  }

  claim if of(heavier, budget, warm_up).answer is :steady(found)
      and of(samples, budget, warm_up).answer is :steady(other) {
    is_no_better(found, other)
  }

  spec (after, before) = (of(heavier, budget, warm_up), of(samples, budget, warm_up))
  if after.answer is :steady(_) and before.answer is :steady(_) {
    larger_tracks(samples, heavier, before.children, after.children, warm_up)
    larger_workers_cost_more(before.children, after.children, cautious_cost(before.children))
    larger_workers_cost_more(before.children, after.children, hopeful_cost(before.children))
    higher_costs_never_help(samples, before.children, heavier, after.children, budget)
  }
}

// Moving members' private memory into swap or out of it changes nothing in the answer, whether
// that's a range or a refusal.
pub proof fn private_swap_changes_nothing(
  samples: [Sample],
  swapped: [Sample],
  budget: Kib,
  warm_up: Duration,
) {
  require samples.size > 0, swapped.size == samples.size
  require every at, sample in samples { differs_only_in_swap(swapped[at], sample) }

  claim of(swapped, budget, warm_up).answer == of(samples, budget, warm_up).answer

  spec (after, before) = (of(swapped, budget, warm_up), of(samples, budget, warm_up))
  same_parent_readings(samples, swapped, warm_up)
  larger_tracks(samples, swapped, before.children, after.children, warm_up)
  larger_tracks(swapped, samples, after.children, before.children, warm_up)
  prove every at, child in before.children {
    child.track.readings == after.children[at].track.readings
  }

  prove every at, child in before.children {
    child.track.warm_readings == after.children[at].track.warm_readings
  }

  prove every at, child in before.children {
    child.track.partial_readings == after.children[at].track.partial_readings
  }

  prove every at, child in before.children {
    (child.standing is :settled) == (after.children[at].standing is :settled)
  }

  prove every at, child in before.children {
    history.is_largest_settled(child, before.children)
      == history.is_largest_settled(after.children[at], after.children)
  }

  prove every at, child in before.children {
    (child.standing is :climbing) == (after.children[at].standing is :climbing)
  }

  swap_settles_no_doubt(samples, before.children, swapped, after.children)
  prove (after.answer is :steady(_)) == (before.answer is :steady(_))
  if before.answer is :steady(_) {
    larger_workers_cost_more(before.children, after.children, cautious_cost(before.children))
    larger_workers_cost_more(before.children, after.children, hopeful_cost(before.children))
    larger_workers_cost_more(after.children, before.children, cautious_cost(before.children))
    larger_workers_cost_more(after.children, before.children, hopeful_cost(before.children))
    prove largest_full_peak(before.children) == largest_full_peak(after.children)
    same_heaviest(samples, swapped, true)
    same_heaviest(samples, swapped, false)
    prove hopeful_cost(before.children) == hopeful_cost(after.children)
    spec (found, other) =
      (range(swapped, after.children, budget), range(samples, before.children, budget))
    prove found.cautious.room == other.cautious.room and found.cautious.each == other.cautious.each
    prove found.hopeful.room == other.hopeful.room and found.hopeful.each == other.hopeful.each
    fewer_fit(found.cautious, other.cautious)
    fewer_fit(other.cautious, found.cautious)
    fewer_fit(found.hopeful, other.hopeful)
    fewer_fit(other.hopeful, found.hopeful)
    prove found == other
  }
}

spec fn is_no_better(found: Range, other: Range) -> Bool {
  found.cautious.more <= other.cautious.more and found.hopeful.more <= other.hopeful.more
}

// That's with its segments as they were seen, and with them full.
spec fn pays_as_much_once(sample: Sample, other: Sample) -> Bool {
  paid_once(sample) >= paid_once(other)
    and paid_once(sample) + sample.shared.unfilled_kib
      >= paid_once(other) + other.shared.unfilled_kib
}

spec fn has_smaller_segments(samples: [Sample], others: [Sample]) -> Bool {
  samples.size == others.size and any at, other in others {
    evidence.full_segments(samples[at]) < evidence.full_segments(other)
  }
}

spec fn leaving_out(members: [Member], extras: [Identity]) -> [Member] {
  members.filter(member => not extras.has((member.pid, member.started)))
}

// They're the same workers, with the same ages and gaps.
spec fn are_no_smaller(members: [Member], others: [Member]) -> Bool {
  members.size == others.size and every at, member in members {
    is_same_process(member, others[at])
      and member.private_kib >= others[at].private_kib
      and member.private_kib + member.unfilled_kib
        >= others[at].private_kib + others[at].unfilled_kib
  }
}

spec fn is_same_process(member: Member, other: Member) -> Bool {
  (member.pid, member.started, member.age_ms) == (other.pid, other.started, other.age_ms)
    and member.gaps == other.gaps
}

spec fn differs_only_in_swap(sample: Sample, other: Sample) -> Bool {
  sample.shared == other.shared
    and is_same_process(sample.parent, other.parent)
    and sample.parent.private_kib == other.parent.private_kib
    and sample.parent_inherited_kib == other.parent_inherited_kib
    and are_no_smaller(sample.workers, other.workers)
    and are_no_smaller(other.workers, sample.workers)
}
