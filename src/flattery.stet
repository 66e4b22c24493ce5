// Nothing flatters the forecast. Each rule here compares the answers for two recordings.
part of forecast

// Adding any number of newborns, gaps and services to a recording gets no number where there was
// none, raises neither end, and lowers neither figure for a count of workers. They may appear in
// any samples, in any order, and at any size.
// The one exception is where they've shown whose a lone worker's segment is.
pub proof fn newborns_and_gaps_never_help(
  samples: [Sample],
  with_extras: [Sample],
  extras: [Identity],
  budget: Kib,
  warm_up: Duration,
  named: [Who],
) {
  require samples.size > 0, with_extras.size == samples.size
  require every at, sample in samples {
    sample.workers == leaving_out(with_extras[at].workers, extras)
      and pays_as_much_once(with_extras[at], sample)
  }

  require evidence.parent_readings(with_extras, warm_up)
    == evidence.parent_readings(samples, warm_up)
  require every who in extras {
    not evidence.is_grown(
      evidence.sightings(evidence.all_sightings(with_extras), who),
      warm_up,
      named,
    )
  }

  claim if of(with_extras, budget, warm_up, named).answer is :steady(found) {
    (of(samples, budget, warm_up, named).answer is :steady(without)
        and is_no_better(found, without))
      or (of(samples, budget, warm_up, named).answer is :lone_worker
        and has_smaller_segments(with_extras, samples))
  }

  spec (after, before) =
    (of(with_extras, budget, warm_up, named), of(samples, budget, warm_up, named))
  claim if after.answer is :steady(found) and before.answer is :steady(without) {
    every count: WorkerCount {
      found.cautious.allowance(after.children, count)
          >= without.cautious.allowance(before.children, count)
        and found.hopeful.allowance(after.children, count)
          >= without.hopeful.allowance(before.children, count)
    }
  }

  if after.answer is :steady(_) {
    same_tracks(samples, with_extras, extras, before.children, after.children, warm_up)
    extras_are_unsettled(after.children, with_extras, extras, warm_up, named)
    same_standings(samples, with_extras, extras, before.children, after.children, warm_up, named)
    extras_settle_no_doubt(samples, before.children, with_extras, after.children, extras)
    prove before.answer is :steady(_) | :lone_worker
    extras_add_to_services(samples, with_extras, extras, named, false)
    extras_add_to_services(samples, with_extras, extras, named, true)
    extras_raise_neither_end(
      samples, before.children, with_extras, after.children, extras, before.services,
      after.services, budget,
    )
    if after.answer is :steady(found) and before.answer is :steady(without) {
      extras_add_to_excess(before.children, after.children, extras)
      dearer_range_needs_more(without, before.children, found, after.children)
    }
  }
}

// If no reading is lower and no sample pays less once, neither end is higher, and neither figure
// for a count of workers is lower. It makes no difference how much of any of it is in swap, or what
// the resident sizes are.
pub proof fn more_memory_never_helps(
  samples: [Sample],
  heavier: [Sample],
  budget: Kib,
  warm_up: Duration,
  named: [Who],
) {
  require samples.size > 0, heavier.size == samples.size
  require every at, sample in samples {
    are_no_smaller(heavier[at].workers, sample.workers) and pays_as_much_once(heavier[at], sample)
  }

  claim if of(heavier, budget, warm_up, named).answer is :steady(found)
      and of(samples, budget, warm_up, named).answer is :steady(other) {
    is_no_better(found, other)
  }

  spec (after, before) = (of(heavier, budget, warm_up, named), of(samples, budget, warm_up, named))
  claim if after.answer is :steady(found) and before.answer is :steady(other) {
    every count: WorkerCount {
      found.cautious.allowance(after.children, count)
          >= other.cautious.allowance(before.children, count)
        and found.hopeful.allowance(after.children, count)
          >= other.hopeful.allowance(before.children, count)
    }
  }

  if after.answer is :steady(found) and before.answer is :steady(other) {
    larger_services_cost_more(samples, heavier, named, false)
    larger_services_cost_more(samples, heavier, named, true)
    larger_tracks(samples, heavier, before.children, after.children, warm_up)
    same_services(before.children, after.children, named)
    larger_workers_cost_more(before.children, after.children, cautious_cost(before.children))
    larger_workers_cost_more(before.children, after.children, hopeful_cost(before.children))
    higher_costs_never_help(
      samples, before.children, heavier, after.children, before.services, after.services, budget,
    )
    larger_workers_exceed_more(before.children, after.children)
    dearer_range_needs_more(other, before.children, found, after.children)
  }
}

// Moving members' private memory into swap or out of it changes nothing in the answer, whether
// that's a range or a refusal.
pub proof fn private_swap_changes_nothing(
  samples: [Sample],
  swapped: [Sample],
  budget: Kib,
  warm_up: Duration,
  named: [Who],
) {
  require samples.size > 0, swapped.size == samples.size
  require every at, sample in samples { differs_only_in_swap(swapped[at], sample) }

  claim of(swapped, budget, warm_up, named).answer == of(samples, budget, warm_up, named).answer

  spec (after, before) = (of(swapped, budget, warm_up, named), of(samples, budget, warm_up, named))
  same_parent_readings(samples, swapped, warm_up)
  swap_changes_no_standing(samples, swapped, before.children, after.children, warm_up, named)
  prove (after.answer is :climbing) == (before.answer is :climbing)
  prove (after.answer is :no_settled_worker) == (before.answer is :no_settled_worker)
  prove (after.answer is :unsettled_service) == (before.answer is :unsettled_service)
  swap_settles_no_doubt(samples, before.children, swapped, after.children)
  prove (after.answer is :steady(_)) == (before.answer is :steady(_))
  if before.answer is :steady(_) {
    larger_services_cost_more(samples, swapped, named, false)
    larger_services_cost_more(samples, swapped, named, true)
    larger_services_cost_more(swapped, samples, named, false)
    larger_services_cost_more(swapped, samples, named, true)
    prove after.services == before.services
    same_range(samples, before.children, swapped, after.children, before.services, budget)
  }
}

spec fn is_no_better(found: Range, other: Range) -> Bool {
  found.cautious.more <= other.cautious.more and found.hopeful.more <= other.hopeful.more
}

// That's with its segments as they were seen, and with them full.
spec fn pays_as_much_once(sample: Sample, other: Sample) -> Bool {
  paid_once(sample) >= paid_once(other)
    and paid_once(sample) + sample.shared.unfilled_kib
      >= paid_once(other) + other.shared.unfilled_kib
}

spec fn has_smaller_segments(samples: [Sample], others: [Sample]) -> Bool {
  samples.size == others.size and any at, other in others {
    evidence.full_segments(samples[at]) < evidence.full_segments(other)
  }
}

spec fn leaving_out(members: [Member], extras: [Identity]) -> [Member] {
  members.filter(member => not extras.has((member.pid, member.started)))
}

// They're the same children, with the same names, ages and gaps.
spec fn are_no_smaller(members: [Member], others: [Member]) -> Bool {
  members.size == others.size and every at, member in members {
    is_same_process(member, others[at])
      and member.private_kib >= others[at].private_kib
      and member.private_kib + member.unfilled_kib
        >= others[at].private_kib + others[at].unfilled_kib
  }
}

spec fn is_same_process(member: Member, other: Member) -> Bool {
  (member.pid, member.started, member.age_ms) == (other.pid, other.started, other.age_ms)
    and member.name == other.name
    and member.gaps == other.gaps
}

spec fn differs_only_in_swap(sample: Sample, other: Sample) -> Bool {
  sample.shared == other.shared
    and is_same_process(sample.parent, other.parent)
    and sample.parent.private_kib == other.parent.private_kib
    and sample.parent_inherited_kib == other.parent_inherited_kib
    and are_no_smaller(sample.workers, other.workers)
    and are_no_smaller(other.workers, sample.workers)
}
