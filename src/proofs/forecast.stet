// The lemmas that carry the forecast's claims from the children's figures back to the samples.
part of forecast

proof fn figures_are_from_samples(
  children: [Child],
  samples: [Sample],
  warm_up: Duration,
  named: [Who],
) {
  require services.are_children_of(children, samples, warm_up, named)

  claim running_count(children) == evidence.running_count(samples, named)
  claim every member in evidence.all_sightings(samples) {
    any child in children {
      member.private_kib + member.unfilled_kib <= child.track.full_peak
        and child.is_service == evidence.is_service(
          evidence.sightings(evidence.all_sightings(samples), (member.pid, member.started)),
          named,
        )
    }
  }

  spec peaks = evidence.grown_peaks(samples, warm_up, named)
  spec is_steady = every child in children {
    child.is_settled_worker()
      == (not child.is_service and not child.track.has_gap and child.track.warm_readings.size >= 5)
  }

  claim if is_steady {
    settled_count(children) == peaks.size and settled_total(children) == peaks.sum()
  }

  spec seen = evidence.all_sightings(samples)
  spec roster = evidence.roster(seen)
  prove roster.size == children.size
  prove every at, child in children {
    roster[at] == (child.track.pid, child.track.started)
      and history.follows(child.track, evidence.sightings(seen, roster[at]), warm_up)
  }

  prove every at, child in children {
    child.is_service == evidence.is_service(evidence.sightings(seen, roster[at]), named)
  } by {
    spec own = evidence.sightings(seen, roster[at])
    prove own.size > 0
    prove own[own.size - 1].pid == child.track.pid and own[own.size - 1].name == child.track.name
  }

  prove every at, child in children {
    child.track.peak == evidence.peak(evidence.sightings(seen, roster[at]))
      and child.track.full_peak == evidence.full_peak(evidence.sightings(seen, roster[at]))
      and (not child.is_service and not child.track.has_gap and child.track.warm_readings.size >= 5)
        == evidence.is_grown(evidence.sightings(seen, roster[at]), warm_up, named)
  }

  prove every member in seen {
    any child in children {
      member.private_kib + member.unfilled_kib <= child.track.full_peak
        and child.is_service == evidence.is_service(
          evidence.sightings(evidence.all_sightings(samples), (member.pid, member.started)),
          named,
        )
    }
  } by {
    prove evidence.sightings(seen, (member.pid, member.started)).has(member)
    if roster.find((member.pid, member.started)) is some(at) {
      prove member.private_kib + member.unfilled_kib <= children[at].track.full_peak
    }
  }

  if is_steady { settled_are_grown(children, roster, seen, warm_up, named) }
}

proof fn settled_are_grown(
  children: [Child],
  roster: [Identity],
  seen: [Member],
  warm_up: Duration,
  named: [Who],
) {
  require roster.size == children.size
  require every at, child in children {
    child.track.peak == evidence.peak(evidence.sightings(seen, roster[at]))
      and child.is_settled_worker()
        == evidence.is_grown(evidence.sightings(seen, roster[at]), warm_up, named)
  }

  spec peaks = roster
    .filter(who => evidence.is_grown(evidence.sightings(seen, who), warm_up, named))
    .map(who => Int(evidence.peak(evidence.sightings(seen, who))))
  claim settled_count(children) == peaks.size and settled_total(children) == peaks.sum()

  if children.size > 0 {
    settled_are_grown(
      children[..children.size - 1],
      roster[..children.size - 1],
      seen,
      warm_up,
      named,
    )
  }
}

spec fn others_than(children: [Child], extras: [Identity]) -> [Child] {
  children.filter(child => not extras.has((child.track.pid, child.track.started)))
}

// Leaving some children out of the samples changes no other child's track.
proof fn same_tracks(
  samples: [Sample],
  with_extras: [Sample],
  extras: [Identity],
  before: [Child],
  after: [Child],
  warm_up: Duration,
) {
  require samples.size > 0, with_extras.size == samples.size
  require every at, sample in samples {
    sample.workers == leaving_out(with_extras[at].workers, extras)
  }

  require history.are_tracks_of(before.map(child => child.track), samples, warm_up)
  require history.are_tracks_of(after.map(child => child.track), with_extras, warm_up)

  spec kept = others_than(after, extras)
  claim kept.size == before.size and every at, child in before { child.track == kept[at].track }

  spec (seen, all_seen) = (evidence.all_sightings(samples), evidence.all_sightings(with_extras))
  sightings_leaving_out(samples, with_extras, extras)
  roster_leaving_out(all_seen, extras)
  identities_leaving_out(after, evidence.roster(all_seen), extras)
  prove every at, child in before { child.track == kept[at].track } by {
    spec who = (child.track.pid, child.track.started)
    prove who == (kept[at].track.pid, kept[at].track.started)
    others_are_untouched(all_seen, extras, who)
    others_are_untouched(with_extras[samples.size - 1].workers, extras, who)
    prove history.follows(child.track, evidence.sightings(seen, who), warm_up)
    prove history.follows(kept[at].track, evidence.sightings(seen, who), warm_up)
    prove child.track.is_running == kept[at].track.is_running
  }
}

proof fn extras_are_unsettled(
  children: [Child],
  samples: [Sample],
  extras: [Identity],
  warm_up: Duration,
  named: [Who],
) {
  require children == history.children(samples, warm_up, named)
  require every who in extras {
    not evidence.is_grown(evidence.sightings(evidence.all_sightings(samples), who), warm_up, named)
  }

  claim every child in children {
    if extras.has((child.track.pid, child.track.started)) { not child.is_settled_worker() }
  }
}

proof fn same_standings(
  samples: [Sample],
  with_extras: [Sample],
  extras: [Identity],
  before: [Child],
  after: [Child],
  warm_up: Duration,
  named: [Who],
) {
  require before == history.children(samples, warm_up, named),
    after == history.children(with_extras, warm_up, named)
  require others_than(after, extras).size == before.size
  require every at, child in before { child.track == others_than(after, extras)[at].track }
  require every child in after { not child.is_climbing() }
  require every child in after {
    if extras.has((child.track.pid, child.track.started)) { not child.is_settled_worker() }
  }

  spec kept = others_than(after, extras)
  claim every at, child in before {
    child.is_settled_worker() == kept[at].is_settled_worker()
      and child.is_service == kept[at].is_service
  }

  claim every child in before {
    after.any(
      other => other.track == child.track and other.is_settled_worker() == child.is_settled_worker()
    )
  }

  claim every other in after {
    if other.is_settled_worker() {
      before.any(child => other.track == child.track and child.is_settled_worker())
    }
  }

  claim every child in before {
    if history.is_largest_settled(child, before) {
      any other in after {
        history.is_largest_settled(other, after) and other.track.peak == child.track.peak
      }
    }
  }

  claim every child in before { not child.is_climbing() }
  claim largest_full_peak(before) <= largest_full_peak(after)
}

proof fn sightings_leaving_out(samples: [Sample], with_extras: [Sample], extras: [Identity]) {
  require with_extras.size == samples.size
  require every at, sample in samples {
    sample.workers == leaving_out(with_extras[at].workers, extras)
  }

  claim evidence.all_sightings(samples) == leaving_out(evidence.all_sightings(with_extras), extras)

  if samples.size > 0 {
    sightings_leaving_out(samples[..samples.size - 1], with_extras[..samples.size - 1], extras)
  }
}

proof fn roster_leaving_out(seen: [Member], extras: [Identity]) {
  claim evidence.roster(leaving_out(seen, extras))
    == evidence.roster(seen).filter(who => not extras.has(who))

  if seen.size > 0 { roster_leaving_out(seen[..seen.size - 1], extras) }
}

proof fn identities_leaving_out(children: [Child], roster: [Identity], extras: [Identity]) {
  require roster.size == children.size
  require every at, child in children { roster[at] == (child.track.pid, child.track.started) }

  claim others_than(children, extras).map(child => (child.track.pid, child.track.started))
    == roster.filter(who => not extras.has(who))

  if children.size > 0 {
    identities_leaving_out(children[..children.size - 1], roster[..children.size - 1], extras)
  }
}

proof fn others_are_untouched(seen: [Member], extras: [Identity], who: Identity) {
  require not extras.has(who)

  claim evidence.sightings(leaving_out(seen, extras), who) == evidence.sightings(seen, who)
  claim evidence.is_alive_in(leaving_out(seen, extras), who) == evidence.is_alive_in(seen, who)
}

proof fn extras_raise_neither_end(
  samples: [Sample],
  before: [Child],
  with_extras: [Sample],
  after: [Child],
  extras: [Identity],
  cost: Cost,
  later_cost: Cost,
  budget: Kib,
) {
  require samples.size > 0, with_extras.size == samples.size
  require every at, sample in samples { pays_as_much_once(with_extras[at], sample) }
  require before.any(child => child.is_settled_worker()),
    after.any(child => child.is_settled_worker())
  require largest_full_peak(before) <= largest_full_peak(after)
  require others_than(after, extras).size == before.size
  require every at, child in before { child.track == others_than(after, extras)[at].track }
  require every at, child in before {
    child.is_settled_worker() == others_than(after, extras)[at].is_settled_worker()
      and child.is_service == others_than(after, extras)[at].is_service
  }

  require every child in after {
    if extras.has((child.track.pid, child.track.started)) { not child.is_settled_worker() }
  }

  require is_no_cheaper(later_cost, cost)

  spec found = range(with_extras, after, later_cost, budget)
  spec other = range(samples, before, cost, budget)
  claim is_no_better(found, other)
  claim is_as_dear(found.cautious, other.cautious) and is_as_dear(found.hopeful, other.hopeful)

  spec kept = others_than(after, extras)
  extras_add_to_costs(after, extras, hopeful_cost(before))
  larger_workers_cost_more(before, kept, cautious_cost(before))
  larger_workers_cost_more(before, kept, hopeful_cost(before))
  higher_costs_never_help(samples, before, with_extras, after, cost, later_cost, budget)
}

proof fn extras_add_to_costs(children: [Child], extras: [Identity], each_worker: Int) {
  require every child in children {
    if extras.has((child.track.pid, child.track.started)) { not child.is_settled_worker() }
  }

  spec kept = others_than(children, extras)
  claim settled_count(kept) == settled_count(children)
    and settled_total(kept) == settled_total(children)
  claim set_aside(kept, each_worker) <= set_aside(children, each_worker)
}

proof fn larger_workers_cost_more(before: [Child], after: [Child], each_worker: Int) {
  require before.size == after.size
  require every at, child in before {
    child.track.peak <= after[at].track.peak
      and child.is_running_worker() == after[at].is_running_worker()
      and child.is_settled_worker() == after[at].is_settled_worker()
  }

  claim settled_count(before) == settled_count(after)
    and settled_total(before) <= settled_total(after)
  claim set_aside(before, each_worker) <= set_aside(after, each_worker)

  if before.size > 0 {
    larger_workers_cost_more(before[..before.size - 1], after[..before.size - 1], each_worker)
  }
}

proof fn higher_costs_never_help(
  samples: [Sample],
  before: [Child],
  heavier: [Sample],
  after: [Child],
  cost: Cost,
  later_cost: Cost,
  budget: Kib,
) {
  require samples.size > 0, heavier.size == samples.size
  require every at, sample in samples { pays_as_much_once(heavier[at], sample) }
  require before.any(child => child.is_settled_worker()),
    after.any(child => child.is_settled_worker())
  require settled_count(before) == settled_count(after),
    settled_total(before) <= settled_total(after)
  require largest_full_peak(before) <= largest_full_peak(after)
  require set_aside(before, cautious_cost(before)) <= set_aside(after, cautious_cost(before))
  require set_aside(before, hopeful_cost(before)) <= set_aside(after, hopeful_cost(before))
  require is_no_cheaper(later_cost, cost)

  spec found = range(heavier, after, later_cost, budget)
  spec other = range(samples, before, cost, budget)
  claim is_no_better(found, other)
  claim is_as_dear(found.cautious, other.cautious) and is_as_dear(found.hopeful, other.hopeful)

  prove heaviest(heavier, false).total() >= heaviest(samples, false).total()
  prove hopeful_cost(after) >= hopeful_cost(before)

  prove found.cautious.services >= other.cautious.services
  prove set_aside(after, found.cautious.each) >= set_aside(after, other.cautious.each)
  prove set_aside(after, found.hopeful.each) >= set_aside(after, other.hopeful.each)
  fewer_fit(found.cautious, other.cautious)
  fewer_fit(found.hopeful, other.hopeful)
}

proof fn fewer_fit(found: Estimate, other: Estimate) {
  require found.room <= other.room, found.each >= other.each >= 1
  require found.more == 0 or found.more * found.each <= found.room
  require other.more >= 0, (other.more + 1) * other.each > other.room

  claim found.more <= other.more
}

proof fn same_parent_readings(samples: [Sample], swapped: [Sample], warm_up: Duration) {
  require swapped.size == samples.size
  require every at, sample in samples { differs_only_in_swap(swapped[at], sample) }

  claim evidence.parent_readings(swapped, warm_up) == evidence.parent_readings(samples, warm_up)

  if samples.size > 0 {
    same_parent_readings(samples[..samples.size - 1], swapped[..samples.size - 1], warm_up)
  }
}

spec fn are_no_lower(readings: [Int], others: [Int]) -> Bool {
  readings.size == others.size and every at, reading in readings { reading >= others[at] }
}

proof fn larger_tracks(
  samples: [Sample],
  heavier: [Sample],
  before: [Child],
  after: [Child],
  warm_up: Duration,
) {
  require samples.size > 0, heavier.size == samples.size
  require every at, sample in samples { are_no_smaller(heavier[at].workers, sample.workers) }
  require history.are_tracks_of(before.map(child => child.track), samples, warm_up)
  require history.are_tracks_of(after.map(child => child.track), heavier, warm_up)

  claim after.size == before.size and every at, child in before {
    child.track.peak <= after[at].track.peak
      and child.track.is_running == after[at].track.is_running
      and child.track.full_peak <= after[at].track.full_peak
      and (child.track.pid, child.track.started) == (after[at].track.pid, after[at].track.started)
      and child.track.name == after[at].track.name
      and child.track.has_gap == after[at].track.has_gap
      and are_no_lower(after[at].track.readings, child.track.readings)
      and are_no_lower(after[at].track.warm_readings, child.track.warm_readings)
      and are_no_lower(after[at].track.partial_readings, child.track.partial_readings)
  }

  spec (seen, larger) = (evidence.all_sightings(samples), evidence.all_sightings(heavier))
  larger_sightings(samples, heavier)
  same_roster(seen, larger)
  prove every at, child in before {
    child.track.peak <= after[at].track.peak
      and child.track.is_running == after[at].track.is_running
      and child.track.full_peak <= after[at].track.full_peak
      and (child.track.pid, child.track.started) == (after[at].track.pid, after[at].track.started)
      and child.track.name == after[at].track.name
      and child.track.has_gap == after[at].track.has_gap
      and are_no_lower(after[at].track.readings, child.track.readings)
      and are_no_lower(after[at].track.warm_readings, child.track.warm_readings)
      and are_no_lower(after[at].track.partial_readings, child.track.partial_readings)
  } by {
    spec who = evidence.roster(seen)[at]
    prove history.follows(child.track, evidence.sightings(seen, who), warm_up)
    prove history.follows(after[at].track, evidence.sightings(larger, who), warm_up)
    larger_sightings_of(seen, larger, who)
    larger_readings(evidence.sightings(seen, who), evidence.sightings(larger, who), warm_up)
    larger_sightings_of(samples[samples.size - 1].workers, heavier[samples.size - 1].workers, who)
  }
}

proof fn larger_sightings(samples: [Sample], heavier: [Sample]) {
  require heavier.size == samples.size
  require every at, sample in samples { are_no_smaller(heavier[at].workers, sample.workers) }

  claim are_no_smaller(evidence.all_sightings(heavier), evidence.all_sightings(samples))

  if samples.size > 0 {
    larger_sightings(samples[..samples.size - 1], heavier[..samples.size - 1])
  }
}

proof fn same_roster(seen: [Member], larger: [Member]) {
  require are_no_smaller(larger, seen)

  claim evidence.roster(larger) == evidence.roster(seen)

  if seen.size > 0 { same_roster(seen[..seen.size - 1], larger[..seen.size - 1]) }
}

proof fn larger_sightings_of(seen: [Member], larger: [Member], who: Identity) {
  require are_no_smaller(larger, seen)

  claim are_no_smaller(evidence.sightings(larger, who), evidence.sightings(seen, who))
  claim evidence.is_alive_in(larger, who) == evidence.is_alive_in(seen, who)

  if seen.size > 0 {
    larger_sightings_of(seen[..seen.size - 1], larger[..seen.size - 1], who)
  }
}

proof fn larger_readings(seen: [Member], larger: [Member], warm_up: Duration) {
  require are_no_smaller(larger, seen)

  claim evidence.peak(larger) >= evidence.peak(seen)
  claim evidence.full_peak(larger) >= evidence.full_peak(seen)
  claim evidence.has_gap(larger) == evidence.has_gap(seen)
  claim are_no_lower(evidence.readings(larger), evidence.readings(seen))
  claim are_no_lower(evidence.warm_readings(larger, warm_up), evidence.warm_readings(seen, warm_up))
  claim are_no_lower(
    evidence.partial_readings(larger, warm_up),
    evidence.partial_readings(seen, warm_up),
  )

  if seen.size > 0 {
    larger_readings(seen[..seen.size - 1], larger[..seen.size - 1], warm_up)
  }
}

proof fn same_heaviest(samples: [Sample], swapped: [Sample], fills_segments: Bool) {
  require samples.size > 0, swapped.size == samples.size
  require every at, sample in samples {
    once_in(swapped[at], fills_segments) == once_in(sample, fills_segments)
  }

  claim heaviest(swapped, fills_segments) == heaviest(samples, fills_segments)
}

spec fn is_settled(who: Identity, children: [Child]) -> Bool {
  any child in children {
    child.is_settled_worker() and (child.track.pid, child.track.started) == who
  }
}

spec fn holds_settled_pair(samples: [Sample], children: [Child]) -> Bool {
  opaque

  any sample in samples {
    any one in sample.workers {
      is_settled((one.pid, one.started), children) and any other in sample.workers {
        (one.pid, one.started) != (other.pid, other.started)
          and is_settled((other.pid, other.started), children)
      }
    }
  }
}

spec fn are_segments_large(samples: [Sample], children: [Child]) -> Bool {
  opaque

  any sample in samples {
    every child in children {
      not child.is_settled_worker() or 10 * evidence.full_segments(sample) > child.track.peak
    }
  }
}

proof fn doubt_is_from_samples(
  children: [Child],
  samples: [Sample],
  warm_up: Duration,
  named: [Who],
) {
  require services.are_children_of(children, samples, warm_up, named)
  require every child in children {
    child.is_settled_worker()
      == (not child.is_service and not child.track.has_gap and child.track.warm_readings.size >= 5)
  }

  claim evidence.leaves_segments_in_doubt(samples, warm_up, named)
    == (are_segments_large(samples, children) and not holds_settled_pair(samples, children))

  spec seen = evidence.all_sightings(samples)
  spec roster = evidence.roster(seen)
  prove every at, child in children {
    roster[at] == (child.track.pid, child.track.started)
      and history.follows(child.track, evidence.sightings(seen, roster[at]), warm_up)
  }

  prove every at, child in children {
    child.track.peak == evidence.peak(evidence.sightings(seen, roster[at]))
      and child.is_settled_worker()
        == evidence.is_grown(evidence.sightings(seen, roster[at]), warm_up, named)
  }

  prove every sample in samples {
    every member in sample.workers {
      is_settled((member.pid, member.started), children)
        == evidence.is_grown_in(samples, member, warm_up, named)
    }
  }
}

proof fn extras_settle_no_doubt(
  samples: [Sample],
  before: [Child],
  with_extras: [Sample],
  after: [Child],
  extras: [Identity],
) {
  require with_extras.size == samples.size
  require every at, sample in samples {
    sample.workers == leaving_out(with_extras[at].workers, extras)
  }

  require every other in after {
    if other.is_settled_worker() {
      not extras.has((other.track.pid, other.track.started))
        and before.any(child => other.track == child.track and child.is_settled_worker())
    }
  }

  claim if holds_settled_pair(with_extras, after) { holds_settled_pair(samples, before) }
  claim if are_segments_large(samples, before) and not has_smaller_segments(with_extras, samples) {
    are_segments_large(with_extras, after)
  }
}

proof fn swap_settles_no_doubt(
  samples: [Sample],
  before: [Child],
  swapped: [Sample],
  after: [Child],
) {
  require swapped.size == samples.size, after.size == before.size
  require every at, sample in samples { differs_only_in_swap(swapped[at], sample) }
  require every at, child in before {
    (child.track.pid, child.track.started) == (after[at].track.pid, after[at].track.started)
      and child.track.peak == after[at].track.peak
      and child.is_settled_worker() == after[at].is_settled_worker()
  }

  claim holds_settled_pair(swapped, after) == holds_settled_pair(samples, before)
  claim are_segments_large(swapped, after) == are_segments_large(samples, before)
}

spec fn is_no_cheaper(cost: Cost, other: Cost) -> Bool {
  cost.as_seen >= other.as_seen and cost.full >= other.full
}

proof fn extras_add_to_services(
  samples: [Sample],
  with_extras: [Sample],
  extras: [Identity],
  named: [Who],
  fills: Bool,
) {
  require with_extras.size == samples.size
  require every at, sample in samples {
    sample.workers == leaving_out(with_extras[at].workers, extras)
  }

  claim evidence.service_cost(samples, named, fills)
    <= evidence.service_cost(with_extras, named, fills)

  spec (seen, all_seen) = (evidence.all_sightings(samples), evidence.all_sightings(with_extras))
  sightings_leaving_out(samples, with_extras, extras)
  prove every at, sample in samples {
    every name: Text {
      evidence.bill(seen, sample.workers, name, named, fills)
        <= evidence.bill(all_seen, with_extras[at].workers, name, named, fills)
    }
  } by {
    extras_add_to_bills(all_seen, with_extras[at].workers, extras, named, fills)
  }

  services.larger_bills_cost_more(samples, with_extras, named, fills, fills)
}

proof fn extras_add_to_bills(
  seen: [Member],
  members: [Member],
  extras: [Identity],
  named: [Who],
  fills: Bool,
) {
  claim every name: Text {
    evidence.bill(leaving_out(seen, extras), leaving_out(members, extras), name, named, fills)
      <= evidence.bill(seen, members, name, named, fills)
  }

  if members.last() is some(last) {
    extras_add_to_bills(seen, members[..members.size - 1], extras, named, fills)
    spec who = (last.pid, last.started)
    if not extras.has(who) { others_are_untouched(seen, extras, who) }
  }
}

proof fn larger_services_cost_more(
  samples: [Sample],
  heavier: [Sample],
  named: [Who],
  fills: Bool,
) {
  require heavier.size == samples.size
  require every at, sample in samples { are_no_smaller(heavier[at].workers, sample.workers) }

  claim evidence.service_cost(samples, named, fills) <= evidence.service_cost(heavier, named, fills)

  spec (seen, larger) = (evidence.all_sightings(samples), evidence.all_sightings(heavier))
  larger_sightings(samples, heavier)
  prove every at, sample in samples {
    every name: Text {
      evidence.bill(seen, sample.workers, name, named, fills)
        <= evidence.bill(larger, heavier[at].workers, name, named, fills)
    }
  } by {
    larger_bills(seen, larger, sample.workers, heavier[at].workers, named, fills)
  }

  services.larger_bills_cost_more(samples, heavier, named, fills, fills)
}

proof fn larger_bills(
  seen: [Member],
  larger: [Member],
  members: [Member],
  others: [Member],
  named: [Who],
  fills: Bool,
) {
  require are_no_smaller(larger, seen), are_no_smaller(others, members)

  claim every name: Text {
    evidence.bill(seen, members, name, named, fills)
      <= evidence.bill(larger, others, name, named, fills)
  }

  if members.last() is some(last) {
    spec count = members.size - 1
    larger_bills(seen, larger, members[..count], others[..count], named, fills)
    spec who = (last.pid, last.started)
    larger_sightings_of(seen, larger, who)
    larger_readings(evidence.sightings(seen, who), evidence.sightings(larger, who), 0s)
    prove every name: Text {
      evidence.billed_as(seen, last, name, named, fills)
        <= evidence.billed_as(larger, others[count], name, named, fills)
    }
  }
}

proof fn same_services(before: [Child], after: [Child], named: [Who]) {
  require before.size == after.size
  require every child in before { child.is_service == child.track.is_among(named) }
  require every child in after { child.is_service == child.track.is_among(named) }
  require every at, child in before {
    child.track.pid == after[at].track.pid
      and child.track.name == after[at].track.name
      and child.track.full_peak <= after[at].track.full_peak
  }

  claim every at, child in before { child.is_service == after[at].is_service }
  claim largest_full_peak(before) <= largest_full_peak(after)
}

spec fn are_judged_alike(before: [Child], after: [Child]) -> Bool {
  before.size == after.size and every at, child in before {
    (one, other) = (child.track, after[at].track)
    (one.pid, one.started, one.peak, one.full_peak)
        == (other.pid, other.started, other.peak, other.full_peak)
      and (one.is_running, one.has_gap) == (other.is_running, other.has_gap)
      and one.warm_readings.size == other.warm_readings.size
      and child.is_service == after[at].is_service
      and child.is_climbing() == after[at].is_climbing()
      and child.is_settled_worker() == after[at].is_settled_worker()
  }
}

proof fn swap_changes_no_standing(
  samples: [Sample],
  swapped: [Sample],
  before: [Child],
  after: [Child],
  warm_up: Duration,
  named: [Who],
) {
  require samples.size > 0, swapped.size == samples.size
  require every at, sample in samples { differs_only_in_swap(swapped[at], sample) }
  require before == history.children(samples, warm_up, named),
    after == history.children(swapped, warm_up, named)

  claim are_judged_alike(before, after)

  larger_tracks(samples, swapped, before, after, warm_up)
  larger_tracks(swapped, samples, after, before, warm_up)
  prove every at, child in before { child.track.readings == after[at].track.readings }
  prove every at, child in before { child.track.warm_readings == after[at].track.warm_readings }
  prove every at, child in before {
    child.track.partial_readings == after[at].track.partial_readings
  }

  prove every at, child in before { child.track.is_climbing() == after[at].track.is_climbing() }
  prove every at, child in before { child.is_settled_worker() == after[at].is_settled_worker() }

  prove every at, child in before {
    history.is_largest_settled(child, before) == history.is_largest_settled(after[at], after)
  }

  prove every at, child in before {
    if child.is_climbing() { after[at].is_climbing() }
  }

  prove every at, child in before {
    if after[at].is_climbing() { child.is_climbing() }
  }
}

proof fn same_range(
  samples: [Sample],
  before: [Child],
  swapped: [Sample],
  after: [Child],
  cost: Cost,
  budget: Kib,
) {
  require samples.size > 0, swapped.size == samples.size
  require every at, sample in samples { differs_only_in_swap(swapped[at], sample) }
  require are_judged_alike(before, after)
  require before.any(child => child.is_settled_worker()),
    after.any(child => child.is_settled_worker())

  spec (found, other) = (range(swapped, after, cost, budget), range(samples, before, cost, budget))
  claim found == other

  larger_workers_cost_more(before, after, hopeful_cost(before))
  larger_workers_cost_more(after, before, cautious_cost(before))
  prove largest_full_peak(before) == largest_full_peak(after)
  same_heaviest(samples, swapped, true)
  same_heaviest(samples, swapped, false)
  prove hopeful_cost(before) == hopeful_cost(after)
  prove found.cautious.room == other.cautious.room and found.cautious.each == other.cautious.each
  fewer_fit(found.cautious, other.cautious)
  fewer_fit(other.cautious, found.cautious)
  fewer_fit(found.hopeful, other.hopeful)
  fewer_fit(other.hopeful, found.hopeful)
}
