// What a recording says of each child, in plain terms. Only claims use these, and they share no
// helper with the code that they check, apart from what a WHO matches.
import ./naming { Who }
import ./recording { Identity, Member, Sample }
import ./units { Kib }

// Every reading of every child, oldest first. A sample's `workers` are its services too.
pub spec fn all_sightings(samples: [Sample]) -> [Member] {
  samples.flat_map(sample => sample.workers)
}

// The readings of one child. Another process with the same pid is another child.
pub spec fn sightings(seen: [Member], who: Identity) -> [Member] {
  seen.filter(member => (member.pid, member.started) == who)
}

// Each child that was seen, once, in the order that they appeared.
pub spec fn roster(seen: [Member]) -> [Identity] {
  claim every member in seen { result.has((member.pid, member.started)) }
  claim every who in result {
    any member in seen { (member.pid, member.started) == who }
  }

  claim result.all_distinct(who => who)

  last = seen.last() else return []
  earlier = roster(seen[..seen.size - 1])
  if earlier.has((last.pid, last.started)) { earlier } else { earlier + [(last.pid, last.started)] }
}

pub spec fn peak(seen: [Member]) -> Kib {
  claim every member in seen { member.private_kib <= result }
  claim seen.size == 0 or any member in seen { member.private_kib == result }

  last = seen.last() else return 0
  max(peak(seen[..seen.size - 1]), last.private_kib)
}

// The same, with the buffers that it shares with the parent or a service full.
pub spec fn full_peak(seen: [Member]) -> Int {
  claim every member in seen { member.private_kib + member.unfilled_kib <= result }

  last = seen.last() else return 0
  max(full_peak(seen[..seen.size - 1]), last.private_kib + last.unfilled_kib)
}

// How much was in swap when it was last at its peak.
pub spec fn swapped_at_peak(seen: [Member]) -> Kib {
  last = seen.last() else return 0
  if last.private_kib == peak(seen) {
    last.swapped_kib
  } else {
    swapped_at_peak(seen[..seen.size - 1])
  }
}

// Nothing was missed, apart from helpers that had exited and so held no memory.
pub spec fn is_complete(member: Member) -> Bool {
  every gap in member.gaps { gap.reason is :exited and gap.pid != member.pid }
}

pub spec fn is_warm(member: Member, warm_up: Duration) -> Bool {
  is_complete(member) and member.age_ms >= warm_up
}

pub spec fn has_gap(seen: [Member]) -> Bool {
  any member in seen { not is_complete(member) }
}

pub spec fn readings(seen: [Member]) -> [Int] {
  seen.filter(member => is_complete(member)).map(member => Int(member.private_kib))
}

pub spec fn warm_readings(seen: [Member], warm_up: Duration) -> [Int] {
  seen.filter(member => is_warm(member, warm_up)).map(member => Int(member.private_kib))
}

// It's past its warm-up and was read itself, but a live helper was missed.
pub spec fn is_partial(member: Member, warm_up: Duration) -> Bool {
  member.age_ms >= warm_up
    and not is_complete(member)
    and every gap in member.gaps { gap.pid != member.pid }
}

pub spec fn partial_readings(seen: [Member], warm_up: Duration) -> [Int] {
  seen.filter(member => is_partial(member, warm_up)).map(member => Int(member.private_kib))
}

// Even a child that can't be inspected is alive, unless it was itself found to have exited.
pub spec fn is_alive(member: Member) -> Bool {
  not any gap in member.gaps { gap.reason is :exited and gap.pid == member.pid }
}

pub spec fn is_alive_in(seen: [Member], who: Identity) -> Bool {
  any member in seen { (member.pid, member.started) == who and is_alive(member) }
}

pub spec fn is_running(samples: [Sample], who: Identity) -> Bool {
  samples.size > 0 and is_alive_in(samples[samples.size - 1].workers, who)
}

// The parent's warm readings, which count what it shares with its forks as well.
pub spec fn parent_readings(samples: [Sample], warm_up: Duration) -> [Int] {
  samples
    .filter(sample => is_warm(sample.parent, warm_up))
    .map(sample => sample.parent.private_kib + sample.parent_inherited_kib)
}

// The workers that were alive at the last sample.
pub spec fn running_count(samples: [Sample], named: [Who]) -> Int {
  roster(all_sightings(samples)).count(
    who => is_running(samples, who)
      and not is_service(sightings(all_sightings(samples), who), named)
  )
}

// It's a worker, was never missed, and has five warm readings. If nobody is climbing, it's settled.
pub spec fn is_grown(seen: [Member], warm_up: Duration, named: [Who]) -> Bool {
  not is_service(seen, named) and not has_gap(seen) and warm_readings(seen, warm_up).size >= 5
}

// The peak of each such worker.
pub spec fn grown_peaks(samples: [Sample], warm_up: Duration, named: [Who]) -> [Int] {
  seen = all_sightings(samples)
  roster(seen)
    .filter(who => is_grown(sightings(seen, who), warm_up, named))
    .map(who => Int(peak(sightings(seen, who))))
}

pub spec fn is_grown_in(
  samples: [Sample],
  member: Member,
  warm_up: Duration,
  named: [Who],
) -> Bool {
  is_grown(sightings(all_sightings(samples), (member.pid, member.started)), warm_up, named)
}

// Some sample holds two such workers.
pub spec fn has_grown_pair(samples: [Sample], warm_up: Duration, named: [Who]) -> Bool {
  any sample in samples {
    any one in sample.workers {
      any other in sample.workers {
        (one.pid, one.started) != (other.pid, other.started)
          and is_grown_in(samples, one, warm_up, named)
          and is_grown_in(samples, other, warm_up, named)
      }
    }
  }
}

// The segments that are paid for once, with their room to fill.
pub spec fn full_segments(sample: Sample) -> Int {
  sample.shared.segments_kib + sample.shared.unfilled_kib
}

// No two grown workers can be compared, and those segments come to over a tenth of each one's peak.
pub spec fn leaves_segments_in_doubt(samples: [Sample], warm_up: Duration, named: [Who]) -> Bool {
  opaque

  not has_grown_pair(samples, warm_up, named) and any sample in samples {
    every who in roster(all_sightings(samples)) {
      seen = sightings(all_sightings(samples), who)
      not is_grown(seen, warm_up, named) or 10 * full_segments(sample) > peak(seen)
    }
  }
}

// These are the readings of a service.
pub spec fn is_service(seen: [Member], named: [Who]) -> Bool {
  seen.last() is some(last) and naming.picks(named, last.pid, last.name)
}

// A service's peak, with its buffers full if it `fills` them. It's 0 for a worker.
pub spec fn service_peak(seen: [Member], member: Member, named: [Who], fills: Bool) -> Int {
  claim result >= 0

  own = sightings(seen, (member.pid, member.started))
  if not is_service(own, named) { return 0 }
  if fills { full_peak(own) } else { Int(peak(own)) }
}

pub spec fn service_peaks(seen: [Member], members: [Member], named: [Who], fills: Bool) -> Int {
  members.sum(member => service_peak(seen, member, named, fills))
}

// That's its last seen name.
pub spec fn is_called(seen: [Member], member: Member, name: Text) -> Bool {
  sightings(seen, (member.pid, member.started)).last() is some(last) and last.name == name
}

pub spec fn names(seen: [Member]) -> [Text] {
  claim result.all_distinct(name => name)
  claim every member in seen { result.has(member.name) }

  last = seen.last() else return []
  earlier = names(seen[..seen.size - 1])
  if earlier.has(last.name) { earlier } else { earlier + [last.name] }
}

pub spec fn billed_as(
  seen: [Member],
  member: Member,
  name: Text,
  named: [Who],
  fills: Bool,
) -> Int {
  claim result >= 0 and (result == 0 or names(seen).has(name))

  if is_called(seen, member, name) { service_peak(seen, member, named, fills) } else { 0 }
}

// The peaks of one sample's services of this name, added up.
pub spec fn bill(seen: [Member], members: [Member], name: Text, named: [Who], fills: Bool) -> Int {
  claim result >= 0 and (result == 0 or names(seen).has(name))

  members.sum(member => billed_as(seen, member, name, named, fills))
}

pub spec fn largest_bill(
  seen: [Member],
  samples: [Sample],
  name: Text,
  named: [Who],
  fills: Bool,
) -> Int {
  claim result >= 0 and (result == 0 or names(seen).has(name))
  claim every sample in samples { bill(seen, sample.workers, name, named, fills) <= result }
  claim result == 0
    or any sample in samples { bill(seen, sample.workers, name, named, fills) == result }

  last = samples.last() else return 0
  max(
    largest_bill(seen, samples[..samples.size - 1], name, named, fills),
    bill(seen, last.workers, name, named, fills),
  )
}

pub spec fn service_cost(samples: [Sample], named: [Who], fills: Bool) -> Int {
  opaque

  seen = all_sightings(samples)
  names(seen).sum(name => largest_bill(seen, samples, name, named, fills))
}
