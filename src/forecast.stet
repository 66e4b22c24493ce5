// Works out how many more workers fit in a budget, or why that can't be said yet. Every amount is
// in KiB.
part allowance, flattery, proofs/allowance, proofs/forecast

import ./evidence
import ./history { Track, Child }
import ./naming { Who }
import ./recording { Identity, Member, Sample }
import ./services { Cost }
import ./units { Kib, WorkerCount }

// Added to the largest worker and to the services, for kernel memory that /proc doesn't show and
// for a busier day.
pub const margin_percent = 10

// What the family pays for once, however many workers it has.
pub data Once { parent: Kib, inherited: Kib, files: Kib, segments: Kib, unfilled: Kib }

pub fn Once.total(self) -> Int { @parent + @inherited + @files + @segments + @unfilled }

// One end of the range, with every line of its arithmetic.
pub data Estimate {
  once: Once,
  services: Int,  // Paid once too, though not by any one sample.
  running: Int,   // What's set aside for the workers that already run.
  room: Int,      // What's left of the budget, which may be less than nothing.
  each: Int,      // What one more worker adds.
  more: Int,
}

pub data Range { cautious: Estimate, hopeful: Estimate }

pub type Answer =
  | steady(Range)
  | climbing
  | parent_unmeasured  // So what's paid once isn't known.
  | no_settled_worker  // So what a worker adds isn't known.
  | unsettled_service  // So what a running service costs isn't known.
  | lone_worker        // So the segments that seem common may be its buffers.

pub data Forecast { parent: Track, children: List<Child>, services: Cost, answer: Answer }

pub fn of(samples: [Sample], budget: Kib, warm_up: Duration, named: [Who] = []) -> Forecast {
  require samples.size > 0

  // There's a number just when nobody is climbing, the parent and some worker can vouch for it,
  // each running service is settled, and no large segment is in doubt.
  spec is_climbing =
    result.parent.is_climbing() or result.children.any(child => child.is_climbing())
  claim (result.answer is :climbing) == is_climbing
  spec has_witnesses = not is_climbing
    and result.parent.warm_readings.size >= 5
    and result.children.any(child => child.is_settled_worker())
  spec awaits_service = any child in result.children {
    child.is_service
      and child.track.is_running
      and (child.track.has_gap or child.track.warm_readings.size < 5)
  }

  claim (result.answer is :unsettled_service) == (has_witnesses and awaits_service)
  spec is_measured = has_witnesses and not awaits_service
  spec is_in_doubt = evidence.leaves_segments_in_doubt(samples, warm_up, named)
  claim (result.answer is :steady(_)) == (is_measured and not is_in_doubt)
  claim (result.answer is :lone_worker) == (is_measured and is_in_doubt)
  claim if is_measured {
    is_in_doubt
      == (are_segments_large(samples, result.children)
        and not holds_settled_pair(samples, result.children))
  }

  claim (result.answer is :no_settled_worker)
    == (not is_climbing and not result.children.any(child => child.is_settled_worker()))
  claim if result.answer is :steady(found) {
    found == range(samples, result.children, result.services, budget)
  }

  claim result.children == history.children(samples, warm_up, named)
  claim result.parent == history.parent(samples, warm_up)

  claim if result.answer is :steady(found) { 0 <= found.cautious.more <= found.hopeful.more }

  // The services are paid for once, name by name.
  spec full_cost = evidence.service_cost(samples, named, true)
  claim result.services.as_seen == evidence.service_cost(samples, named, false)
  claim result.services.full == full_cost
  claim if result.answer is :steady(found) {
    found.hopeful.services == result.services.as_seen
      and found.cautious.services == full_cost + full_cost.ceil_div(10)
  }

  // The promised workers fit beside what any sample paid once, with its segments full, and beside
  // all the services of any sample at their peaks. That's even if they and all the running ones
  // grow as large as any reading of any worker, and all their buffers fill.
  spec seen = evidence.all_sightings(samples)
  claim if result.answer is :steady(found) and found.cautious.more > 0 {
    every sample in samples {
      every other in samples {
        every member in seen {
          if not evidence.is_service(
            evidence.sightings(seen, (member.pid, member.started)),
            named,
          ) {
            paid_once(sample)
                + sample.shared.unfilled_kib
                + evidence.service_peaks(seen, other.workers, named, true)
                + (evidence.running_count(samples, named) + found.cautious.more)
                  * (member.private_kib + member.unfilled_kib)
              <= budget
          }
        }
      }
    }
  }

  // The hopeful end takes the average peak of the workers that were warm and never missed.
  spec peaks = evidence.grown_peaks(samples, warm_up, named)
  claim if result.answer is :steady(found) {
    peaks.size > 0 and found.hopeful.each == max(peaks.sum().ceil_div(peaks.size), 1)
  }

  parent = history.parent(samples, warm_up)
  children = history.children(samples, warm_up, named)
  cost = services.cost(samples, children)
  answer: Answer = if parent.is_climbing() or children.any(child => child.is_climbing()) {
    :climbing
  } else if not children.any(child => child.is_settled_worker()) {
    :no_settled_worker
  } else if not parent.can_be_judged() {
    :parent_unmeasured
  } else if children.any(child => child.has_unknown_cost()) {
    :unsettled_service
  } else if has_large_segments(samples, children) and not has_settled_pair(samples, children) {
    :lone_worker
  } else {
    :steady(range(samples, children, cost, budget))
  }

  proof figures_are_from_samples(children, samples, warm_up, named)
  proof services.total_is_from_samples(children, samples, warm_up, named, false)
  proof services.total_is_from_samples(children, samples, warm_up, named, true)
  proof services.full_buffers_cost_more(samples, named)
  prove every sample in samples {
    evidence.service_peaks(seen, sample.workers, named, true) <= full_cost
  } by {
    services.cost_covers_sample(samples, sample, named, true)
  }

  prove if answer is :steady(found) and found.cautious.more > 0 {
    every sample in samples {
      every member in seen {
        if not evidence.is_service(evidence.sightings(seen, (member.pid, member.started)), named) {
          paid_once(sample)
              + sample.shared.unfilled_kib
              + cost.full
              + (running_count(children) + found.cautious.more)
                * (member.private_kib + member.unfilled_kib)
            <= budget
        }
      }
    }
  }

  prove if answer is :steady(_) | :lone_worker {
    (answer is :lone_worker) == evidence.leaves_segments_in_doubt(samples, warm_up, named)
  } by {
    doubt_is_from_samples(children, samples, warm_up, named)
  }

  Forecast { parent, children, services: cost, answer }
}

// Says whether the margin could be too small, if each worker needed the segments that are paid
// once.
fn has_large_segments(samples: [Sample], children: [Child]) -> Bool {
  require children.any(child => child.is_settled_worker())

  claim result == are_segments_large(samples, children)

  largest = largest_peak(children.filter(child => child.is_settled_worker()))
  samples.any(sample => 10 * (sample.shared.segments_kib + sample.shared.unfilled_kib) > largest)
}

// It takes two workers at the same time to tell a buffer from a common segment.
fn has_settled_pair(samples: [Sample], children: [Child]) -> Bool {
  claim result == holds_settled_pair(samples, children)

  var settled = Set<Identity>()
  for at, child in children {
    invariant every who: Identity { settled.has(who) == is_settled(who, children[..at]) }

    if child.is_settled_worker() { settled.add((child.track.pid, child.track.started)) }
  }

  samples.any(sample => has_two_of(sample.workers, settled))
}

fn has_two_of(members: [Member], wanted: Set<Identity>) -> Bool {
  members.any(
    one => wanted.has((one.pid, one.started))
      and members.any(
        other => (one.pid, one.started) != (other.pid, other.started)
          and wanted.has((other.pid, other.started))
      )
  )
}

fn range(samples: [Sample], children: [Child], cost: Cost, budget: Kib) -> Range {
  require samples.size > 0, children.any(child => child.is_settled_worker())

  claim if cost.as_seen <= cost.full { 0 <= result.cautious.more <= result.hopeful.more }

  // The promised workers fit beside what any sample paid once, with its segments full, even if they
  // and all the running ones grow as large as any worker that was seen, with its buffers full.
  claim every sample in samples {
    every child in children {
      if result.cautious.more > 0 and not child.is_service {
        paid_once(sample)
            + sample.shared.unfilled_kib
            + cost.full
            + (running_count(children) + result.cautious.more) * child.track.full_peak
          <= budget
      }
    }
  }

  // At the hopeful end they fit too, if each is as large as the average settled worker.
  claim every sample in samples {
    if result.hopeful.more > 0 {
      paid_once(sample)
          + cost.as_seen
          + set_aside(children, result.hopeful.each)
          + result.hopeful.more * result.hopeful.each
        <= budget
    }
  }

  claim result.hopeful.each * settled_count(children) >= settled_total(children)

  claim result.cautious == estimate(
    budget,
    heaviest(samples, true),
    with_margin(cost.full),
    cautious_cost(children),
    children,
  )
  claim result.hopeful
    == estimate(budget, heaviest(samples, false), cost.as_seen, hopeful_cost(children), children)

  with_segments_full = heaviest(samples, fills_segments: true)
  as_seen = heaviest(samples, fills_segments: false)
  full_services = with_margin(cost.full)
  Range {
    cautious: estimate(
      budget,
      with_segments_full,
      full_services,
      cautious_cost(children),
      children,
    ),
    hopeful: estimate(budget, as_seen, cost.as_seen, hopeful_cost(children), children),
  }
}

// Returns what was paid once in the sample where that was most.
fn heaviest(samples: [Sample], fills_segments: Bool) -> Once {
  require samples.size > 0

  claim every sample in samples {
    result.total()
      >= paid_once(sample) + if fills_segments { sample.shared.unfilled_kib } else { 0 }
  }

  // In a tie, that's the first.
  claim any at, sample in samples {
    result == once_in(sample, fills_segments) and every earlier in 0..at {
      once_in(samples[earlier], fills_segments).total() < result.total()
    }
  }

  var most = once_in(samples[0], fills_segments)
  for sample in samples {
    once = once_in(sample, fills_segments)
    if once.total() > most.total() { most = once }
  }

  most
}

fn once_in(sample: Sample, fills_segments: Bool) -> Once {
  Once {
    parent: sample.parent.private_kib,
    inherited: sample.shared.inherited_kib,
    files: sample.shared.files_kib,
    segments: sample.shared.segments_kib,
    unfilled: if fills_segments { sample.shared.unfilled_kib } else { 0 },
  }
}

// Any worker can raise this, even a newborn or one that has exited, and none can lower it.
pub fn largest_peak(children: [Child]) -> Kib {
  claim every child in children { child.is_service or child.track.peak <= result }
  claim result == 0 or any child in children { not child.is_service and child.track.peak == result }

  var largest: Kib = 0
  for child in children {
    if not child.is_service { largest = max(largest, child.track.peak) }
  }

  largest
}

pub fn largest_full_peak(children: [Child]) -> Size {
  claim every child in children { child.is_service or child.track.full_peak <= result }
  claim result == 0
    or any child in children { not child.is_service and child.track.full_peak == result }

  var largest: Size = 0
  for child in children {
    if not child.is_service { largest = max(largest, child.track.full_peak) }
  }

  largest
}

fn with_margin(amount: Int) -> Int {
  require amount >= 0

  claim result == amount + amount.ceil_div(10)

  amount + (amount * margin_percent).ceil_div(100)
}

// Both costs are at least 1 KiB, since no process is free and the room is divided by them.
fn cautious_cost(children: [Child]) -> Int {
  claim result == max(largest_full_peak(children) + largest_full_peak(children).ceil_div(10), 1)

  max(with_margin(largest_full_peak(children)), 1)
}

fn hopeful_cost(children: [Child]) -> Int {
  require children.any(child => child.is_settled_worker())

  claim result == max(settled_total(children).ceil_div(settled_count(children)), 1)
  claim result <= max(largest_peak(children), 1)

  spec largest = largest_peak(children)
  var total = 0, count = 0
  for at, child in children {
    invariant total == settled_total(children[..at]) and count == settled_count(children[..at])
    invariant total <= count * largest

    if child.is_settled_worker() {
      total += child.track.peak
      count += 1
    }
  }

  max(total.ceil_div(count), 1)
}

fn estimate(
  budget: Kib,
  once: Once,
  for_services: Int,
  each_worker: Int,
  children: [Child],
) -> Estimate {
  require each_worker >= 1

  claim result.once == once and result.services == for_services and result.each == each_worker
  claim result.running == set_aside(children, each_worker)
  claim result.running >= running_count(children) * each_worker
  claim result.room == budget - once.total() - for_services - result.running

  // As many as fit, and no more.
  claim result.more >= 0 and (result.more + 1) * each_worker > result.room
  claim result.more == 0 or result.more * each_worker <= result.room

  var running = 0
  for child in children {
    if child.is_running_worker() { running += charge(child, each_worker) }
  }

  room = budget - once.total() - for_services - running
  Estimate {
    once,
    services: for_services,
    running,
    room,
    each: each_worker,
    more: max(room, 0) / each_worker,
  }
}

// A small worker may be young, idle or unreadable, so it's charged as if it had grown.
fn charge(worker: Child, each_worker: Int) -> Int { max(worker.track.peak, each_worker) }

spec fn paid_once(sample: Sample) -> Int {
  shared = sample.shared
  sample.parent.private_kib + shared.inherited_kib + shared.files_kib + shared.segments_kib
}

spec fn running_count(children: [Child]) -> Int {
  children.count(child => child.is_running_worker())
}

spec fn set_aside(children: [Child], each_worker: Int) -> Int {
  children.sum(child => if child.is_running_worker() {
    max(child.track.peak, each_worker)
  } else {
    0
  })
}

spec fn settled_count(children: [Child]) -> Int {
  children.count(child => child.is_settled_worker())
}

spec fn settled_total(children: [Child]) -> Int {
  children.sum(child => if child.is_settled_worker() { Int(child.track.peak) } else { 0 })
}
