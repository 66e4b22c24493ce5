// Works out how many more workers fit in a budget, or why that can't be said yet. Every amount is
// in KiB.
import ./history { Track, Worker }
import ./recording { Sample }
import ./units { Kib }

// Added to the largest worker, for kernel memory that /proc doesn't show and for a busier day.
pub const margin_percent = 10

// What the family pays for once, however many workers it has.
pub data Once { parent: Kib, inherited: Kib, files: Kib, segments: Kib, unfilled: Kib }

pub fn Once.total(self) -> Int { @parent + @inherited + @files + @segments + @unfilled }

// One end of the range, with every line of its arithmetic.
pub data Estimate {
  once: Once,
  running: Int,  // What's set aside for the workers that already run.
  room: Int,     // What's left of the budget, which may be less than nothing.
  each: Int,     // What one more worker adds.
  more: Int,
}

pub data Range { cautious: Estimate, hopeful: Estimate }

pub type Answer =
  | steady(Range)
  | climbing
  | parent_unmeasured  // So what's paid once isn't known.
  | no_settled_worker  // So what a worker adds isn't known.

pub data Forecast { parent: Track, workers: List<Worker>, answer: Answer }

pub fn of(samples: [Sample], budget: Kib, warm_up: Duration) -> Forecast {
  require samples.size > 0

  parent = history.parent(samples, warm_up)
  workers = history.workers(samples, warm_up)
  answer: Answer = if parent.is_climbing() or workers.any(worker => worker.standing is :climbing) {
    :climbing
  } else if not workers.any(worker => worker.standing is :settled) {
    :no_settled_worker
  } else if not parent.can_be_judged() {
    :parent_unmeasured
  } else {
    :steady(range(samples, workers, budget))
  }

  Forecast { parent, workers, answer }
}

fn range(samples: [Sample], workers: [Worker], budget: Kib) -> Range {
  require samples.size > 0, workers.any(worker => worker.standing is :settled)

  with_segments_full = heaviest(samples, fills_segments: true)
  as_seen = heaviest(samples, fills_segments: false)
  Range {
    cautious: estimate(budget, with_segments_full, cautious_cost(workers), workers),
    hopeful: estimate(budget, as_seen, hopeful_cost(workers), workers),
  }
}

// Returns what was paid once in the sample where that was most.
fn heaviest(samples: [Sample], fills_segments: Bool) -> Once {
  require samples.size > 0

  var most = once_in(samples[0], fills_segments)
  for sample in samples {
    once = once_in(sample, fills_segments)
    if once.total() > most.total() { most = once }
  }

  most
}

fn once_in(sample: Sample, fills_segments: Bool) -> Once {
  Once {
    parent: sample.parent.private_kib,
    inherited: sample.shared.inherited_kib,
    files: sample.shared.files_kib,
    segments: sample.shared.segments_kib,
    unfilled: if fills_segments { sample.shared.unfilled_kib } else { 0 },
  }
}

// Any worker can raise this, even a newborn or one that has exited, and none can lower it.
pub fn largest_peak(workers: [Worker]) -> Kib {
  var largest: Kib = 0
  for worker in workers { largest = max(largest, worker.track.peak) }
  largest
}

// Both costs are at least 1 KiB, since no process is free and the room is divided by them.
fn cautious_cost(workers: [Worker]) -> Int {
  max((largest_peak(workers) * (100 + margin_percent)).ceil_div(100), 1)
}

fn hopeful_cost(workers: [Worker]) -> Int {
  require workers.any(worker => worker.standing is :settled)

  var total = 0, count = 0
  for worker in workers {
    if worker.standing is :settled {
      total += worker.track.peak
      count += 1
    }
  }

  max(total.ceil_div(count), 1)
}

fn estimate(budget: Kib, once: Once, each_worker: Int, workers: [Worker]) -> Estimate {
  require each_worker >= 1

  // A small worker may be young, idle or unreadable, so it's charged as if it had grown.
  var running = 0
  for worker in workers {
    if worker.track.is_running { running += max(worker.track.peak, each_worker) }
  }

  room = budget - once.total() - running
  Estimate { once, running, room, each: each_worker, more: max(room, 0) / each_worker }
}
