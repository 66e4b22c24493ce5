import random
import ./tests/made_up { called, family, missed, worker }
import ./recording { Member }
import ./units { Pid }

fn answer_for(samples: [Sample], budget: Kib = 1_000_000) -> Answer {
  of(samples, budget, warm_up: 1m, named: ["job", "cache"]).answer
}

fn more(samples: [Sample], budget: Kib = 1_000_000) -> (Int, Int) {
  :steady(found) = answer_for(samples, budget) else panic("expected a steady answer")
  (found.cautious.more, found.hopeful.more)
}

const pair: List<Member> = [worker(1, 10_000), worker(2, 20_000)]

test "both ends of the range show their arithmetic" {
  once = Once { parent: 10_000, inherited: 70_000, files: 20_000, segments: 0, unfilled: 0 }
  expect answer_for(family(_ => pair)) == :steady(Range {
    cautious: Estimate {
      once,
      services: 0,
      running: 44_000,
      room: 856_000,
      each: 22_000,
      more: 38,
    },
    hopeful: Estimate { once, services: 0, running: 35_000, room: 865_000, each: 15_000, more: 57 },
  })
}

test "a worker fits only if all of it does" {
  samples = family(_ => pair)
  expect more(samples, budget: 166_000).0 == 1
  expect more(samples, budget: 165_999).0 == 0
  expect more(samples, budget: 1) == (0, 0)
}

test "a newborn or a gap is charged as a grown worker, and is in no average" {
  small = each(worker(3, 10, age: 1s), missed(3, :denied), missed(3, :hidden))
  expect more(family(_ => pair + [small])) == (37, 56)
}

test "a worker that has exited is in no average, and needs no room" {
  last = missed(3, :exited)
  expect more(family(at => pair + [if at == 9 { last } else { worker(3, 10) }])) == (38, 57)
}

test "a worker costs what it did at its peak" {
  expect more(family(at => [worker(1, if at == 2 { 100_000 } else { 1000 })])) == (7, 8)
}

test "the heaviest sample says what's paid once, and the cautious end lets segments fill" {
  var samples = family(_ => pair)
  samples[3].shared.files_kib += 150_000
  samples[5].shared.unfilled_kib = 440_000
  expect more(samples) == (18, 47)
}

test "there's no number while a worker or the parent is climbing" {
  expect answer_for(family(at => pair + [worker(3, 1000 + 100 * at)])) == :climbing

  var samples = family(_ => pair)
  for at in 0..samples.size { samples[at].parent.private_kib += 1000 * at }
  expect answer_for(samples) == :climbing
}

test "there's no number without a settled worker, or without the parent" {
  expect answer_for(family(_ => [])) == :no_settled_worker
  expect answer_for(family(_ => [worker(1, 10, age: 1s), missed(2, :denied)])) == :no_settled_worker
  expect answer_for(family(_ => pair)[..4]) == :no_settled_worker

  var samples = family(_ => pair)
  for edit sample in samples { sample.parent = missed(100, :denied) }
  expect answer_for(samples) == :parent_unmeasured
}

// Gives the family segments in just one of its samples.
fn with_segments(take samples: List<Sample>, filled: Kib, unfilled: Kib = 0) -> List<Sample> {
  samples[3].shared.segments_kib = filled
  samples[3].shared.unfilled_kib = unfilled
  samples
}

test "one settled worker gets a number just if the segments are within a tenth of its peak" {
  others = [worker(2, 200_000, age: 1s), missed(3, :denied)][..each(0..=2)]
  samples = family(_ => [worker(1, 102_400)] + others)
  expect answer_for(with_segments(samples, 4096, unfilled: 6144)) is :steady(_)
  expect answer_for(with_segments(samples, 4096, unfilled: 6145)) == :lone_worker
}

test "two settled workers show whose the segments are only if a sample holds both" {
  var samples = family(at => [if at < 5 { pair[0] } else { pair[1] }])
  expect answer_for(with_segments(samples, 2000)) is :steady(_)
  expect answer_for(with_segments(samples, 2001)) == :lone_worker
  samples[5].workers = pair
  expect answer_for(with_segments(samples, 2001)) is :steady(_)
}

test "the other reasons for no number come before a lone worker's segments" {
  expect answer_for(with_segments(family(at => [worker(1, 1000 + 100 * at)]), 9000)) == :climbing
  expect answer_for(with_segments(family(_ => [worker(1, 10, age: 1s)]), 9000))
    == :no_settled_worker

  var samples = with_segments(family(_ => [worker(1, 1000)]), 9000)
  for edit sample in samples { sample.parent = missed(100, :denied) }
  expect answer_for(samples) == :parent_unmeasured
}

test "the largest sizes don't overflow" {
  samples = family(_ => List.filled_by(100, at => worker(Pid(at + 1), units.max_kib)))
  expect more(samples, budget: units.max_kib) == (0, 0)
}

test "no newborn or gap improves either end" (sizes: [u16; 3], extra: u16, is_gap: Bool) {
  grown = List.filled_by(3, at => worker(Pid(at + 1), sizes[at]))
  unsettled = if is_gap {
    Member { ..missed(9, :denied), private_kib: extra }
  } else {
    worker(9, extra, age: 59s)
  }

  (cautious_before, hopeful_before) = more(family(_ => grown))
  (cautious, hopeful) = more(family(_ => grown + [unsettled]))
  expect cautious <= cautious_before and hopeful <= hopeful_before and cautious <= hopeful
}

// Whatever it was doing before, it's seen to rest, serve a request and rest again near the end.
fn busy_readings(requests: [u16], last_requests: [u16]) -> List<Int> {
  extras: List<Int> =
    requests.map(size => Int(size)) + [0, 9000, 0] + last_requests.map(size => Int(size))
  extras.map(extra => 100_000 + extra)
}

test "no member's requests cost the family its answer" (requests: [u16], last: [u16; 2]) {
  readings = busy_readings(requests, last)
  samples = match each(0..3) {
    0 => family(at => [worker(1, readings[at])], count: readings.size)
    1 => family(at => pair + [worker(3, readings[at], age: 1s)], count: readings.size)
    else => family(_ => pair, count: readings.size)
      .map(sample => Sample { ..sample, parent: worker(100, readings[sample.at_ms.seconds() / 2]) })
  }

  expect answer_for(samples) is :steady(_)
}

test "a newborn may come and go before it has five readings" {
  readings = [30_000, 40_000, 30_000, 40_000]
  samples = family(at => if at < 6 { pair } else { pair + [worker(3, readings[at - 6], age: 1s)] })
  expect answer_for(samples) is :steady(_)
}

// A worker that's busy for all of its last five readings can still look as if it has grown.
test "sixteen workers that are each busy 30% of the time nearly always get an answer" {
  var rng = random.new(1), refusals = 0
  for _ in 0..100 {
    samples = family(count: 31, workers_at: _ => List.filled_by(16, at => {
      worker(Pid(at + 1), if rng.below(10) < 3 { 112_640 } else { 102_400 })
    }))

    if answer_for(samples) is :climbing { refusals += 1 }
  }

  expect refusals <= 8
}

fn range_for(samples: [Sample]) -> Range {
  :steady(found) = answer_for(samples) else panic("expected a steady answer")
  found
}

test "a service is paid for once, and changes nothing in what the workers cost" {
  (peak, unfilled, full_cost) = each((300_000, 10_000, 341_000), (1001, 0, 1102))
  job = Member { ..called("job", worker(3, peak)), unfilled_kib: Kib(unfilled) }
  (found, without) = (range_for(family(_ => pair + [job])), range_for(family(_ => pair)))
  expect (found.cautious.services, found.hopeful.services) == (full_cost, peak)
  for (end, other) in [(found.cautious, without.cautious), (found.hopeful, without.hopeful)] {
    expect (end.each, end.running, end.room)
      == (other.each, other.running, other.room - end.services)
  }
}

// Each has a peak in its first sample, and has gone before the last.
data Job { is_cache: Bool, peak: u16, is_held: [Bool; 4] }

test "each name is paid for as in the sample where its services come to most" (jobs: [Job; 5]) {
  var samples = family(_ => pair)
  for index, job in jobs {
    for at, is_held in job.is_held {
      member = worker(Pid(10 + index), if job.is_held.find(true) == at { job.peak } else { 0 })
      if is_held {
        samples[at].workers.push(called(if job.is_cache { "cache" } else { "job" }, member))
      }
    }
  }

  expected = [false, true].sum(is_cache => {
    sums = List.filled_by(
      4,
      at => jobs.sum(job => Int(job.is_cache == is_cache and job.is_held[at]) * job.peak),
    )
    sums.max() else panic("there are four")
  })

  found = range_for(samples)
  expect found.hopeful.services == expected
  expect found.cautious.services == (expected * 11).ceil_div(10)
}

test "a climbing service gets no number, even if it has gone" {
  until = each(7, 10)
  samples = family(at => pair + [called("job", worker(3, 1000 + 100 * at))][..Int(at < until)])
  expect answer_for(samples) == :climbing
}

test "an unsettled service gets no number while it runs, just before a lone worker's segments" {
  job = called("job", each(worker(3, 10, age: 1s), missed(3, :denied), missed(3, :hidden)))
  expect answer_for(family(at => if at < 9 { pair + [job] } else { pair })) is :steady(_)
  expect answer_for(family(_ => [job])) == :no_settled_worker

  var samples = with_segments(family(_ => [pair[0], job]), 9000)
  expect answer_for(samples) == :unsettled_service
  for edit sample in samples { sample.parent = missed(100, :denied) }
  expect answer_for(samples) == :parent_unmeasured
}

test "a service is no second worker, and its size excuses no segment" {
  samples = family(_ => [pair[0], called("job", worker(3, 400_000))])
  expect answer_for(with_segments(samples, 1001)) == :lone_worker
}

// Returns the MiB to allow at the cautious end and at the hopeful one.
fn allow(samples: [Sample], count: Int) -> (Int, Int) {
  found = of(samples, 1_000_000, warm_up: 1m, named: ["job", "cache"])
  :steady(ends) = found.answer else panic("expected a steady answer")
  (
    ends.cautious.allowance(found.children, WorkerCount(count)),
    ends.hopeful.allowance(found.children, WorkerCount(count)),
  )
}

test "an allowance is rounded up only if it isn't a whole MiB" {
  expect allow(family(_ => [worker(1, 2400)]), 1).1 == 100
  expect allow(family(_ => [worker(1, 2401)]), 1).1 == 101
}

test "of too many running workers the dearest are paid for, and none that has gone" {
  samples = family(at => [
    worker(1, 20_480),
    worker(2, 51_200),
    worker(3, 10_240),
    worker(4, 40_960),
    if at < 9 { worker(5, 102_400) } else { missed(5, :exited) },
  ])
  expect [1, 2, 3, 4, 5].map(count => allow(samples, count))
    == [(208, 148), (318, 188), (428, 218), (538, 248), (648, 278)]
}

test "the most workers of the largest size don't overflow" {
  largest = Member { ..worker(1, units.max_kib), unfilled_kib: units.max_kib }
  expect allow(family(_ => [largest]), 1_000_000) == (2_362_232_012_800_879, 1_073_741_824_000_098)
}

type Role = grown | newborn | denied | gone | service
data Drawn { role: Role, peak: u16, unfilled: u16 }

// It has two grown workers beside those that were drawn, so it always gets an answer.
fn drawn_family(drawn: [Drawn], unfilled: Kib) -> List<Sample> {
  samples = family(
    count: 6,
    workers_at: at => pair + List.filled_by(drawn.size, index => {
      Drawn { role, peak, unfilled: room } = drawn[index]
      member = Member { ..worker(Pid(10 + index), peak), unfilled_kib: room }
      match role {
        :grown => member
        :newborn => Member { ..member, age_ms: 1s }
        :denied => missed(member.pid, :denied)
        :gone => if at < 5 { member } else { missed(member.pid, :exited) }
        :service => called("job", member)
      }
    }),
  )

  with_segments(samples, 3000, unfilled)
}

test "an allowance pays for one worker after another, dearest first" (
  drawn: [Drawn; 5],
  unfilled: u16,
) {
  samples = drawn_family(drawn, unfilled)
  Range { cautious, hopeful } = range_for(samples)
  var waiting: List<Int> = [10_000, 20_000]
  for Drawn { role, peak, .. } in drawn {
    if role is :grown | :newborn { waiting.push(peak) }
    if role is :denied { waiting.push(0) }
  }

  var high = 103_000 + Int(unfilled) + cautious.services, low = 103_000 + hopeful.services
  for count in 1..=9 {
    peak = if waiting.find_max_by(peak => peak) is some(at) { waiting.remove(at) } else { 0 }
    high += max(peak, cautious.each)
    low += max(peak, hopeful.each)
    expect allow(samples, count) == ((high + 1023) / 1024, (low + 1023) / 1024)
    expect high >= low
  }
}

test "an allowance has room for the workers, and one MiB less hasn't" (
  drawn: [Drawn; 5],
  unfilled: u16,
  beyond: u16,
) {
  samples = drawn_family(drawn, unfilled)
  running = 2 + drawn.count(child => child.role is :grown | :newborn | :denied)
  wanted = Int(beyond) + 1
  (high, low) = allow(samples, running + wanted)
  expect more(samples, Kib(1024 * high)).0 >= wanted > more(samples, Kib(1024 * (high - 1))).0
  expect more(samples, Kib(1024 * low)).1 >= wanted > more(samples, Kib(1024 * (low - 1))).1
}
