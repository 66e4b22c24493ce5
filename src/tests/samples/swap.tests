// Follows swapped pages all the way from a made-up /proc to the answer.
import unix
import ../fake_proc { Fake, Run, Segment, disk_with, heap_map, put, put_stat, segment_maps }
import ../../forecast { Answer }
import ../../recording { Sample }
import ../../units { Kib }

const parent = Fake { pid: 100, parent: 1, name: "server" }
const large = Fake { pid: 101, private: 20_000 }
const small = Fake { pid: 102 }
const other = Fake { pid: 103 }

// It's a newborn, unless a test makes it a gap.
const latecomer = Fake { pid: 104 }

// It's older than the parent, unless a test makes it a helper that has detached.
const stranger = Fake { pid: 30, parent: 1 }

const everyone: List<Fake> = [parent, large, small, other, latecomer, stranger]

with Fs, Disk, FileInfo, FileControl = disk_with(everyone), Process = unix.FakeProcess.new()

fn sample_of(heap: [Run], segments: [Segment] = [], is_detached: Bool = false) -> Sample {
  for fake in everyone {
    put(fake, heap_map(heap, fake.pid) + segment_maps(segments, fake.pid))
  }

  if is_detached { put_stat(Fake { ..stranger, started: 5 }) }
  var sample = parent.sample() else panic("it's alive")
  sample.parent.age_ms = 1h
  for edit worker in sample.workers {
    worker.age_ms = if worker.pid == latecomer.pid { 1s } else { 1h }
  }

  sample
}

fn answer_for(samples: [Sample], budget: Kib = 1_000_000) -> Answer {
  forecast.of(samples, budget, warm_up: 1m).answer
}

fn more(sample: Sample, budget: Kib) -> (Int, Int) {
  :steady(found) = answer_for(List.filled(5, sample), budget) else panic("nothing is changing")
  (found.cautious.more, found.hopeful.more)
}

test "a cache that the parent shares with a newborn doesn't make room by going into swap" {
  cache = Run { size: 12_000, users: [parent.pid, latecomer.pid] }
  expect more(sample_of([cache]), budget: 120_000) == (0, 8)
  expect more(sample_of([Run { ..cache, is_swapped: true }]), budget: 120_000) == (0, 8)
}

test "pages that a stranger shares are paid for in full, in memory or in swap" {
  pages = Run { size: 180, users: [other.pid, stranger.pid], is_swapped: each(false, true) }
  expect sample_of([pages]).shared.inherited_kib == 180
}

test "the room for shared swap is paid once, and takes in at most one member's private swap" {
  family = everyone[..5].map(fake => fake.pid)
  preload = Run { size: 60_000, users: family, is_swapped: true }
  expect sample_of([preload]).shared.inherited_kib == 60_000

  heaps = family.map(pid => Run { size: 900, users: [pid], is_swapped: true })
  expect sample_of(heaps).shared.inherited_kib == 0
  expect sample_of(heaps + [preload]).shared.inherited_kib == 60_900
}

test "a parent's leak is seen while what it shares with its workers is swapped out" {
  family = [parent, large, small, other].map(fake => fake.pid)
  samples = List.filled_by(9, at => sample_of([
    Run { size: 600 * at, users: [parent.pid] },
    Run { size: 1200 * at, users: family, is_swapped: true },
    Run { size: 12_000 - 1200 * at, users: family },
  ]))

  found = forecast.of(samples, budget: 1_000_000, warm_up: 1m)
  expect found.parent.warm_readings == List.filled_by(9, at => 13_000 + 600 * at)
  expect found.parent.is_climbing()
}

// Pages of a heap, by which of `everyone` use them, and whether they go into swap.
data Stretch { users: [Bool; 6], units: Units, is_swapped: Bool }
type Units = Int where 1 <= it <= 100
type Stretches = List<Stretch> where it.size <= 6
type Position = Int where 0 <= it < 4

// It divides evenly among up to six processes.
const unit = 60

data Plan {
  heap: Stretches,
  holder: Position,  // This member is among the users of each shared stretch that's swapped.
  is_denied: Bool,   // The latecomer is a gap, and not a newborn.
  is_detached: Bool,
  swapped_buffers: [Bool; 3],
  is_table_swapped: Bool,
}

fn Plan.sample(self, has_swap: Bool) -> Sample {
  heap = @heap.map(stretch => {
    var users = copy stretch.users
    if stretch.is_swapped and users.count(is_user => is_user) > 1 { users[@holder] = true }
    Run {
      size: unit * stretch.units,
      users: pids_of(users),
      is_swapped: has_swap and stretch.is_swapped,
    }
  })

  family = everyone[..5].map(fake => fake.pid)
  var segments = List.filled_by(3, at => Segment {
    mappers: [parent.pid, large.pid + at],
    runs: [
      Run {
        size: 600 * (at + 1),
        users: [parent.pid, large.pid + at],
        is_swapped: has_swap and @swapped_buffers[at],
      },
    ],
  })

  segments.push(Segment {
    mappers: family,
    runs: [
      Run { size: 6000, users: family, is_swapped: has_swap and @is_table_swapped },
      Run { size: 900 },
    ],
  })

  sample_of(heap, segments, @is_detached)
}

fn pids_of(users: [Bool]) -> List<Int> {
  var pids = List<Int>()
  for at, fake in everyone {
    if users[at] { pids.push(fake.pid) }
  }

  pids
}

test "swapping pages out raises neither end, whatever the budget" (plan: Plan) {
  if plan.is_denied { Fs.denied = ["/proc/{latecomer.pid}/smaps"] }
  (resident, swapped) = (plan.sample(has_swap: false), plan.sample(has_swap: true))
  for budget in 100_000..400_000 by 2000 {
    (before, after) = (more(resident, Kib(budget)), more(swapped, Kib(budget)))
    expect after.0 <= before.0 and after.1 <= before.1
  }
}
