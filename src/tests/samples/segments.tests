// Whose a shared memory segment is, and what it costs.
import unix
import ../../recording { Shared }
import ../fake_proc { Fake, Run, Segment, Window, disk_with, put_stat }
import ../layouts { Plan, end_to_end, part_size }
import ../small_family { costs, everyone, family, filled_by, map_segments, sample, segment_costs }

with Fs, Disk, FileInfo, FileControl = disk_with(family), Process = unix.FakeProcess.new()

// Nothing tells a buffer from the parent's own segment if several workers map it and none uses it.
fn Plan.has_idle_worker(self) -> Bool {
  @buffers.any(buffer => buffer.parts.all(part => part.touch is :parent_alone))
}

test "each worker pays for its own buffer, and the family once for its table" (plan: Plan) {
  has_onlookers = plan.layout is :seen_by_later_workers | :seen_by_all
  if plan.has_idle_worker() and (has_onlookers or plan.latecomer is :newborn) { return }

  var segments = [101, 102, 103].map(worker => plan.buffer_of(worker))
  if plan.layout is :slices { segments = [end_to_end(segments)] }
  if plan.has_table {
    segments.push(Segment { mappers: everyone, runs: [Run { size: 6000, users: everyone }] })
  }

  // The latecomer's pid is the lowest, as after the pids have wrapped around.
  latecomer = Fake { pid: 10, started: 50 }
  if plan.latecomer is :newborn | :denied {
    for edit segment in segments { segment.mappers.push(latecomer.pid) }
  }

  more: List<Fake> = if plan.latecomer is :absent { [] } else { [latecomer] }
  map_segments(segments, more, name: each("/dev/zero", "/run/shop/buffer"))
  if plan.latecomer is :denied { Fs.denied = ["/proc/10/smaps"] }
  expect segment_costs() == (List.filled(3, 2 * part_size), if plan.has_table { 6000 } else { 0 })
}

fn swapped_out(size: Int) -> Segment {
  Segment { mappers: everyone, runs: [Run { size, is_swapped: true }] }
}

test "a segment that every inspected worker maps is paid once, if only one worker has any" {
  map_segments([
    Segment { mappers: everyone, runs: [Run { size: 500, users: [101] }, Run { size: 500 }] },
    filled_by([101], mappers: [100, 101], size: 60),
  ])
  if each(false, true) { Fs.denied = ["/proc/201/smaps"] }
  expect sample().shared == Shared { inherited_kib: 8000, segments_kib: 500, unfilled_kib: 500 }
  expect costs()[0] == (101, 1060, true)

  Fs.denied = ["/proc/102/smaps"]
  expect sample().shared == Shared { inherited_kib: 8000, segments_kib: 500, unfilled_kib: 500 }
}

test "it's the worker's if another worker doesn't map it, or has a segment too" {
  map_segments([filled_by([101], mappers: [100, 101, 102])])
  expect segment_costs() == ([600, 0, 0], 0)

  map_segments([filled_by([101]), filled_by([102], mappers: [102], size: 60)])
  expect segment_costs() == ([600, 60, 0], 0)
}

test "a worker whose helper has exited still shows that a segment isn't common" {
  map_segments([filled_by([101], mappers: [100, 101, 102])])
  put_stat(Fake { pid: 202, parent: 201, is_zombie: true })
  expect costs()[0] == (101, 1600, true)
}

test "a segment that two workers have touched is paid once" {
  map_segments([filled_by([101, 201], mappers: [101, 103, 201]), filled_by([102], mappers: [102])])
  expect segment_costs() == ([0, 600, 0], 600)
}

test "a lone worker pays for a segment just if the parent doesn't map it" {
  map_segments([filled_by([100, 101]), filled_by([101], mappers: [101], size: 60)])
  for pid in [102, 103, 201, 202] { _ = Fs.files.swap_remove("/proc/{pid}/stat") }
  expect costs() == [(101, 1060, true)]
  expect sample().shared.segments_kib == 600
}

test "a worker's buffer is charged as far as it's filled, and its swap is shown" {
  runs: List<Run> = [Run { size: 60, users: [100, 101] }, Run { size: 7, is_swapped: true }]
  map_segments([Segment { mappers: [100, 101], runs: runs + [Run { size: 900 }] }])
  expect segment_costs() == ([67, 0, 0], 0)
  expect sample().workers[0].swapped_kib == 7
  expect sample().workers[0].unfilled_kib == 900

  map_segments([Segment { mappers: [101], runs: [Run { size: 900 }] }])
  expect sample().workers[0].unfilled_kib == 0
}

test "segments that are all in swap are workers' if they make a set, and otherwise paid once" {
  map_segments([600, 60, 600, 60, 6000, 600, 60].map(size => swapped_out(size)))
  expect segment_costs() == ([660, 660, 660], 6000)
}

test "a ring buffer that a worker maps twice is paid for once" {
  ring = filled_by([101, 101], mappers: [101])
  map_segments([Segment { ..ring, windows: [Window { pid: 101, from: 0, until: 1 }] }])
  expect segment_costs() == ([600, 0, 0], 0)
}

test "a worker pays for both halves of its buffer in swap, though its helper maps one of them" {
  map_segments([
    Segment {
      mappers: [],
      runs: [103, 201].map(pid => Run { size: 600, users: [pid], is_swapped: true }),
      windows: [Window { pid: 103, from: 0, until: 1 }, Window { pid: 201, from: 1, until: 2 }],
    },
  ])
  expect segment_costs() == ([0, 0, 1200], 0)
}

// Which part of a buffer of two runs a map shows.
table Reach | from: Size | until: Size {
  front     | 0          | 1
  back      | 1          | 2
  whole     | 0          | 2
}

test "a buffer costs its size, however its worker and helper map it" (
  maps: [(Bool, Reach); 4],
  is_swapped: [Bool; 2],
) {
  windows = maps.map(((is_helpers, reach)) => Window {
    pid: if is_helpers { 201 } else { 103 },
    from: reach.from,
    until: reach.until,
  })

  runs = List.filled_by(2, at => Run {
    size: 600,
    users: windows.filter(window => window.from <= at < window.until).map(window => window.pid),
    is_swapped: is_swapped[at],
  })

  map_segments([Segment { mappers: [], runs, windows }])
  expect segment_costs() == ([0, 0, 600 * runs.count(run => not run.users.is_empty())], 0)
}
