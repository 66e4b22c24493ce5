// Whose a segment or a slice is if a service maps it too.
import unix
import ../fake_proc { Fake, Run, Segment, Window, disk_with }
import ../layouts { Half, hosted_slices, table_and_slices }
import ../small_family {
  costs, family, filled_by, logger, loggers_part, map_segments, sample, segment_costs,
}

with Fs, Disk, FileInfo, FileControl = disk_with(family), Process = unix.FakeProcess.new()

fn rooms() -> List<Int> {
  sample().workers[..3].map(worker => Int(worker.unfilled_kib))
}

test "a buffer that one worker shares with a service is that worker's, and has room to fill" {
  hosts = copy [110, 100][..each(1, 2)]
  buffers = [101, 102, 103].map(pid => Segment {
    mappers: hosts + [pid],
    runs: [
      Run { size: 600, users: hosts + [pid], is_swapped: each(false, true) },
      Run { size: 900 },
    ],
  })

  map_segments(buffers, [logger], name: each("/dev/zero", "/run/shop/buffer"))
  expect segment_costs() == ([600, 600, 600], 0)
  expect rooms() == [900, 900, 900] and loggers_part() == (0, 0)
}

test "a service's segment is its own, or is paid for once if the parent maps it too" {
  map_segments([filled_by([110], [110], size: 60), filled_by([100, 110], [100, 110])], [logger])
  expect segment_costs() == ([0, 0, 0], 600) and loggers_part() == (60, 0)
}

test "a service doesn't show that a common segment is a worker's, even if it has a gap" {
  helper = Fake { pid: 210, parent: 110 }
  map_segments([filled_by([101]), filled_by([110], mappers: [110])], [logger, helper])
  if each(false, true) { Fs.denied = ["/proc/210/smaps"] }
  expect segment_costs() == ([0, 0, 0], 600)
}

// /proc doesn't say which slice holds the pages that only hosts have touched, so they go to the
// first with room.
fn slice_costs(halves: [[Half; 2]]) -> List<Int> {
  var costs = halves.map(
    pair => 600 * pair.count(
      half => half.by_worker or half.is_swapped or not (half.by_parent or half.by_logger)
    )
  )
  for at in 0..3 { costs[at] = min(costs[at] + 3600 - costs.sum(), 2100) }
  costs
}

test "a slice is its worker's, whichever hosts use it too" (halves: [[Half; 2]; 3]) {
  var segment = hosted_slices(Run { size: 60, users: [100, 110, 101, 102, 103] }, halves)
  segment.windows += [101, 102, 103].map(pid => Window { pid, from: 0, until: 1 })
  map_segments([segment], [logger], name: each("/dev/zero", "/run/buffers"))
  expect segment_costs() == (slice_costs(halves), 60)
  expect rooms() == slice_costs(halves).map(cost => 2100 - cost) and loggers_part() == (0, 0)
}

test "each host keeps its own table beside the slices" (halves: [[Half; 2]; 3]) {
  var segment = hosted_slices(Run { size: 6000, users: [100] }, halves)
  segment.runs.push(Run { size: 60, users: [110] })
  segment.mappers = []
  segment.windows += [100, 110].map(pid => Window { pid, from: 1, until: 10 })
  segment.windows += [
    Window { pid: 100, from: 0, until: 1 },
    Window { pid: 110, from: 10, until: 11 },
  ]
  map_segments([segment], [logger])
  expect segment_costs() == (slice_costs(halves), 6000) and loggers_part() == (60, 0)
}

test "two hosts give up no more than their shares of a slice" {
  half = Half { by_worker: true, by_parent: true, by_logger: true, is_swapped: false }
  var segment = hosted_slices(Run { size: 6000, users: [100, 300] }, [[half; 2]; 3])
  segment.mappers = [100]
  segment.windows.push(Window { pid: 110, from: 1, until: 10 })
  map_segments([segment], [logger])
  expect segment_costs() == ([1200, 1200, 1200], 6000) and loggers_part() == (0, 0)
  expect sample().parent.private_kib == 500 + 3000
}

test "a table that the hosts share stays out of slices that have room for it" {
  half = Half { by_worker: true, by_parent: each(false, true), by_logger: true, is_swapped: false }
  map_segments([hosted_slices(Run { size: 6000, users: [100, 110] }, [[half; 2]; 3])], [logger])
  expect segment_costs() == ([1200, 1200, 1200], 6000) and loggers_part() == (0, 0)
}

test "a service's own slice has room to fill" {
  var segment = table_and_slices()
  segment.runs += [Run { size: 60, users: [110] }, Run { size: 900 }]
  segment.windows += [
    Window { pid: 100, from: 1, until: 9 },
    Window { pid: 110, from: 7, until: 9 },
  ]
  map_segments([segment], [logger])
  expect segment_costs() == ([400, 400, 400], 6400) and loggers_part() == (60, 900)
}
