// What each member pays where the workers map different parts of one segment.
import unix
import ../fake_proc { Fake, Run, Segment, Window, disk_with, put, segment_maps }
import ../layouts { Place, table_and_slices }
import ../small_family { everyone, family, map_segments, sample, segment_costs }

with Fs, Disk, FileInfo, FileControl = disk_with(family), Process = unix.FakeProcess.new()

test "a worker pays for all of its slice of a segment, though the parent maps the whole" {
  map_segments([
    Segment {
      mappers: [100],
      runs: [101, 102, 103].map(worker => Run { size: 600, users: [100, worker] }),
      windows: List.filled_by(3, at => Window { pid: 101 + at, from: at, until: at + 1 }),
    },
  ])
  expect segment_costs() == ([600, 600, 600], 0)
}

test "a slice is paid for once if the parent maps the slices one by one, in either order" {
  windows = List.filled_by(3, at => Window { pid: 101 + at, from: at, until: at + 1 })
  in_parent = windows.map(window => Window { ..window, pid: 100 })
  map_segments([
    Segment {
      mappers: [],
      runs: [101, 102, 103].map(worker => Run { size: 600, users: [100, worker] }),
      windows: windows + if each(false, true) { in_parent } else { in_parent.reversed() },
    },
  ])
  expect segment_costs() == ([600, 600, 600], 0)
}

test "the parent keeps a table that ends just where the first slice begins" {
  map_segments([table_and_slices()])
  expect segment_costs() == ([400, 400, 400], 6400)
  expect sample().parent.private_kib == 500 + 6400
  expect sample().workers.all(worker => worker.unfilled_kib == 0)
}

test "the parent keeps its table, though another of its maps takes in the slices" {
  var segment = table_and_slices()
  segment.windows.push(Window { pid: 100, from: 1, until: 7 })
  map_segments([segment])
  expect segment_costs() == ([400, 400, 400], 6400)
}

// A slice has three runs, and the parent maps the first `reach` of them.
data Lot { reach: RunCount, is_read_by_stranger: Bool, is_swapped: Bool }
type RunCount = Int where 0 <= it <= 3

fn Lot.run(self, size: Int, pid: Int) -> Run {
  Run {
    size,
    users: if @is_read_by_stranger { [pid, 300] } else { [pid] },
    is_swapped: @is_swapped,
  }
}

test "a map that meets no slice loses nothing, whatever else the parent maps" (lots: [Lot; 4]) {
  var pids: List<Int> = [101, 102, 103], segment = Segment { mappers: [], runs: [] }
  pids.insert(each(0..=3), 100)
  for at, pid in pids {
    (lot, from) = (lots[at], segment.runs.size)
    segment.runs += [lot.run(60, pid), lot.run(600, pid), Run { size: 1200 }]
    segment.windows.push(Window { pid, from, until: from + 3 })
    if pid != 100 and lot.reach > 0 {
      segment.windows.push(Window { pid: 100, from, until: from + lot.reach })
    }
  }

  map_segments([segment], name: each("/dev/zero", "/run/buffers"))
  expect segment_costs() == ([660, 660, 660], 660)
}

test "a worker pays for its slice of a segment, though they all map its header too" {
  var windows = List<Window>()
  for at in 0..3 {
    windows.push(Window { pid: 101 + at, from: 0, until: 1 })
    windows.push(Window { pid: 101 + at, from: at + 1, until: at + 2 })
  }

  header = Run { size: 60, users: [100, 101, 102, 103] }
  slices = [101, 102, 103].map(worker => Run { size: 600, users: [100, worker] })
  map_segments([Segment { mappers: [100], runs: [header] + slices, windows }])
  expect segment_costs() == ([600, 600, 600], 60)
}

test "a worker pays for its slice, though it shares a page with the next one" {
  edge = Run { size: 4 }
  map_segments([
    Segment {
      mappers: [100],
      runs: [101, 102, 103].flat_map(worker => [Run { size: 600, users: [100, worker] }, edge]),
      windows: List.filled_by(3, at => Window {
        pid: 101 + at,
        from: max(2 * at - 1, 0),
        until: 2 * at + 2,
      }),
    },
  ])
  expect segment_costs().0 == [600, 600, 600]
  expect sample().shared.segments_kib == 0
}

// Who maps one run of a segment by itself, and uses it. What's common has a size of its own, since
// nothing else tells it from a buffer once it's in swap.
table Tenant  | size: Int {
  first       | 600
  second      | 600
  third       | 600
  helper      | 600
  all_workers | 60
}

data Plot { tenant: Tenant, is_used_by_parent: Bool, is_swapped: Bool }

fn Tenant.pids(self) -> List<Int> {
  if self is :all_workers { [101, 102, 103] } else { [[101, 102, 103, 201][Int(self)]] }
}

test "each worker pays for the parts of a segment that it alone maps, and the family for the rest" (
  drawn: [Plot; 5],
  is_listed_in_reverse: Bool,
  has_newborn: Bool,
) {
  // It takes two workers' slices to show that a segment is sliced.
  plots = drawn + [Tenant.first, :second].map(tenant => Plot { ..drawn[0], tenant })
  var segment = Segment { mappers: [100, 104], runs: [] }
  for at, plot in plots {
    users = if plot.is_used_by_parent { plot.tenant.pids() + [100] } else { plot.tenant.pids() }
    segment.runs.push(Run { size: plot.tenant.size, users, is_swapped: plot.is_swapped })
    for pid in plot.tenant.pids() {
      segment.windows.push(Window { pid, from: at, until: at + 1 })
    }
  }

  if is_listed_in_reverse { segment.windows.reverse() }
  map_segments([segment], if has_newborn { [Fake { pid: 104, started: 50 }] } else { [] })
  [first, second, third, helper, common] = Tenant.all.map(
    tenant => tenant.size * plots.count(plot => plot.tenant == tenant)
  ) else panic("there are five")
  expect segment_costs() == ([first, second, third + helper], common)
}

test "a worker pays for its slice, though they all read the header through a map of the whole" {
  header = Run { size: 60, users: [100, 101, 102, 103] }
  slices = [101, 102, 103].map(worker => Run {
    size: 600,
    users: [100, worker],
    is_swapped: each(false, true),
  })

  windows = List.filled_by(3, at => Window { pid: 101 + at, from: at + 1, until: at + 2 })
  own_maps = Segment { mappers: [100], runs: [header] + slices, windows }
  inherited_maps = Segment {
    mappers: [101, 102, 103],
    runs: [header] + slices.map(slice => Run { ..slice, users: [] }),
  }

  for fake in family {
    put(fake, segment_maps([own_maps], fake.pid) + segment_maps([inherited_maps], fake.pid))
  }

  expect segment_costs() == ([600, 600, 600], 60)
}

test "no page in memory goes unpaid, however the members' windows overlap" (
  maps: [(Place, Place, Place); 7],
  has_touched: [[Bool; 5]; 5],
) {
  windows = maps.map(((who, one, other)) => Window {
    pid: everyone[who],
    from: min(one, other),
    until: max(one, other) + 1,
  })

  // Each run is 420 KiB, which divides evenly among up to seven maps.
  runs = List.filled_by(5, at => Run {
    size: 420,
    users: maps
      .filter(
        ((who, one, other)) => has_touched[who][at] and min(one, other) <= at <= max(one, other)
      )
      .map(((who, _, _)) => everyone[who]),
  })

  map_segments([Segment { mappers: [], runs, windows }], name: each("/dev/zero", "/run/buffers"))
  (added, once) = segment_costs()
  expect added.sum() + once - sample().shared.unfilled_kib
    >= 420 * runs.count(run => not run.users.is_empty())
}

test "workers whose windows overlap don't each pay in full for what's in swap there" {
  runs = [4, 4, 6000, 4, 4].map(size => Run { size, is_swapped: size > 4 })
  windows = List.filled_by(3, at => Window { pid: 101 + at, from: at, until: at + 3 })
  map_segments([Segment { mappers: [], runs, windows }])
  expect segment_costs().0.all(added => 2000 <= added <= 2004)
}

test "a worker pays at most half for what another maps too, in memory or in swap" (
  is_swapped: [Bool; 7],
) {
  width = each(2..=5)
  windows = List.filled_by(3, at => Window { pid: 101 + at, from: at, until: at + width })
  runs = List.filled_by(width + 2, at => Run {
    size: 600,
    users: windows.filter(window => window.from <= at < window.until).map(window => window.pid),
    is_swapped: is_swapped[at],
  })

  map_segments([Segment { mappers: [], runs, windows }])
  (added, once) = segment_costs()
  expect added.sum() + once >= 600 * runs.size

  // The outer two have a run to themselves.
  for at, own in [1, 0, 1] { expect added[at] <= 600 * own + 300 * (width - own) }
}
