import unix
import ./recording { Sample, Shared }
import ./tests/fake_proc { Fake, Run, Segment, Window, disk_with, put, segment_maps }
import ./tests/layouts { Half, Place, Plan, end_to_end, hosted_slices, table_and_slices }
import ./tests/small_family {
  costs, everyone, family, filled_by, logger, loggers_part, map_segments, parent, sample,
  segment_costs,
}

with Fs, Disk, FileInfo, FileControl = disk_with(family), Process = unix.FakeProcess.new()

test "a file that the family maps is paid once, and not as a segment" {
  pages = filled_by([100, 101, 102, 103])
  for fake in family {
    put(fake, segment_maps([pages], fake.pid).replace("/dev/zero (deleted)", "/srv/model"))
  }

  expect costs() == [(101, 1000, true), (102, 1300, true), (103, 1042, true)]
  expect sample().shared == Shared { inherited_kib: 8000, files_kib: 600 }
}

test "a file is paid once, though each worker maps it by a link of its own" {
  pages = filled_by([101, 102, 103], mappers: [101, 102, 103])
  for fake in family {
    path = "/srv/{fake.pid}/model"
    put(fake, segment_maps([pages], fake.pid).replace("00:01 0    /dev/zero", "fe:00 7    {path}"))
  }

  expect costs() == [(101, 1000, true), (102, 1300, true), (103, 1042, true)]
  expect sample().shared == Shared { inherited_kib: 8000, files_kib: 600 }
}

test "a worker pays for all of its slice of a segment, though the parent maps the whole" {
  map_segments([
    Segment {
      mappers: [100],
      runs: [101, 102, 103].map(worker => Run { size: 600, users: [100, worker] }),
      windows: List.filled_by(3, at => Window { pid: 101 + at, from: at, until: at + 1 }),
    },
  ])
  expect segment_costs() == ([600, 600, 600], 0)
}

test "a slice is paid for once if the parent maps the slices one by one, in either order" {
  windows = List.filled_by(3, at => Window { pid: 101 + at, from: at, until: at + 1 })
  in_parent = windows.map(window => Window { ..window, pid: 100 })
  map_segments([
    Segment {
      mappers: [],
      runs: [101, 102, 103].map(worker => Run { size: 600, users: [100, worker] }),
      windows: windows + if each(false, true) { in_parent } else { in_parent.reversed() },
    },
  ])
  expect segment_costs() == ([600, 600, 600], 0)
}

test "the parent keeps a table that ends just where the first slice begins" {
  map_segments([table_and_slices()])
  expect segment_costs() == ([400, 400, 400], 6400)
  expect sample().parent.private_kib == 500 + 6400
  expect sample().workers.all(worker => worker.unfilled_kib == 0)
}

test "the parent keeps its table, though another of its maps takes in the slices" {
  var segment = table_and_slices()
  segment.windows.push(Window { pid: 100, from: 1, until: 7 })
  map_segments([segment])
  expect segment_costs() == ([400, 400, 400], 6400)
}

// A slice has three runs, and the parent maps the first `reach` of them.
data Lot { reach: RunCount, is_read_by_stranger: Bool, is_swapped: Bool }
type RunCount = Int where 0 <= it <= 3

fn Lot.run(self, size: Int, pid: Int) -> Run {
  Run {
    size,
    users: if @is_read_by_stranger { [pid, 300] } else { [pid] },
    is_swapped: @is_swapped,
  }
}

test "a map that meets no slice loses nothing, whatever else the parent maps" (lots: [Lot; 4]) {
  var pids: List<Int> = [101, 102, 103], segment = Segment { mappers: [], runs: [] }
  pids.insert(each(0..=3), 100)
  for at, pid in pids {
    (lot, from) = (lots[at], segment.runs.size)
    segment.runs += [lot.run(60, pid), lot.run(600, pid), Run { size: 1200 }]
    segment.windows.push(Window { pid, from, until: from + 3 })
    if pid != 100 and lot.reach > 0 {
      segment.windows.push(Window { pid: 100, from, until: from + lot.reach })
    }
  }

  map_segments([segment], name: each("/dev/zero", "/run/buffers"))
  expect segment_costs() == ([660, 660, 660], 660)
}

test "a worker pays for its slice of a segment, though they all map its header too" {
  var windows = List<Window>()
  for at in 0..3 {
    windows.push(Window { pid: 101 + at, from: 0, until: 1 })
    windows.push(Window { pid: 101 + at, from: at + 1, until: at + 2 })
  }

  header = Run { size: 60, users: [100, 101, 102, 103] }
  slices = [101, 102, 103].map(worker => Run { size: 600, users: [100, worker] })
  map_segments([Segment { mappers: [100], runs: [header] + slices, windows }])
  expect segment_costs() == ([600, 600, 600], 60)
}

test "a worker pays for its slice, though it shares a page with the next one" {
  edge = Run { size: 4 }
  map_segments([
    Segment {
      mappers: [100],
      runs: [101, 102, 103].flat_map(worker => [Run { size: 600, users: [100, worker] }, edge]),
      windows: List.filled_by(3, at => Window {
        pid: 101 + at,
        from: max(2 * at - 1, 0),
        until: 2 * at + 2,
      }),
    },
  ])
  expect segment_costs().0 == [600, 600, 600]
  expect sample().shared.segments_kib == 0
}

// Who maps one run of a segment by itself, and uses it. What's common has a size of its own, since
// nothing else tells it from a buffer once it's in swap.
table Tenant  | size: Int {
  first       | 600
  second      | 600
  third       | 600
  helper      | 600
  all_workers | 60
}

data Plot { tenant: Tenant, is_used_by_parent: Bool, is_swapped: Bool }

fn Tenant.pids(self) -> List<Int> {
  if self is :all_workers { [101, 102, 103] } else { [[101, 102, 103, 201][Int(self)]] }
}

test "each worker pays for the parts of a segment that it alone maps, and the family for the rest" (
  drawn: [Plot; 5],
  is_listed_in_reverse: Bool,
  has_newborn: Bool,
) {
  // It takes two workers' slices to show that a segment is sliced.
  plots = drawn + [Tenant.first, :second].map(tenant => Plot { ..drawn[0], tenant })
  var segment = Segment { mappers: [100, 104], runs: [] }
  for at, plot in plots {
    users = if plot.is_used_by_parent { plot.tenant.pids() + [100] } else { plot.tenant.pids() }
    segment.runs.push(Run { size: plot.tenant.size, users, is_swapped: plot.is_swapped })
    for pid in plot.tenant.pids() {
      segment.windows.push(Window { pid, from: at, until: at + 1 })
    }
  }

  if is_listed_in_reverse { segment.windows.reverse() }
  map_segments([segment], if has_newborn { [Fake { pid: 104, started: 50 }] } else { [] })
  [first, second, third, helper, common] = Tenant.all.map(
    tenant => tenant.size * plots.count(plot => plot.tenant == tenant)
  ) else panic("there are five")
  expect segment_costs() == ([first, second, third + helper], common)
}

test "a worker pays for its slice, though they all read the header through a map of the whole" {
  header = Run { size: 60, users: [100, 101, 102, 103] }
  slices = [101, 102, 103].map(worker => Run {
    size: 600,
    users: [100, worker],
    is_swapped: each(false, true),
  })

  windows = List.filled_by(3, at => Window { pid: 101 + at, from: at + 1, until: at + 2 })
  own_maps = Segment { mappers: [100], runs: [header] + slices, windows }
  inherited_maps = Segment {
    mappers: [101, 102, 103],
    runs: [header] + slices.map(slice => Run { ..slice, users: [] }),
  }

  for fake in family {
    put(fake, segment_maps([own_maps], fake.pid) + segment_maps([inherited_maps], fake.pid))
  }

  expect segment_costs() == ([600, 600, 600], 60)
}

test "a worker pays for a buffer that it shares with the parent through a temporary file" {
  buffers = [101, 102, 103].map(pid => filled_by([100, pid], mappers: [100, pid]))
  map_segments(buffers, name: "/run/shop/buffer")
  expect segment_costs() == ([600, 600, 600], 0)
}

test "files that the workers only read are paid once, whoever has read each" {
  for fake in family {
    maps = segment_maps([101, 102, 103].map(pid => filled_by([pid])), fake.pid)
    put(fake, maps.replace("/dev/zero", "/srv/index").replace("rw-s", each("r--s", "rw-p")))
  }

  expect segment_costs() == ([0, 0, 0], 1800)
}

test "files that workers write for themselves don't make a common file or segment a worker's" {
  name = each("/dev/zero", "/srv/table")
  for fake in family {
    table = segment_maps([filled_by([101])], fake.pid).replace("/dev/zero", name)
    counters = [101, 102, 103].map(pid => filled_by([pid], mappers: [pid], size: 60))
    put(fake, table + segment_maps(counters, fake.pid).replace("/dev/zero", "/tmp/counters"))
  }

  expect segment_costs() == ([60, 60, 60], 600)
}

test "no page in memory goes unpaid, however the members' windows overlap" (
  maps: [(Place, Place, Place); 7],
  has_touched: [[Bool; 5]; 5],
) {
  windows = maps.map(((who, one, other)) => Window {
    pid: everyone[who],
    from: min(one, other),
    until: max(one, other) + 1,
  })

  // Each run is 420 KiB, which divides evenly among up to seven maps.
  runs = List.filled_by(5, at => Run {
    size: 420,
    users: maps
      .filter(
        ((who, one, other)) => has_touched[who][at] and min(one, other) <= at <= max(one, other)
      )
      .map(((who, _, _)) => everyone[who]),
  })

  map_segments([Segment { mappers: [], runs, windows }], name: each("/dev/zero", "/run/buffers"))
  (added, once) = segment_costs()
  expect added.sum() + once - sample().shared.unfilled_kib
    >= 420 * runs.count(run => not run.users.is_empty())
}

test "workers whose windows overlap don't each pay in full for what's in swap there" {
  runs = [4, 4, 6000, 4, 4].map(size => Run { size, is_swapped: size > 4 })
  windows = List.filled_by(3, at => Window { pid: 101 + at, from: at, until: at + 3 })
  map_segments([Segment { mappers: [], runs, windows }])
  expect segment_costs().0.all(added => 2000 <= added <= 2004)
}

test "a worker pays at most half for what another maps too, in memory or in swap" (
  is_swapped: [Bool; 7],
) {
  width = each(2..=5)
  windows = List.filled_by(3, at => Window { pid: 101 + at, from: at, until: at + width })
  runs = List.filled_by(width + 2, at => Run {
    size: 600,
    users: windows.filter(window => window.from <= at < window.until).map(window => window.pid),
    is_swapped: is_swapped[at],
  })

  map_segments([Segment { mappers: [], runs, windows }])
  (added, once) = segment_costs()
  expect added.sum() + once >= 600 * runs.size

  // The outer two have a run to themselves.
  for at, own in [1, 0, 1] { expect added[at] <= 600 * own + 300 * (width - own) }
}

fn rooms() -> List<Int> {
  sample().workers[..3].map(worker => Int(worker.unfilled_kib))
}

test "a buffer that one worker shares with a service is that worker's, and has room to fill" {
  hosts = copy [110, 100][..each(1, 2)]
  buffers = [101, 102, 103].map(pid => Segment {
    mappers: hosts + [pid],
    runs: [
      Run { size: 600, users: hosts + [pid], is_swapped: each(false, true) },
      Run { size: 900 },
    ],
  })

  map_segments(buffers, [logger], name: each("/dev/zero", "/run/shop/buffer"))
  expect segment_costs() == ([600, 600, 600], 0)
  expect rooms() == [900, 900, 900] and loggers_part() == (0, 0)
}

test "a service's segment is its own, or is paid for once if the parent maps it too" {
  map_segments([filled_by([110], [110], size: 60), filled_by([100, 110], [100, 110])], [logger])
  expect segment_costs() == ([0, 0, 0], 600) and loggers_part() == (60, 0)
}

test "a service doesn't show that a common segment is a worker's, even if it has a gap" {
  helper = Fake { pid: 210, parent: 110 }
  map_segments([filled_by([101]), filled_by([110], mappers: [110])], [logger, helper])
  if each(false, true) { Fs.denied = ["/proc/210/smaps"] }
  expect segment_costs() == ([0, 0, 0], 600)
}

// /proc doesn't say which slice holds the pages that only hosts have touched, so they go to the
// first with room.
fn slice_costs(halves: [[Half; 2]]) -> List<Int> {
  var costs = halves.map(
    pair => 600 * pair.count(
      half => half.by_worker or half.is_swapped or not (half.by_parent or half.by_logger)
    )
  )
  for at in 0..3 { costs[at] = min(costs[at] + 3600 - costs.sum(), 2100) }
  costs
}

test "a slice is its worker's, whichever hosts use it too" (halves: [[Half; 2]; 3]) {
  var segment = hosted_slices(Run { size: 60, users: [100, 110, 101, 102, 103] }, halves)
  segment.windows += [101, 102, 103].map(pid => Window { pid, from: 0, until: 1 })
  map_segments([segment], [logger], name: each("/dev/zero", "/run/buffers"))
  expect segment_costs() == (slice_costs(halves), 60)
  expect rooms() == slice_costs(halves).map(cost => 2100 - cost) and loggers_part() == (0, 0)
}

test "each host keeps its own table beside the slices" (halves: [[Half; 2]; 3]) {
  var segment = hosted_slices(Run { size: 6000, users: [100] }, halves)
  segment.runs.push(Run { size: 60, users: [110] })
  segment.mappers = []
  segment.windows += [100, 110].map(pid => Window { pid, from: 1, until: 10 })
  segment.windows += [
    Window { pid: 100, from: 0, until: 1 },
    Window { pid: 110, from: 10, until: 11 },
  ]
  map_segments([segment], [logger])
  expect segment_costs() == (slice_costs(halves), 6000) and loggers_part() == (60, 0)
}

test "two hosts give up no more than their shares of a slice" {
  half = Half { by_worker: true, by_parent: true, by_logger: true, is_swapped: false }
  var segment = hosted_slices(Run { size: 6000, users: [100, 300] }, [[half; 2]; 3])
  segment.mappers = [100]
  segment.windows.push(Window { pid: 110, from: 1, until: 10 })
  map_segments([segment], [logger])
  expect segment_costs() == ([1200, 1200, 1200], 6000) and loggers_part() == (0, 0)
  expect sample().parent.private_kib == 500 + 3000
}

test "a table that the hosts share stays out of slices that have room for it" {
  half = Half { by_worker: true, by_parent: each(false, true), by_logger: true, is_swapped: false }
  map_segments([hosted_slices(Run { size: 6000, users: [100, 110] }, [[half; 2]; 3])], [logger])
  expect segment_costs() == ([1200, 1200, 1200], 6000) and loggers_part() == (0, 0)
}

test "a service's own slice has room to fill" {
  var segment = table_and_slices()
  segment.runs += [Run { size: 60, users: [110] }, Run { size: 900 }]
  segment.windows += [
    Window { pid: 100, from: 1, until: 9 },
    Window { pid: 110, from: 7, until: 9 },
  ]
  map_segments([segment], [logger])
  expect segment_costs() == ([400, 400, 400], 6400) and loggers_part() == (60, 900)
}

// Makes the segments ordinary files, which the parent and the logger map with these permissions.
fn map_files(files: [Segment], hosts_permissions: Str) {
  for fake in family + [logger] {
    maps = segment_maps(files, fake.pid).replace("/dev/zero", "/srv/buffer")
    is_host = fake.pid == parent.pid or fake.pid == logger.pid
    put(fake, if is_host { maps.replace("rw-s", hosts_permissions) } else { maps })
  }
}

test "a worker pays for a file that it writes, though the parent or a service reads it" {
  reader = each(100, 110)
  map_files([101, 102, 103].map(pid => filled_by([reader, pid], mappers: [reader, pid])), "r--s")
  expect segment_costs() == ([600, 600, 600], 0) and loggers_part() == (0, 0)
}

fn expect_no_matter_how_hosts_map(files: [Segment]) {
  map_files(files, "rw-s")
  written = sample()
  permissions = each("r--s", "r--p")
  map_files(files, permissions)
  var found = sample()

  // Swap under a private map may be written copies, so the parent's readings take it in.
  if permissions == "r--p" {
    expect found.parent_inherited_kib >= written.parent_inherited_kib
    found.parent_inherited_kib = written.parent_inherited_kib
  }

  expect without_ages(found) == without_ages(written)
}

fn without_ages(take taken: Sample) -> Sample {
  taken.parent.age_ms = 0s
  for edit worker in taken.workers { worker.age_ms = 0s }
  taken
}

test "workers' files cost the same whether the hosts read or write them" (
  plan: Plan,
  has_logger: Bool,
) {
  var files = [101, 102, 103].map(worker => plan.buffer_of(worker))
  if plan.layout is :slices { files = [end_to_end(files)] }
  if plan.has_table { files.push(filled_by(everyone, size: 6000)) }
  for edit file in files {
    if has_logger { file.mappers.push(logger.pid) }
    file.runs.push(Run { size: 900 })
  }

  expect_no_matter_how_hosts_map(files)
}

test "so do slices of a file, however the hosts' windows lie" (
  halves: [[Half; 2]; 3],
  maps: [(Bool, Place, Place); 4],
) {
  var file = hosted_slices(Run { size: 60, users: [100, 110] }, halves)
  file.mappers = []
  for (is_loggers, one, other) in maps {
    pid = if is_loggers { logger.pid } else { parent.pid }
    file.windows.push(Window { pid, from: 2 * min(one, other), until: 2 * max(one, other) + 2 })
  }

  expect_no_matter_how_hosts_map([file])
}
