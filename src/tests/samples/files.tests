// Which ordinary files are paid for once, and which are workers' buffers.
import unix
import ../../recording { Sample, Shared }
import ../fake_proc { Run, Segment, Window, disk_with, put, segment_maps }
import ../layouts { Half, Place, Plan, end_to_end, hosted_slices }
import ../small_family {
  costs, everyone, family, filled_by, logger, loggers_part, map_segments, parent, sample,
  segment_costs,
}

with Fs, Disk, FileInfo, FileControl = disk_with(family), Process = unix.FakeProcess.new()

test "a file that the family maps is paid once, and not as a segment" {
  pages = filled_by([100, 101, 102, 103])
  for fake in family {
    put(fake, segment_maps([pages], fake.pid).replace("/dev/zero (deleted)", "/srv/model"))
  }

  expect costs() == [(101, 1000, true), (102, 1300, true), (103, 1042, true)]
  expect sample().shared == Shared { inherited_kib: 8000, files_kib: 600 }
}

test "a file is paid once, though each worker maps it by a link of its own" {
  pages = filled_by([101, 102, 103], mappers: [101, 102, 103])
  for fake in family {
    path = "/srv/{fake.pid}/model"
    put(fake, segment_maps([pages], fake.pid).replace("00:01 0    /dev/zero", "fe:00 7    {path}"))
  }

  expect costs() == [(101, 1000, true), (102, 1300, true), (103, 1042, true)]
  expect sample().shared == Shared { inherited_kib: 8000, files_kib: 600 }
}

test "a worker pays for a buffer that it shares with the parent through a temporary file" {
  buffers = [101, 102, 103].map(pid => filled_by([100, pid], mappers: [100, pid]))
  map_segments(buffers, name: "/run/shop/buffer")
  expect segment_costs() == ([600, 600, 600], 0)
}

test "files that the workers only read are paid once, whoever has read each" {
  for fake in family {
    maps = segment_maps([101, 102, 103].map(pid => filled_by([pid])), fake.pid)
    put(fake, maps.replace("/dev/zero", "/srv/index").replace("rw-s", each("r--s", "rw-p")))
  }

  expect segment_costs() == ([0, 0, 0], 1800)
}

test "files that workers write for themselves don't make a common file or segment a worker's" {
  name = each("/dev/zero", "/srv/table")
  for fake in family {
    table = segment_maps([filled_by([101])], fake.pid).replace("/dev/zero", name)
    counters = [101, 102, 103].map(pid => filled_by([pid], mappers: [pid], size: 60))
    put(fake, table + segment_maps(counters, fake.pid).replace("/dev/zero", "/tmp/counters"))
  }

  expect segment_costs() == ([60, 60, 60], 600)
}

// Makes the segments ordinary files, which the parent and the logger map with these permissions.
fn map_files(files: [Segment], hosts_permissions: Str) {
  for fake in family + [logger] {
    maps = segment_maps(files, fake.pid).replace("/dev/zero", "/srv/buffer")
    is_host = fake.pid == parent.pid or fake.pid == logger.pid
    put(fake, if is_host { maps.replace("rw-s", hosts_permissions) } else { maps })
  }
}

test "a worker pays for a file that it writes, though the parent or a service reads it" {
  reader = each(100, 110)
  map_files([101, 102, 103].map(pid => filled_by([reader, pid], mappers: [reader, pid])), "r--s")
  expect segment_costs() == ([600, 600, 600], 0) and loggers_part() == (0, 0)
}

fn expect_no_matter_how_hosts_map(files: [Segment]) {
  map_files(files, "rw-s")
  written = sample()
  permissions = each("r--s", "r--p")
  map_files(files, permissions)
  var found = sample()

  // Swap under a private map may be written copies, so the parent's readings take it in.
  if permissions == "r--p" {
    expect found.parent_inherited_kib >= written.parent_inherited_kib
    found.parent_inherited_kib = written.parent_inherited_kib
  }

  expect without_ages(found) == without_ages(written)
}

fn without_ages(take taken: Sample) -> Sample {
  taken.parent.age_ms = 0s
  for edit worker in taken.workers { worker.age_ms = 0s }
  taken
}

test "workers' files cost the same whether the hosts read or write them" (
  plan: Plan,
  has_logger: Bool,
) {
  var files = [101, 102, 103].map(worker => plan.buffer_of(worker))
  if plan.layout is :slices { files = [end_to_end(files)] }
  if plan.has_table { files.push(filled_by(everyone, size: 6000)) }
  for edit file in files {
    if has_logger { file.mappers.push(logger.pid) }
    file.runs.push(Run { size: 900 })
  }

  expect_no_matter_how_hosts_map(files)
}

test "so do slices of a file, however the hosts' windows lie" (
  halves: [[Half; 2]; 3],
  maps: [(Bool, Place, Place); 4],
) {
  var file = hosted_slices(Run { size: 60, users: [100, 110] }, halves)
  file.mappers = []
  for (is_loggers, one, other) in maps {
    pid = if is_loggers { logger.pid } else { parent.pid }
    file.windows.push(Window { pid, from: 2 * min(one, other), until: 2 * max(one, other) + 2 })
  }

  expect_no_matter_how_hosts_map([file])
}
