// What a worker pays for the pages that it shares with forks that were all read.
import unix
import ../../recording { Shared }
import ../fake_proc { Fake, Run, disk_with, name_children, put_with_heap }
import ../small_family { costs, family, sample }

with Fs, Disk, FileInfo, FileControl = disk_with(family), Process = unix.FakeProcess.new()

test "a worker pays for just the heap that it keeps with its helpers, even beside a hidden one" {
  name_children(100, [101, 102, 103, 104])
  heap: List<Run> = [
    Run { size: 8400, users: [100, 101, 102, 103, 104, 201, 202] },
    Run { size: 600, users: [103, 201, 202] },
  ]
  for fake in family { put_with_heap(Fake { ..fake, inherited: 0 }, heap) }
  expect costs()[..3] == [(101, 1000, true), (102, 1300, true), (103, 1642, true)]
  expect sample().shared == Shared { inherited_kib: 8400 }
}

test "a worker pays for what it has written in a copy of a file, though it has forked since" {
  written: List<Run> = [Run { size: 600, users: [103, 201, 202] }]
  for fake in family {
    put_with_heap(Fake { ..fake, inherited: 0 }, written, :copy_of_file)
  }

  expect costs() == [(101, 1000, true), (102, 1300, true), (103, 1642, true)]
  expect sample().shared == Shared {}
}

// Each page is 60 KiB, which divides evenly among up to six processes.
test "written pages count as a heap's do, for a worker and for the parent" (pages: [[Bool; 6]]) {
  written = pages.map(is_user => Run { size: 60, users: pids_of(is_user) })
  for fake in family {
    put_with_heap(Fake { ..fake, inherited: 0 }, written, :copy_of_file)
  }

  theirs = pages.count(is_user => is_user[..3].has(true) and not is_user[3..].has(true))
  not_common = pages.count(is_user => is_user[..3].has(true) and is_user.has(false))

  // A page that two of the three share gives the same sums as 4/3 of one that all three do.
  expect 60 * theirs <= costs()[2].1 - 1042 <= 80 * not_common
  expect sample().parent.private_kib + sample().parent_inherited_kib
    == 500 + 60 * written.count(run => run.users.has(100))
}

// A worker and its helpers come first, and then the rest of the family and its relatives.
fn pids_of(is_user: [Bool]) -> List<Int> {
  pids = [103, 201, 202, 100, 101, 102, 50, 51]
  List.filled_by(is_user.size, at => at).filter(at => is_user[at]).map(at => pids[at])
}

// The parent is a fork of 50, and so is 51. Neither is in the family.
const relatives: List<Fake> = [Fake { pid: 50, parent: 1 }, Fake { pid: 51, parent: 50 }]

test "a worker pays for the heap that it keeps with its helpers, though the parent is a fork" {
  heap: List<Run> = [
    Run { size: 84_000, users: [50, 51, 100, 101, 102, 103, 201, 202] },
    Run { size: 600, users: [103, 201, 202] },
  ]
  for fake in family + relatives { put_with_heap(Fake { ..fake, inherited: 0 }, heap) }
  expect costs() == [(101, 1000, true), (102, 1300, true), (103, 1642, true)]
  expect sample().shared == Shared { inherited_kib: 84_000 }
}

// Each page is 840 KiB, which divides evenly among up to eight processes.
test "a worker pays for all that only it and its helpers use, whoever shares the rest" (
  pages: [[Bool; 8]],
) {
  heap = pages.map(is_user => Run { size: 840, users: pids_of(is_user) })
    + [Run { size: each(0, 840_000), users: pids_of([true; 8]) }]
  for fake in family + relatives { put_with_heap(Fake { ..fake, inherited: 0 }, heap) }
  theirs = pages.count(is_user => is_user[..3].has(true) and not is_user[3..].has(true))
  expect costs()[2].1 >= 1042 + 840 * theirs
}
