// Processes that exit, or can't be inspected, while a sample is taken.
import unix
import ../../recording { Gap, Shared }
import ../fake_proc { Fake, disk_with, name_children, put_stat }
import ../small_family { costs, family, sample }

with Fs, Disk, FileInfo, FileControl = disk_with(family), Process = unix.FakeProcess.new()

test "a worker that can't be inspected is a gap, and takes nothing from the shared total" {
  Fs.denied = ["/proc/102/smaps"]
  expect costs() == [(101, 1000, true), (102, 0, false), (103, 1042, true)]
  expect sample().workers[1].gaps == [Gap { pid: 102, reason: :denied }]
  expect sample().shared == Shared { inherited_kib: 8000 }
}

test "a worker isn't measured if one of its helpers can't be inspected" {
  Fs.denied = ["/proc/201/smaps"]
  put_stat(Fake { pid: 201, parent: 103, stack: 0 })  // The kernel hides its image too.
  expect costs()[2] == (103, 1002, false)
}

test "a helper that has exited is a gap, but its worker is still measured" {
  put_stat(Fake { pid: 202, parent: 201, is_zombie: true })
  expect costs()[2] == (103, 1040, true)
  expect sample().workers[2].gaps == [Gap { pid: 202, reason: :exited }]
}

test "a worker that has exited is a gap" {
  put_stat(Fake { pid: 101, is_zombie: true })
  expect costs()[0] == (101, 0, false)
  expect sample().workers[0].has_exited()
}

test "a child that /proc hides is a gap" {
  name_children(100, [101, 102, 103, 104])
  expect sample().workers.flat_map(worker => copy worker.gaps)
    == [Gap { pid: 104, reason: :hidden }]
}
