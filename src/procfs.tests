import unix
import ./tests/fake_proc { Fake, disk_with, name_children }

const worker = Fake { pid: 101 }

with Fs, Disk, FileInfo, FileControl = disk_with([worker, Fake { pid: 102 }]),
  Process = unix.FakeProcess.new()

test "the list has each process that can be seen" {
  Fs.files["/proc/meminfo"] = []
  Fs.denied = ["/proc/102/stat"]
  expect all_processes().map(listed => listed.pid) == [101]
}

test "children are listed for every thread" {
  name_children(101, [7, 8])
  name_children(101, [9], thread: 105)
  expect children(101) == [7, 8, 9]
  expect children(102) == []
}
