import ./fake_proc { Fake, disk_with }

const parent = Fake { pid: 100, parent: 1, name: "server", private: 500, inherited: 8000 }

const family: List<Fake> = [
  parent,
  Fake { pid: 101, inherited: 8000 },
  Fake { pid: 102, inherited: 8000, swap: 300 },
  Fake { pid: 103, inherited: 8000 },
  Fake { pid: 201, parent: 103, name: "helper", private: 40 },
  Fake { pid: 202, parent: 201, name: "helper", private: 2 },
  Fake { pid: 300, parent: 1, name: "stranger" },
]

with Fs, Disk, FileInfo, FileControl = disk_with(family), Process = unix.FakeProcess.new()

fn try_sample() -> Sample? { take_sample(process.parse_stat(parent.stat()), at: 0s) }

fn sample() -> Sample { try_sample() else panic("the parent is alive") }

fn replace_stat(fake: Fake) { Fs.files["/proc/{fake.pid}/stat"] = copy fake.stat().bytes }

fn costs() -> List<(Pid, Kib, Bool)> {
  sample().workers.map(worker => (worker.pid, worker.private_kib, worker.is_measured()))
}

test "each child is a worker, and pays for its descendants" {
  expect costs() == [(101, 1000, true), (102, 1300, true), (103, 1042, true)]
  expect (sample().parent.private_kib, sample().parent_inherited_kib) == (500, 8000)
  expect sample().shared == Shared { inherited_kib: 8000 }
  expect sample().resident_kib == 35_542
}

test "a worker that can't be inspected is a gap, and takes nothing from the shared total" {
  Fs.denied = ["/proc/102/smaps"]
  expect costs() == [(101, 1000, true), (102, 0, false), (103, 1042, true)]
  expect sample().workers[1].gaps == [Gap { pid: 102, reason: :denied }]
  expect sample().shared == Shared { inherited_kib: 8000 }
}

test "a worker isn't measured if one of its helpers can't be inspected" {
  Fs.denied = ["/proc/201/smaps"]
  expect costs()[2] == (103, 1002, false)
}

test "a helper that has exited is a gap, but its worker is still measured" {
  replace_stat(Fake { pid: 202, parent: 201, is_zombie: true })
  expect costs()[2] == (103, 1040, true)
  expect sample().workers[2].gaps == [Gap { pid: 202, reason: :exited }]
}

test "a worker that has exited is a gap" {
  replace_stat(Fake { pid: 101, is_zombie: true })
  expect costs()[0] == (101, 0, false)
  expect sample().workers[0].has_exited()
}

test "a child that /proc hides is a gap" {
  Fs.files["/proc/100/task/100/children"] = copy "101 102 103 104 ".bytes
  expect sample().workers.flat_map(worker => copy worker.gaps)
    == [Gap { pid: 104, reason: :hidden }]
}

test "the census doesn't count itself" {
  replace_stat(Fake { pid: Process.pid() })
  Fs.files["/proc/100/task/100/children"] = copy "{Process.pid()} ".bytes
  expect sample().workers.size == 3
}

test "there's no sample once the parent has exited, even if its pid is in use again" {
  replace_stat(each(Fake { ..parent, is_zombie: true }, Fake { ..parent, started: 9 }))
  expect try_sample() is none
}
