import unix
import ./fake_proc { Fake, disk_with }

const worker = Fake { pid: 101 }

with Fs, Disk, FileInfo, FileControl = disk_with([worker, Fake { pid: 102 }]),
  Process = unix.FakeProcess.new()

// Inspects the worker as it was listed, whatever has become of it since.
fn inspect_worker() -> Inspection { inspect(process.parse_stat(worker.stat())) }

fn set_file(name: Str, text: Str) { Fs.files["/proc/101/{name}"] = copy text.bytes }

fn measured_as(fake: Fake) -> Inspection {
  image = process.parse_stat(fake.stat()).image
  :measured(Reading { image, footprint: Footprint { resident: 1000, own: 1000 } })
}

test "a living process is measured" { expect inspect_worker() == measured_as(worker) }

test "a map that reads well is thrown away if its process has exited or been replaced" {
  set_file("stat", each(Fake { ..worker, is_zombie: true }, Fake { ..worker, started: 9 }).stat())
  expect inspect_worker() == :gap(:exited)
}

test "a process that's gone is a gap" {
  _ = Fs.files.swap_remove("/proc/101/stat")
  expect inspect_worker() == :gap(:exited)
}

test "a map that was cut short by an exec is read again" {
  set_file("stat", Fake { ..worker, stack: 8000 }.stat())
  Fs.read.answer_next(:ok(copy Fake { ..worker, private: 5 }.smaps().bytes))
  expect inspect_worker() == measured_as(Fake { ..worker, stack: 8000 })
}

test "a process that keeps calling exec is read three times, and then is a gap" {
  execs = each(2, 3)
  for count in 1..=execs {
    replaced = Fake { ..worker, stack: 8000 + count }
    for text in [worker.smaps(), "VmPTE: 0 kB\n", replaced.stat()] {
      Fs.read.answer_next(:ok(copy text.bytes))
    }
  }

  set_file("stat", Fake { ..worker, stack: 8000 + execs }.stat())
  expect inspect_worker()
    == if execs == 3 { :gap(:unreadable) } else { measured_as(Fake { ..worker, stack: 8002 }) }
}

test "a map that may not be read is a gap" {
  Fs.denied = [each("/proc/101/smaps", "/proc/101/status", "/proc/101/stat")]
  expect inspect_worker() == :gap(:denied)
}

test "an empty or garbled map is a gap, and not a small worker" {
  set_file("smaps", each("", worker.smaps().first_bytes(90)))
  expect inspect_worker() == :gap(:unreadable)
}

test "the list has each process that can be seen" {
  Fs.files["/proc/meminfo"] = []
  Fs.denied = ["/proc/102/stat"]
  expect all_processes().map(listed => listed.pid) == [101]
}

test "children are listed for every thread" {
  set_file("task/101/children", "7 8 ")
  set_file("task/105/children", "9 ")
  expect children(101) == [7, 8, 9]
  expect children(102) == []
}

// Returns the tie that these stat files show, if they're the next to be read.
fn tie_shown_by(stats: [Fake]) -> Tie {
  for fake in stats { Fs.read.answer_next(:ok(copy fake.stat().bytes)) }
  tie_of(201)
}

fn sized(fake: Fake, size: Int) -> Fake { Fake { ..fake, memory_of: size } }

const child = worker.vfork(201)

test "a vfork is recognized while its parent's other threads change their size" {
  rising = [sized(child, 5), sized(worker, 6), sized(child, 7)]
  expect tie_shown_by(rising) is :same_memory
  expect tie_shown_by([sized(child, 5), sized(worker, 9)] + rising) is :same_memory
}

test "a fork is one whose size stays apart from its parent's, or that's exiting" {
  fork = sized(child, 500)
  expect tie_shown_by([fork, worker, fork, worker, fork, worker, fork]) is :own_copy
  expect tie_shown_by([fork, worker, sized(Fake { ..fork, is_exiting: true }, 0)]) is :own_copy
}

test "a child that calls exec or goes isn't taken for either" {
  command = Fake { pid: 201, parent: 101, stack: 9000, has_called_exec: true }
  expect tie_shown_by([child, sized(worker, 9), command]) is :lost
  expect tie_shown_by([Fake { ..command, is_exiting: true }]) is :lost
  expect tie_shown_by([Fake { ..child, is_zombie: true }]) is :lost
  expect tie_shown_by([child, worker]) is :lost
}
