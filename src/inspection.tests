import unix
import ./tests/fake_proc { Fake, disk_with, put_stat }

const worker = Fake { pid: 101 }

with Fs, Disk, FileInfo, FileControl = disk_with([worker]), Process = unix.FakeProcess.new()

// Inspects the worker as it was listed, whatever has become of it since.
fn inspect_worker() -> Inspection { of_process(process.parse_stat(worker.stat())) }

fn measured_as(fake: Fake) -> Inspection {
  image = process.parse_stat(fake.stat()).image
  :measured(Reading { image, footprint: Footprint { resident: 1000, own: 1000 } })
}

test "a living process is measured" { expect inspect_worker() == measured_as(worker) }

test "a map that reads well is thrown away if its process has exited or been replaced" {
  put_stat(each(Fake { ..worker, is_zombie: true }, Fake { ..worker, started: 9 }))
  expect inspect_worker() == :gap(:exited)
}

test "a process that's gone is a gap" {
  _ = Fs.files.swap_remove("/proc/101/stat")
  expect inspect_worker() == :gap(:exited)
}

test "a map that was cut short by an exec is read again" {
  put_stat(Fake { ..worker, stack: 8000 })
  Fs.read.answer_next(:ok(copy Fake { ..worker, private: 5 }.smaps().bytes))
  expect inspect_worker() == measured_as(Fake { ..worker, stack: 8000 })
}

test "a process that keeps calling exec is read three times, and then is a gap" {
  execs = each(2, 3)
  for count in 1..=execs {
    replaced = Fake { ..worker, stack: 8000 + count }
    for text in [worker.smaps(), "VmPTE: 0 kB\n", replaced.stat()] {
      Fs.read.answer_next(:ok(copy text.bytes))
    }
  }

  put_stat(Fake { ..worker, stack: 8000 + execs })
  expect inspect_worker()
    == if execs == 3 { :gap(:unreadable) } else { measured_as(Fake { ..worker, stack: 8002 }) }
}

test "a map that may not be read is a gap" {
  Fs.denied = [each("/proc/101/smaps", "/proc/101/status", "/proc/101/stat")]
  expect inspect_worker() == :gap(:denied)
}

test "an empty or garbled map is a gap, and not a small worker" {
  Fs.files["/proc/101/smaps"] = copy each("", worker.smaps().first_bytes(90)).bytes
  expect inspect_worker() == :gap(:unreadable)
}
