// Takes samples of made-up families whose workers run commands, by vfork and exec.
import sim
import unix
import ./fake_proc { Fake, Run, disk_with, heap_map }
import ./recording { Sample }

const parent = Fake { pid: 100, parent: 1, name: "server" }
const workers: List<Fake> = [Fake { pid: 101 }, Fake { pid: 102 }, Fake { pid: 103 }]

with Fs, Disk, FileInfo, FileControl = disk_with([parent]), Process = unix.FakeProcess.new()

// It divides evenly among up to ten processes.
const unit = 2520

const inherited = Run { size: 100 * unit, users: [100, 101, 102, 103] }

fn put(fake: Fake, heap: [Run] = []) {
  for (path, text) in fake.files() { Fs.files[path] = copy text.bytes }
  maps = heap_map(heap, fake.memory_of else fake.pid)
  Fs.files["/proc/{fake.pid}/smaps"] = concat([fake.smaps(), maps])
}

fn put_family(heap: [Run]) {
  for fake in [parent] + workers { put(fake, heap) }
}

fn sample() -> Sample { parent.sample() else panic("it's alive") }

fn readings() -> List<Int> { sample().workers.map(worker => Int(worker.private_kib)) }

test "a command that's caught before its exec isn't a second copy of its worker" {
  put_family([inherited])
  put(workers[0].vfork(401), [inherited])
  expect readings() == [1000, 1000, 1000]
}

test "the parent's vfork isn't a hidden worker" {
  put_family([inherited])
  put(parent.vfork(401), [inherited])
  Fs.files["/proc/100/task/100/children"] = copy "101 102 103 401 ".bytes
  expect readings() == [1000, 1000, 1000]
}

const helpers: List<Fake> = [
  Fake { pid: 201, parent: 101, private: 30 },
  Fake { pid: 202, parent: 102, private: 40, stack: 9000, has_called_exec: true },
]

// Each page lists which of the parent, the workers and the first one's fork use it.
test "a vfork changes nothing in a sample, whoever makes it and however long it takes" (
  pages: [[Bool; 5]],
  makes_vfork: [Bool; 6],
  is_slow: Bool,
) {
  sim.set_max_delay(0ms)
  if is_slow { Process.time_asleep = 1h }
  family = [parent] + workers + helpers
  heap = pages.map(is_user => Run {
    size: unit,
    users: List.filled_by(5, at => at).filter(at => is_user[at]).map(at => family[at].pid),
  })

  for fake in family { put(fake, heap) }
  without = sample()
  for at, fake in family {
    if not makes_vfork[at] { continue }
    put(fake.vfork(401 + at), heap)
    Fs.files["/proc/{fake.pid}/task/{fake.pid}/stat"] = []
    put(Fake { ..fake, is_blocked: is_slow }, heap)
  }

  expect sample() == without
}

test "a fork pays for its own memory, though it has grown to just its worker's size" {
  Process.time_asleep = 1h
  put_family([])
  Fs.files["/proc/101/task/101/stat"] = []
  put(workers[0].vfork(401))
  expect readings() == [2000, 1000, 1000]
}

fn name_children(pid: Int, children: [Int]) {
  Fs.files["/proc/{pid}/task/{pid}/children"] = concat([children.map(child => "{child} ").join("")])
}

test "a command that's gone before it can be read doesn't cost its worker what it inherited" {
  put_family([inherited])
  put(Fake { pid: 50, parent: 1 })  // The parent is a fork of this.
  name_children(101, [402])
  expect readings() == [1000, 1000, 1000]
}
