// Takes samples of made-up families whose workers run commands, by vfork and exec.
import unix
import ./fake_proc { Fake, Run, disk_with, heap_map }
import ./recording { Sample }

const parent = Fake { pid: 100, parent: 1, name: "server" }
const workers: List<Fake> = [Fake { pid: 101 }, Fake { pid: 102 }, Fake { pid: 103 }]

with Fs, Disk, FileInfo, FileControl = disk_with([parent]), Process = unix.FakeProcess.new()

// It divides evenly among up to ten processes.
const unit = 2520

const inherited = Run { size: 100 * unit, users: [100, 101, 102, 103] }

fn put(fake: Fake, heap: [Run] = []) {
  for (path, text) in fake.files() { Fs.files[path] = copy text.bytes }
  maps = heap_map(heap, fake.memory_of else fake.pid)
  Fs.files["/proc/{fake.pid}/smaps"] = concat([fake.smaps(), maps])
}

fn put_family(heap: [Run]) {
  for fake in [parent] + workers { put(fake, heap) }
}

fn sample() -> Sample { parent.sample() else panic("it's alive") }

fn readings() -> List<Int> { sample().workers.map(worker => Int(worker.private_kib)) }

test "a command that's caught before its exec isn't a second copy of its worker" {
  put_family([inherited])
  put(workers[0].vfork(401), [inherited])
  expect readings() == [1000, 1000, 1000]
}
