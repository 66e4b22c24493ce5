// Takes samples of made-up families whose workers fork.
import unix
import ./census
import ./fake_proc { Fake, Run, disk_with, heap_map }
import ./process
import ./recording { Sample }

const parent = Fake { pid: 100, parent: 1, name: "server", private: 0 }
const workers: List<Int> = [101, 102, 103]

with Fs, Disk, FileInfo, FileControl = disk_with([parent]), Process = unix.FakeProcess.new()

// What has become of a fork by the time that the census looks for it. One that's born late isn't
// listed, but its worker names it.
type Fate = stays | exits | is_born_late | detaches

data Fork { pid: Int, worker: Int, fate: Fate }

fn put(fake: Fake, maps: Str) {
  for (path, text) in fake.files() { Fs.files[path] = copy text.bytes }
  Fs.files["/proc/{fake.pid}/smaps"] = concat([fake.smaps(), maps])
}

fn sample_with(forks: [Fork], maps_of: fn(Int) -> Text) -> Sample {
  put(parent, maps_of(parent.pid))
  for pid in workers {
    put(Fake { pid, private: 0 }, maps_of(pid))
    named = forks.filter(fork => fork.worker == pid and fork.fate is not :detaches)
    Fs.files["/proc/{pid}/task/{pid}/children"] =
      concat([named.map(fork => "{fork.pid} ").join("")])
  }

  for fork in forks {
    fake = Fake { pid: fork.pid, parent: fork.worker, private: 0, started: 5 }
    match fork.fate {
      :stays => put(fake, maps_of(fork.pid))
      :exits => put(Fake { ..fake, is_exiting: true, stack: 0 }, "")
      :is_born_late => {}
      :detaches => put(Fake { ..fake, parent: 1 }, maps_of(fork.pid))
    }
  }

  census.take_sample(process.parse_stat(parent.stat()), at: 0s) else panic("it's alive")
}

fn readings(sample: Sample) -> List<Int> { sample.workers.map(worker => Int(worker.private_kib)) }

test "a worker pays for its heap, whatever becomes of its fork" {
  heap = Run { size: 600, users: [101, 401] }
  fork = Fork { pid: 401, worker: 101, fate: each(Fate.all) }
  expect readings(sample_with([fork], pid => heap_map([heap], pid))) == [600, 0, 0]
}
