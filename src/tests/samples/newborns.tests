// Takes samples of a made-up worker whose processes are of different ages.
import sim
import unix
import ../fake_proc { Fake, Run, Segment, disk_with, heap_map, put, segment_maps }
import ../../recording { Member }

const parent = Fake { pid: 100, parent: 1, name: "server" }
const sibling = Fake { pid: 102 }

with Fs, Disk, FileInfo, FileControl = disk_with([parent]), Process = unix.FakeProcess.new()

// It divides evenly among up to six processes.
const unit = 60

type Minutes = Int where 0 <= it <= 20

// One of the worker's programs. What it shares with its fork is its own, since it's the older.
data App {
  minutes_younger: Minutes,  // Than the one that started it.
  private: u8,
  swap: u8,
  shared_with_fork: u8,
  buffer: u8,  // The parent uses this too.
}

fn App.size(self) -> Int { unit * (Int(@private) + @swap + @shared_with_fork + @buffer) }

type Apps = List<App> where 1 <= it.size <= 3

fn ages_of(apps: [App]) -> List<Duration> {
  List.filled_by(apps.size, at => 1h - 1m * apps[..at + 1].sum(app => app.minutes_younger))
}

// Each app has started the next, and a newborn fork. They all read one large table.
fn reading_of(apps: [App]) -> Member {
  sim.set_max_delay(0ms)
  Process.time_asleep = 1h
  pids = [101, 201, 202][..apps.size]
  readers = [parent.pid, sibling.pid] + pids
  var segments: List<Segment> = [
    Segment { mappers: readers, runs: [Run { size: 1000 * unit, users: readers }] },
  ]
  for at, app in apps {
    users = [parent.pid, pids[at]]
    segments.push(Segment { mappers: users, runs: [Run { size: unit * app.buffer, users }] })
  }

  for fake in [parent, sibling] { put(fake, segment_maps(segments, fake.pid)) }
  for at, age in ages_of(apps) {
    (app, pid) = (apps[at], pids[at])
    heap = heap_map([Run { size: unit * app.shared_with_fork, users: [pid, pid + 300] }], pid)
    fake = Fake {
      pid,
      parent: if at == 0 { parent.pid } else { pids[at - 1] },
      started: (1h - age).ms() / 10,
      private: unit * app.private,
      swap: unit * app.swap,
      stack: 9000 + at,
    }

    put(fake, heap + segment_maps(segments, pid))
    put(Fake { pid: pid + 300, parent: pid, started: 360_000, private: 0, stack: fake.stack }, heap)
  }

  sample = parent.sample() else panic("it's alive")
  sample.workers[0]
}

test "a reading is warm unless its worker is new, or newborns alone hold most of it" (
  apps: Apps,
  warm_up_minutes: u8,
) {
  warm_up = 1m * (Int(warm_up_minutes) % 64) + 30s
  ages = ages_of(apps)
  young = apps[ages.count(age => age >= warm_up)..].sum(app => app.size())
  reading = reading_of(apps)
  expect reading.private_kib == apps.sum(app => app.size())
  expect (reading.age_ms >= warm_up) == (ages[0] >= warm_up and 2 * young <= reading.private_kib)
}
