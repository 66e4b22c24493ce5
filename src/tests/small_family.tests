// A parent with three workers, the last of which has two helpers, and what its samples say of them.
import ../recording { Sample }
import ../units { Kib, Pid }
import ./fake_proc { Fake, Run, Segment, put, segment_maps }

pub const parent = Fake { pid: 100, parent: 1, name: "server", private: 500, inherited: 8000 }

pub const family: List<Fake> = [
  parent,
  Fake { pid: 101, inherited: 8000 },
  Fake { pid: 102, inherited: 8000, swap: 300 },
  Fake { pid: 103, inherited: 8000 },
  Fake { pid: 201, parent: 103, name: "helper", private: 40 },
  Fake { pid: 202, parent: 201, name: "helper", private: 2 },
  Fake { pid: 300, parent: 1, name: "stranger", stack: 9000 },
]

pub const everyone: List<Int> = [100, 101, 102, 103, 201]

pub const logger = Fake { pid: 110, name: "logger" }

pub fn try_sample() -> Sample? { parent.sample(services: ["logger"]) }

pub fn sample() -> Sample { try_sample() else panic("the parent is alive") }

pub fn costs() -> List<(Pid, Kib, Bool)> {
  sample().workers.map(worker => (worker.pid, worker.private_kib, worker.is_measured()))
}

// Gives the family these segments, and any more processes.
pub fn map_segments(segments: [Segment], more: [Fake] = [], name: Str = "/dev/zero") {
  for fake in family + more {
    put(fake, segment_maps(segments, fake.pid).replace("/dev/zero", name))
  }
}

// Returns what the segments add to each of the three workers, and to what's paid once.
pub fn segment_costs() -> (List<Int>, Int) {
  Sample { workers, shared, parent: server, .. } = sample()
  three = workers.filter(worker => 101 <= worker.pid <= 103)
  added = List.filled_by(3, at => three[at].private_kib - [1000, 1300, 1042][at])
  pooled = shared.files_kib + shared.segments_kib + shared.unfilled_kib
  (added, server.private_kib - parent.private + pooled)
}

// Returns what the segments add to the logger, and its room for them to fill.
pub fn loggers_part() -> (Int, Int) {
  member = sample().workers.first_where(child => child.pid == logger.pid) else panic("it's a child")
  (member.private_kib - logger.private, member.unfilled_kib)
}

pub fn filled_by(users: List<Int>, mappers: List<Int> = everyone, size: Int = 600) -> Segment {
  Segment { mappers, runs: [Run { size, users }] }
}
