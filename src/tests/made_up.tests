// Builds the samples of made-up families.
import ../procfs { GapReason }
import ../recording { Gap, Member, Sample, Shared }
import ../units { Kib, Pid }

pub fn worker(pid: Pid, private: Int, age: Duration = 1h) -> Member {
  Member { pid, started: 1, name: "worker", age_ms: age, private_kib: Kib(private) }
}

pub fn called(name: Str, member: Member) -> Member { Member { ..member, name } }

pub fn missed(pid: Pid, reason: GapReason) -> Member {
  Member { ..worker(pid, 0), gaps: [Gap { pid, reason }] }
}

// Returns samples, two seconds apart, of a family that pays 100,000 KiB once.
pub fn family(workers_at: fn(Int) -> List<Member>, count: Size = 10) -> List<Sample> {
  List.filled_by(count, at => Sample {
    at_ms: 2s * at,
    resident_kib: 0,
    shared: Shared { inherited_kib: 70_000, files_kib: 20_000 },
    parent: Member { ..worker(100, 10_000), name: "server" },
    workers: workers_at(at),
  })
}
