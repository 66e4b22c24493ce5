// Works out how old a reading is. An old shell doesn't vouch for an app that it has just started.
import ./process { Stat }
import ./units { Pid, Total }

// What one process holds of a reading, and no older one does.
pub data Holding { age: Duration, size: Total }

// Returns the age of the youngest process that, with those younger still, holds most of the
// reading, or else that of the oldest. The holdings have to be youngest first.
pub fn of_reading(holdings: [Holding], reading: Total) -> Duration {
  require holdings.size > 0

  // Under any warm-up, the reading is warm just if some process is, and newborns hold at most half.
  spec is_in_order = every at in 0..holdings.size {
    every later in at..holdings.size { holdings[at].age <= holdings[later].age }
  }

  claim every warm_up: Duration {
    if is_in_order {
      (result >= warm_up)
        == (holdings.any(holding => holding.age >= warm_up)
          and 2 * held_by_newborns(holdings, warm_up) <= reading)
    }
  }

  var young = 0
  for at, holding in holdings {
    invariant young == holdings[..at].sum(done => done.size) and 2 * young <= reading

    young += holding.size
    if 2 * young > reading { return holding.age }
  }

  holdings[holdings.size - 1].age
}

spec fn held_by_newborns(holdings: [Holding], warm_up: Duration) -> Int {
  holdings.sum(holding => if holding.age < warm_up { Int(holding.size) } else { 0 })
}

// An exec keeps a process's start time, so it takes an earlier sample to show one.
pub type Programs { by_pid: Map<Pid, Program> }

type Program { started: Size, image: Text, exec_seen: Duration? = none }

pub fn Programs.new() -> Programs { Programs { by_pid: Map() } }

// Returns how long a process has run the program that it was read with.
pub fn Programs.age(edit self, listed: Stat, image: Str, since_boot: Duration) -> Duration {
  first = Program { started: listed.started, image: listed.image }
  edit program = @by_pid.get_or_insert(listed.pid, first)
  if program.started != listed.started { program = first }
  if program.image != image { (program.image, program.exec_seen) = (image, since_boot) }
  if program.exec_seen is some(seen) { since_boot - seen } else { listed.age(since_boot) }
}

// A long watch would otherwise remember every job.
pub fn Programs.keep_only(edit self, pids: Set<Pid>) { @by_pid.retain((pid, _) => pids.has(pid)) }
