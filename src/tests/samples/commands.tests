// Takes samples of made-up families whose workers run commands, by vfork and exec.
import sim
import unix
import ../fake_proc { Fake, Run, Source, disk_with, name_children, put, put_with_heap, readings }
import ../../naming { Who }
import ../../recording { Sample }

const parent = Fake { pid: 100, parent: 1, name: "server" }
const workers: List<Fake> = [Fake { pid: 101 }, Fake { pid: 102 }, Fake { pid: 103 }]

with Fs, Disk, FileInfo, FileControl = disk_with([parent]), Process = unix.FakeProcess.new()

// It divides evenly among up to ten processes.
const unit = 2520

const inherited = Run { size: 100 * unit, users: [100, 101, 102, 103] }

fn put_family(heap: [Run], source: Source = :anonymous) {
  for fake in [parent] + workers { put_with_heap(fake, heap, source) }
}

fn sample() -> Sample { parent.sample() else panic("it's alive") }

test "a command that's caught before its exec isn't a second copy of its worker" {
  put_family([inherited])
  put_with_heap(workers[0].vfork(401), [inherited])
  expect readings(sample()) == [1000, 1000, 1000]
}

test "the parent's vfork isn't a hidden worker" {
  put_family([inherited])
  put_with_heap(parent.vfork(401), [inherited])
  name_children(100, [101, 102, 103, 401])
  expect readings(sample()) == [1000, 1000, 1000]
}

const helpers: List<Fake> = [
  Fake { pid: 201, parent: 101, private: 30 },
  Fake { pid: 202, parent: 102, private: 40, stack: 9000, has_called_exec: true },
]

// Each page lists which of the parent, the workers and the first one's fork use it.
test "a vfork changes nothing in a sample, whoever makes it and however long it takes" (
  pages: [[Bool; 5]],
  makes_vfork: [Bool; 6],
  is_slow: Bool,
) {
  sim.set_max_delay(0ms)
  if is_slow { Process.time_asleep = 1h }
  family = [parent] + workers + helpers
  heap = pages.map(is_user => Run {
    size: unit,
    users: List.filled_by(5, at => at).filter(at => is_user[at]).map(at => family[at].pid),
  })

  for fake in family { put_with_heap(fake, heap) }
  without = sample()
  for at, fake in family {
    if not makes_vfork[at] { continue }
    put_with_heap(fake.vfork(401 + at), heap)
    Fs.files["/proc/{fake.pid}/task/{fake.pid}/stat"] = []
    put_with_heap(Fake { ..fake, is_blocked: is_slow }, heap)
  }

  expect sample() == without
}

test "a fork pays for its own memory, though it has grown to just its worker's size" {
  Process.time_asleep = 1h
  put_family([])
  Fs.files["/proc/101/task/101/stat"] = []
  put(workers[0].vfork(401))
  expect readings(sample()) == [2000, 1000, 1000]
}

test "a command that's gone before it can be read doesn't cost its worker what it inherited" {
  put_family([inherited])
  put(Fake { pid: 50, parent: 1 })  // The parent is a fork of this.
  name_children(101, [402])
  expect readings(sample()) == [1000, 1000, 1000]
}

// Starts a command and its fork, which have only `size` between them.
fn put_pipeline(command: Fake, size: Int, source: Source = :anonymous) {
  fork = Fake { ..command, pid: command.pid + 5, parent: command.pid, has_called_exec: false }
  for fake in [command, fork] {
    put_with_heap(
      Fake { ..fake, private: 0 },
      [Run { size, users: [command.pid, fork.pid] }],
      source,
    )
  }
}

test "a command that forks doesn't cost its worker what it inherited" {
  source = each(Source.all)
  put_family([inherited], source)
  put_pipeline(Fake { pid: 401, parent: 101, stack: 9000, has_called_exec: true }, 600, source)
  expect readings(sample()) == [1600, 1000, 1000]
}

test "a running command doesn't cost its worker what the parent wrote in a copy of a file" {
  put_family([inherited], :copy_of_file)
  command = Fake { pid: 401, parent: 101, private: 70, stack: 9000, has_called_exec: true }
  put_with_heap(command, [], :copy_of_file)
  expect readings(sample()) == [1070, 1000, 1000]
}

// Where a command has got to when the census looks for it. Its worker names it in any case.
type Stage = before_exec | running | has_forked | exiting | zombie | gone

type Stages = List<Stage> where it.size <= 3

data Runner { own: u8, rewritten: u8, commands: Stages, is_service: Bool }
type Runners = List<Runner> where 1 <= it.size <= 3

const command_size = 70

// The worker names its commands, and any `forks`.
fn start_commands(
  worker: Fake,
  stages: [Stage],
  heap: [Run],
  source: Source = :anonymous,
  forks: [Int] = [],
) {
  pids = List.filled_by(stages.size, at => 10 * worker.pid + at)
  name_children(worker.pid, pids + forks)
  for at, pid in pids {
    command = Fake { pid, parent: worker.pid, stack: 9000 + pid, has_called_exec: true }
    match stages[at] {
      :before_exec => put_with_heap(worker.vfork(pid), heap, source)
      :running => put_with_heap(Fake { ..command, private: command_size }, [], source)
      :has_forked => put_pipeline(command, command_size, source)
      :exiting => put(Fake { ..command, is_exiting: true, stack: 0 })
      :zombie => put(Fake { ..command, is_zombie: true, stack: 0 })
      :gone => {}
    }
  }
}

test "a child pays for just its own memory and its running commands', and the family for the rest" (
  runners: Runners,
  is_parent_a_fork: Bool,
  has_forking_sibling: Bool,
  source: Source,
) {
  children = workers[..runners.size].map(worker => Fake { ..worker, private: 0 })
  sibling = [Fake { pid: 110 }, Fake { pid: 210, parent: 110 }][..2 * Int(has_forking_sibling)]
  pids = ([parent] + children + sibling).map(fake => fake.pid)
  var heap: List<Run> = [Run { ..inherited, users: pids }]
  for at, runner in runners {
    pid = children[at].pid
    heap.push(Run { size: unit * (Int(runner.own) + runner.rewritten), users: [pid] })
    heap.push(Run { size: unit * runner.rewritten, users: pids.filter(other => other != pid) })
  }

  for fake in [parent] + children + sibling { put_with_heap(fake, heap, source) }
  if is_parent_a_fork { put(Fake { pid: 50, parent: 1 }) }
  var services = List<Who>()
  for at, runner in runners {
    start_commands(children[at], runner.commands, heap, source)
    if runner.is_service { services.push(Who("{children[at].pid}")) }
  }

  taken = parent.sample(services) else panic("it's alive")
  for at, runner in runners {
    running = command_size * runner.commands.count(stage => stage is :running | :has_forked)
    expect taken.workers[at].private_kib == unit * (Int(runner.own) + runner.rewritten) + running
  }

  if not has_forking_sibling {
    once = taken.shared.inherited_kib + taken.shared.files_kib
    expect once == heap.filter(run => run.users.size > 1).sum(run => run.size)
  }
}

// How a fork that isn't read shows itself.
type Trace = is_exiting | is_detached | shares_all_own_pages

test "commands don't hide the inherited pages that a worker has rewritten and then forked with" (
  commands: Stages,
  trace: Trace,
  rewritten: u8,
  filled_since: u8,
  is_swapped: Bool,
) {
  team: List<Int> = [101, 201]
  size = unit * Int(rewritten)
  private = if trace is :shares_all_own_pages { 0 } else { unit * Int(filled_since) }
  heap: List<Run> = [
    Run { ..inherited, users: inherited.users + [201] },
    Run { size, users: team, is_swapped },
    Run { size, users: [100, 102, 103] },
    Run { size: private, users: [101] },
  ]

  put_family(heap)
  put_with_heap(Fake { ..workers[0], private: 0 }, heap)

  // A fork that isn't listed is left out of the program's processes, so this stands in for it.
  put(Fake { pid: 50, parent: 1 })
  named = [201][..Int(trace is not :is_detached)]
  start_commands(Fake { ..workers[0], private: 0 }, commands, heap, forks: named)
  match trace {
    :is_exiting => put(Fake { pid: 201, parent: 101, is_exiting: true, stack: 0 })
    :is_detached => put_with_heap(Fake { pid: 201, parent: 1, started: 5 }, heap)
    :shares_all_own_pages => {}
  }

  expect readings(sample())[0] >= size + private
}
