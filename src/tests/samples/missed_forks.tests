// Takes samples of made-up families whose workers fork.
import unix
import ../fake_proc {
  Fake, Run, Source, disk_with, heap_map, name_children, put, put_with_heap, readings,
}
import ../../recording { Sample }

const parent = Fake { pid: 100, parent: 1, name: "server", private: 0 }
const workers: List<Int> = [101, 102, 103]

with Fs, Disk, FileInfo, FileControl = disk_with([parent]), Process = unix.FakeProcess.new()

// What has become of a fork by the time that the census looks for it. One that's born late isn't
// listed, but its worker names it.
type Fate = stays | exits | is_born_late | detaches

data Fork { pid: Int, worker: Int, fate: Fate }

fn sample_with(forks: [Fork], maps_of: fn(Int) -> Text) -> Sample {
  put(parent, maps_of(parent.pid))
  for pid in workers {
    put(Fake { pid, private: 0 }, maps_of(pid))
    named = forks.filter(fork => fork.worker == pid and fork.fate is not :detaches)
    name_children(pid, named.map(fork => fork.pid))
  }

  for fork in forks {
    fake = Fake { pid: fork.pid, parent: fork.worker, private: 0, started: 5 }
    match fork.fate {
      :stays => put(fake, maps_of(fork.pid))
      :exits => put(Fake { ..fake, is_exiting: true, stack: 0 })
      :is_born_late => {}
      :detaches => put(Fake { ..fake, parent: 1 }, maps_of(fork.pid))
    }
  }

  parent.sample() else panic("it's alive")
}

test "a worker pays for its heap, whatever becomes of its fork" {
  heap = Run { size: 600, users: [101, 401] }
  fork = Fork { pid: 401, worker: 101, fate: each(Fate.all) }
  expect readings(sample_with([fork], pid => heap_map([heap], pid))) == [600, 0, 0]
}

type Fates = List<Fate> where it.size <= 2

// It divides evenly among up to ten processes.
const unit = 2520

fn forks_of(fates: [Fates]) -> List<Fork> {
  var forks = List<Fork>()
  for at, worker in workers {
    for fate in fates[at] { forks.push(Fork { pid: 401 + forks.size, worker, fate }) }
  }

  forks
}

fn team_of(worker: Int, forks: [Fork]) -> List<Int> {
  [worker] + forks.filter(fork => fork.worker == worker).map(fork => fork.pid)
}

// Where a worker has put what it filled itself.
type Place = heap | swap | copy_of_file

fn Place.map(self, runs: [Run], pid: Int) -> Text {
  source: Source = if self is :copy_of_file { :copy_of_file } else { :anonymous }
  heap_map(runs.map(run => Run { ..run, is_swapped: self is :swap }), pid, source, address: 0xe000)
}

test "each worker pays for what it filled, and the family once for what they all inherited" (
  fates: [Fates; 3],
  sizes: [u8; 3],
  place: Place,
  has_parent_released: Bool,
) {
  forks = forks_of(fates)
  var common = Run { size: 100 * unit, users: workers.flat_map(pid => team_of(pid, forks)) }
  if not has_parent_released { common.users.push(parent.pid) }
  own = List.filled_by(3, at => Run { size: unit * sizes[at], users: team_of(workers[at], forks) })

  sample = sample_with(forks, pid => heap_map([common], pid) + place.map(own, pid))
  once = sample.shared.inherited_kib + sample.shared.files_kib
  expect once + readings(sample).sum() >= common.size + own.sum(run => run.size)
  for at, reading in readings(sample) {
    expect reading >= own[at].size

    // Beside a fork that stays, a worker is charged the most that the two could be sharing.
    if not fates[at].has(:stays) { expect reading == own[at].size }
  }

  if fates.all(drawn => not drawn.has(:stays)) { expect once >= common.size }
}

// Each page lists which of the parent, the workers and their forks use it.
test "a worker pays for its own pages in an inherited map, whoever shares the rest" (
  is_detached: [Bool; 2],
  pages: [[Bool; 10]],
) {
  fates = is_detached[..each(1, 2)].map(is_gone => if is_gone { Fate.detaches } else { Fate.stays })
  forks = forks_of(List.filled(3, Fates(fates)))
  pids = [parent.pid] + workers + forks.map(fork => fork.pid)
  heap = [Run { size: each(0, 100 * unit), users: pids }] + pages.map(is_user => Run {
    size: unit,
    users: pids.filter(pid => is_user[pids.find(pid) else 0]),
  })

  for at, reading in readings(sample_with(forks, pid => heap_map(heap, pid))) {
    team = team_of(workers[at], forks)
    own = heap.filter(run => run.users.has(workers[at]) and run.users.all(pid => team.has(pid)))
    expect reading >= own.sum(run => run.size)
  }
}

// The parent has filled this and released it, so that only the workers have it.
const released = Run { size: 6 * unit, users: workers }

test "commands and zombies don't make what the workers share their own" {
  for at in 0..6 {
    put(Fake { pid: 401 + at, parent: 101, private: 0, stack: 9000, is_zombie: at < 3 })
  }

  expect readings(sample_with([], pid => heap_map([released], pid))) == [0, 0, 0]
}

test "nor do the workers of another parent, if both are forks of an older process" {
  put(Fake { pid: 50, parent: 1 })
  for pid in 200..206 {
    put(Fake { pid, parent: if pid == 200 { 50 } else { 200 } })
  }

  expect readings(sample_with([], pid => heap_map([released], pid))) == [0, 0, 0]
}

test "a worker pays for the heap of an app that it runs, though the app's fork has detached" {
  heap = Run { size: 600, users: [401, 402] }
  put_with_heap(Fake { pid: 401, parent: 101, private: 0, stack: 9000 }, [heap])
  put_with_heap(Fake { pid: 402, parent: 1, stack: 9000 }, [heap])
  expect readings(sample_with([], _ => "")) == [600, 0, 0]
}
