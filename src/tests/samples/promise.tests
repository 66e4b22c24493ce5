// Takes families with buffers from a made-up /proc to the answer, and checks that the workers who
// are promised would really fit.
import unix
import ../fake_proc { Fake, Run, Segment, Window, disk_with, put, segment_maps }
import ../../forecast { Answer }

const budget = 2_000_000
const parent = Fake { pid: 100, parent: 1, name: "server", private: 150_000 }
const heap = 10_000

with Fs, Disk, FileInfo, FileControl = disk_with([parent]), Process = unix.FakeProcess.new()

type State = grown | newborn | denied

const logger = Fake { pid: 200, name: "logger", private: 300_000 }

// The workers' pids begin at 101.
fn answer_for(states: [State], segments: [Segment], services: [Fake] = []) -> Answer {
  workers = List.filled_by(states.size, at => Fake { pid: 101 + at, private: heap })
  for fake in [parent] + workers + services { put(fake, segment_maps(segments, fake.pid)) }
  for at, state in states {
    if state is :denied { Fs.denied.push("/proc/{101 + at}/smaps") }
  }

  var sample = parent.sample(services: ["logger"]) else panic("it's alive")
  sample.parent.age_ms = 1h
  for at in 0..sample.workers.size {
    sample.workers[at].age_ms = if states.get(at) == :newborn { 1s } else { 1h }
  }

  forecast.of(List.filled(5, sample), budget, warm_up: 1m, named: ["logger"]).answer
}

// Says whether all the workers at the cautious end fit, if each has a full buffer.
fn is_kept(answer: Answer, running: Int, buffer_size: Int) -> Bool {
  :steady(found) = answer else return true
  parent.private + (running + found.cautious.more) * (heap + buffer_size) <= budget
}

fn buffers(count: Size, filled: Int, empty: Int = 0) -> List<Segment> {
  List.filled_by(count, at => Segment {
    mappers: [100, 101 + at],
    runs: [Run { size: filled, users: [100, 101 + at] }, Run { size: empty }],
  })
}

test "a buffer isn't paid for once because only one worker can be read" {
  states = [State.grown, :denied][..each(1, 2)]
  expect answer_for(states, buffers(states.size, filled: 32_768)) is not :steady(_)
}

type States = List<State> where 1 <= it.size <= 4

test "the promised workers fit with their buffers, whoever is new or can't be read" (
  states: States,
  size: u16,
  is_mapped_by_all: Bool,
) {
  filled = 4 * (Int(size) + 1)
  var segments = buffers(states.size, filled)
  if is_mapped_by_all {
    for edit segment in segments { segment.mappers = [100, 101, 102, 103, 104] }
  }

  answer = answer_for(states, segments)
  expect is_kept(answer, states.size, filled)
  if states.count(state => state is :grown) >= 2 { expect answer is :steady(_) }
}

test "the promised workers still fit once buffers that are an eighth full have filled" {
  answer = answer_for(List.filled(6, State.grown), buffers(6, filled: 4096, empty: 28_672))
  expect answer is :steady(_) and is_kept(answer, running: 6, buffer_size: 32_768)
}

// Who has touched the part of a buffer that's filled.
type Filler = worker | parent | both
type Eighths = Int where 0 <= it <= 8
data Fill { eighths: Eighths, filler: Filler, is_swapped: Bool }

fn Fill.runs(self, pid: Int) -> List<Run> {
  users: List<Int> = match @filler {
    :worker => [pid]
    :parent => [100]
    :both => [100, pid]
  }

  filled = 4096 * @eighths
  [Run { size: filled, users, is_swapped: @is_swapped }, Run { size: 32_768 - filled }]
}

fn segment_each(fills: [Fill]) -> List<Segment> {
  List.filled_by(fills.size, at => Segment {
    mappers: [100, 101 + at],
    runs: fills[at].runs(101 + at),
  })
}

// The parent maps all of it, and has a table before the slices.
fn slice_each(fills: [Fill], table: Run) -> Segment {
  var whole = Segment { mappers: [100], runs: [table] }
  for at, fill in fills {
    whole.windows.push(Window { pid: 101 + at, from: whole.runs.size, until: whole.runs.size + 2 })
    whole.runs += fill.runs(101 + at)
  }

  whole
}

test "the promised workers fit with full buffers, however those are laid out and filled now" (
  states: States,
  drawn: [Fill; 4],
) {
  fills = drawn[..states.size]
  segments: List<Segment> = if each(false, true) {
    [slice_each(fills, Run { size: 4 })]
  } else {
    segment_each(fills)
  }

  answer = answer_for(states, segments)
  expect is_kept(answer, states.size, buffer_size: 32_768)
  if states.count(state => state is :grown) >= 2 { expect answer is :steady(_) }
}

test "the promised workers fit beside a table that the parent maps together with their slices" (
  fills: [Fill; 4],
  table_mib: u8,
) {
  table = Run { size: 1024 * Int(table_mib), users: [100] }
  :steady(found) = answer_for(List.filled(4, State.grown), [slice_each(fills, table)])
    else panic("four have settled")
  expect found.cautious.once.total() >= parent.private + table.size
  expect found.cautious.each >= heap + 32_768
}

fn read_by_logger(take segment: Segment) -> Segment {
  segment.mappers.push(logger.pid)
  for edit run in segment.runs {
    if not run.users.is_empty() { run.users.push(logger.pid) }
  }

  segment
}

test "the promised workers fit beside a service that reads their buffers, and beside any table" (
  fills: [Fill; 4],
  table_mib: u8,
  is_swapped: Bool,
) {
  users: List<List<Int>> = [[100], [200], [100, 200]]
  table = Run { size: 1024 * Int(table_mib), users: users[each(0..3)] }

  var segments = segment_each(fills).map(segment => read_by_logger(segment))
  segments.push(Segment { mappers: [100, 200], runs: [table] })
  if each(false, true) {
    segments = [read_by_logger(slice_each(fills, table))]
    segments[0].runs[0] = table
  }

  service = if is_swapped { Fake { ..logger, private: 0, swap: logger.private } } else { logger }
  :steady(found) =
    answer_for(List.filled(4, State.grown), segments, [service]) else panic("four have settled")
  once = parent.private + logger.private + table.size
  expect once + (4 + found.cautious.more) * (heap + 32_768) <= budget
  expect found.cautious.once.total() + found.hopeful.services >= once
  expect found.cautious.each == ((heap + 32_768) * 11).ceil_div(10)
}
