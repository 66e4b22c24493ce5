// The only module that reads /proc. Any process may exit between two reads, or during one.
import io
import unix
import ./footprint { Footprint }
import ./heaps { Copies, Heaps }
import ./process { Stat }
import ./smaps
import ./units { Pid }

// Why a process's memory wasn't measured.
pub table GapReason | text: Str {
  exited            | "exited before it could be read to the end"
  denied            | "can't be inspected: permission denied"
  hidden            | "can't be inspected: /proc hides it"
  unreadable        | "can't be inspected: its memory map is empty or unreadable"
}

pub data Reading {
  image: Text,
  footprint: Footprint,
  heaps: Heaps = Map(),
  copies: Map<Text, Copies> = Map(),
  children: List<Pid> = [],  // Those that it had just before it was read, or just after.
  has_fork: Bool = false,    // One of those was seen to have a copy of its memory.
}

pub type Inspection = measured(Reading) | gap(GapReason)

// A helper is often caught between its fork and its exec, and then it's worth another look.
pub const max_attempts = 3

// A vfork is over long before this, unless something holds up its exec.
const usual_vfork_limit = 1s

pub fn since_boot() -> Duration {
  Duration.from_ms(Process.read_clock(:since_boot) / 1_000_000)
}

// Returns none if there's no such process.
pub fn stat(pid: Pid) -> Stat? {
  text = io.read("/proc/{pid}/stat") catch e {
    // A process that goes after the open gives another error than one that goes before it.
    if e.reason is :missing or not io.exists("/proc/{pid}") { return none }
    fail e
  }

  process.parse_stat(text)
}

// /proc answers to any thread's id, though it lists only processes. Returns the pid of the thread's
// process, or none if it has gone or can't be inspected, which a sample will then report.
pub fn process_of(thread: Pid) -> Pid? {
  process.parse_thread_group(io.read("/proc/{thread}/status")) catch _ { none }
}

// Lists every process that this user can see.
pub fn all_processes() -> List<Stat> {
  var found = List<Stat>()
  for pid in pids_in(io.list_names("/proc")) {
    if visible_stat(pid) is some(visible) { found.push(visible) }
  }

  found
}

fn visible_stat(pid: Pid) -> Stat? {
  stat(pid) catch io.Error { reason: :denied, .. } { none }
}

// Leaves out those that are between a vfork and its exec. They have no memory, and their maps are
// their parents' over again.
pub fn without_vforks(processes: [Stat]) -> List<Stat> {
  now = since_boot()
  sizes = Map.of(processes, listed => (Int(listed.pid), listed.sizes))
  processes.filter(listed => {
    // Most can be cleared without another read.
    may_be_vfork = not listed.has_called_exec
      and (listed.age(now) < usual_vfork_limit or sizes.get(listed.parent) == listed.sizes)
    not may_be_vfork or tie_of(listed.pid) is not :same_memory
  })
}

// What a process has of its parent's memory.
type Tie =
  | same_memory  // By a vfork.
  | own_copy     // By a fork.
  | lost         // One of them has called exec or gone, so nothing shows what it had.

// /proc doesn't say who shares an address space, but those that do show the same sizes.
fn tie_of(pid: Pid) -> Tie {
  var before = visible_stat(pid) else return :lost

  // The parent's other threads may be changing the sizes, so one mismatch settles nothing.
  for _ in 0..max_attempts {
    if before.has_called_exec or before.is_zombie { return :lost }
    if before.has_exited { return :own_copy }
    parent = visible_stat(Pid.of(before.parent) else return :lost) else return :lost
    after = visible_stat(pid) else return :lost
    if after.has_called_exec or parent.image != before.image { return :lost }
    has_same_sizes = not after.has_exited
      and [0, 1].all(at => is_between(parent.sizes[at], before.sizes[at], after.sizes[at]))

    // A fork can grow to the same sizes, but that takes time, and its parent doesn't wait for it.
    if has_same_sizes and (after.age(since_boot()) < usual_vfork_limit or is_waiting(parent.pid)) {
      return :same_memory
    }

    before = after
  }

  :own_copy
}

fn is_between(size: Int, one: Int, other: Int) -> Bool {
  min(one, other) <= size <= max(one, other)
}

fn is_waiting(pid: Pid) -> Bool {
  threads(pid).any(thread => visible_stat(thread)?.is_blocked == true)
}

fn threads(pid: Pid) -> List<Pid> {
  pids_in(io.list_names("/proc/{pid}/task")) catch io.Error(_) { [] }
}

// Lists a process's children, even those that a /proc mounted with hidepid leaves out. The list
// may be incomplete: it's racy, and some kernels don't have it.
pub fn children(parent: Pid) -> List<Pid> {
  var found = List<Pid>()
  for thread in threads(parent) {
    text = io.read_text("/proc/{parent}/task/{thread}/children") catch io.Error(_) { continue }
    found.append(pids_in(text.words().map(word => copy word)))
  }

  found
}

fn pids_in(names: [Text]) -> List<Pid> { names.filter_map(name => Pid.of(try name.to_int())) }

// The kernel ends a memory map early, with no error, when its process exits or calls exec. So a
// reading counts only if the same program is still running after it. Looking for a fork can take
// a read for each child, so the parent does without.
pub fn inspect(listed: Stat, looks_for_fork: Bool = true) -> Inspection {
  var before = listed
  for _ in 0..max_attempts {
    reading = read_memory(listed.pid, before.image, looks_for_fork)
    after = stat(listed.pid) catch e {
      return :gap(reason_for(e is io.Error { reason: :denied, .. }))
    }

    now = after else return :gap(:exited)
    if now.has_exited or now.started != listed.started { return :gap(:exited) }
    if now.image == before.image { return reading }
    before = now
  }

  :gap(:unreadable)
}

fn read_memory(pid: Pid, image: Str, looks_for_fork: Bool) -> Inspection {
  {
    earlier_children = children(pid)
    had_fork = looks_for_fork and any_has_copy(earlier_children)
    text = io.read("/proc/{pid}/smaps")
    later_children = children(pid)
    has_fork = had_fork or (looks_for_fork and any_has_copy(later_children))
    mappings = smaps.parse(text)
    if mappings.is_empty() { return :gap(:unreadable) }
    page_tables = process.parse_page_tables(io.read("/proc/{pid}/status"))
    :measured(Reading {
      image,
      footprint: footprint.of_process(mappings, page_tables),
      heaps: heaps.of_process(mappings),
      copies: heaps.copies_by_file(mappings),
      children: earlier_children + later_children,
      has_fork,
    })
  } catch e {
    :gap(reason_for(e is io.Error { reason: :denied, .. }))
  }
}

fn any_has_copy(pids: [Pid]) -> Bool { pids.any(pid => tie_of(pid) is :own_copy) }

fn reason_for(is_denied: Bool) -> GapReason {
  if is_denied { :denied } else { :unreadable }
}
