// The only module that reads /proc. Any process may exit between two reads, or during one.
import io
import ./footprint { Footprint }
import ./heaps { Heaps }
import ./process { Stat }
import ./smaps
import ./units { Pid }

// Why a process's memory wasn't measured.
pub table GapReason | text: Str {
  exited            | "exited before it could be read to the end"
  denied            | "can't be inspected: permission denied"
  hidden            | "can't be inspected: /proc hides it"
  unreadable        | "can't be inspected: its memory map is empty or unreadable"
}

pub data Reading {
  image: Text,
  footprint: Footprint,
  heaps: Heaps = Map(),
  children: List<Pid> = [],  // Those that it had just before it was read, or just after.
}

pub type Inspection = measured(Reading) | gap(GapReason)

// A helper is often caught between its fork and its exec, and then it's worth another look.
pub const max_attempts = 3

// Returns none if there's no such process.
pub fn stat(pid: Pid) -> Stat? {
  text = io.read("/proc/{pid}/stat") catch e {
    // A process that goes after the open gives another error than one that goes before it.
    if e.reason is :missing or not io.exists("/proc/{pid}") { return none }
    fail e
  }

  process.parse_stat(text)
}

// /proc answers to any thread's id, though it lists only processes. Returns the pid of the thread's
// process, or none if it has gone or can't be inspected, which a sample will then report.
pub fn process_of(thread: Pid) -> Pid? {
  process.parse_thread_group(io.read("/proc/{thread}/status")) catch _ { none }
}

// Lists every process that this user can see.
pub fn all_processes() -> List<Stat> {
  var found = List<Stat>()
  for pid in pids_in(io.list_names("/proc")) {
    listed = stat(pid) catch io.Error { reason: :denied, .. } { none }
    if listed is some(visible) { found.push(visible) }
  }

  found
}

// Lists a process's children, even those that a /proc mounted with hidepid leaves out. The list
// may be incomplete: it's racy, and some kernels don't have it.
pub fn children(parent: Pid) -> List<Pid> {
  var found = List<Pid>()
  threads = io.list_names("/proc/{parent}/task") catch io.Error(_) { return found }
  for thread in pids_in(threads) {
    text = io.read_text("/proc/{parent}/task/{thread}/children") catch io.Error(_) { continue }
    found.append(pids_in(text.words().map(word => copy word)))
  }

  found
}

fn pids_in(names: [Text]) -> List<Pid> { names.filter_map(name => Pid.of(try name.to_int())) }

// The kernel ends a memory map early, with no error, when its process exits or calls exec. So a
// reading counts only if the same program is still running after it.
pub fn inspect(listed: Stat) -> Inspection {
  var before = listed
  for _ in 0..max_attempts {
    reading = read_memory(listed.pid, before.image)
    after = stat(listed.pid) catch e {
      return :gap(reason_for(e is io.Error { reason: :denied, .. }))
    }

    now = after else return :gap(:exited)
    if now.has_exited or now.started != listed.started { return :gap(:exited) }
    if now.image == before.image { return reading }
    before = now
  }

  :gap(:unreadable)
}

fn read_memory(pid: Pid, image: Str) -> Inspection {
  {
    earlier_children = children(pid)
    text = io.read("/proc/{pid}/smaps")
    later_children = children(pid)
    mappings = smaps.parse(text)
    if mappings.is_empty() { return :gap(:unreadable) }
    page_tables = process.parse_page_tables(io.read("/proc/{pid}/status"))
    :measured(Reading {
      image,
      footprint: footprint.of_process(mappings, page_tables),
      heaps: heaps.of_process(mappings),
      children: earlier_children + later_children,
    })
  } catch e {
    :gap(reason_for(e is io.Error { reason: :denied, .. }))
  }
}

fn reason_for(is_denied: Bool) -> GapReason {
  if is_denied { :denied } else { :unreadable }
}
