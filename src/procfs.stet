// The only module that reads /proc. Any process may exit between two reads, or during one.
import io
import unix
import ./process { Stat }
import ./units { Kib, Pid }

// Why a process's memory wasn't measured.
pub table GapReason | text: Str {
  exited            | "exited before it could be read to the end"
  denied            | "can't be inspected: permission denied"
  hidden            | "can't be inspected: /proc hides it"
  unreadable        | "can't be inspected: its memory map is empty or unreadable"
}

pub fn since_boot() -> Duration {
  Duration.from_ms(Process.read_clock(:since_boot) / 1_000_000)
}

// Returns none if there's no such process.
pub fn stat(pid: Pid) -> Stat? {
  text = io.read("/proc/{pid}/stat") catch e {
    // A process that goes after the open gives another error than one that goes before it.
    if e.reason is :missing or not io.exists("/proc/{pid}") { return none }
    fail e
  }

  process.parse_stat(text)
}

// /proc answers to any thread's id, though it lists only processes. Returns the pid of the thread's
// process, or none if it has gone or can't be inspected, which a sample will then report.
pub fn process_of(thread: Pid) -> Pid? {
  process.parse_thread_group(io.read("/proc/{thread}/status")) catch _ { none }
}

// Lists every process that this user can see.
pub fn all_processes() -> List<Stat> {
  var found = List<Stat>()
  for pid in pids_in(io.list_names("/proc")) {
    if visible_stat(pid) is some(visible) { found.push(visible) }
  }

  found
}

// Returns none if there's no such process, or if this user may not see it.
pub fn visible_stat(pid: Pid) -> Stat? {
  stat(pid) catch io.Error { reason: :denied, .. } { none }
}

pub fn has_blocked_thread(pid: Pid) -> Bool {
  threads(pid).any(thread => visible_stat(thread)?.is_blocked == true)
}

fn threads(pid: Pid) -> List<Pid> {
  pids_in(io.list_names("/proc/{pid}/task")) catch io.Error(_) { [] }
}

// Lists a process's children, even those that a /proc mounted with hidepid leaves out. The list
// may be incomplete: it's racy, and some kernels don't have it.
pub fn children(parent: Pid) -> List<Pid> {
  var found = List<Pid>()
  for thread in threads(parent) {
    text = io.read_text("/proc/{parent}/task/{thread}/children") catch io.Error(_) { continue }
    found.append(pids_in(text.words().map(word => copy word)))
  }

  found
}

fn pids_in(names: [Text]) -> List<Pid> { names.filter_map(name => Pid.of(try name.to_int())) }

pub fn smaps_text(pid: Pid) -> List<u8> { io.read("/proc/{pid}/smaps") }

pub fn page_tables(pid: Pid) -> Kib { process.parse_page_tables(io.read("/proc/{pid}/status")) }
