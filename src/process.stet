// Reads /proc/PID/stat and /proc/PID/status, which say who a process is and whether it's alive.
import ./smaps { Garbled }
import ./units { Kib, Pid }

// Times in /proc count in USER_HZ, which is 100 whatever rate the kernel itself ticks at.
const tick = 10ms

// The kernel's PF_EXITING. It's set before the memory is released, and a zombie keeps it.
const exiting_flag = 0x4

// The kernel's PF_FORKNOEXEC, which a fork or a vfork sets and an exec clears.
const no_exec_flag = 0x40

// How large a process's address space is, and how much of it is in memory.
pub data Sizes { mapped_bytes: Int, resident_pages: Int }

pub data Stat {
  pid: Pid,
  name: Text,
  parent: Int,    // 0 if the parent is the kernel, or is outside this PID namespace.
  started: Size,  // Ticks since boot. With the pid, it tells a process from a later one.
  has_exited: Bool,
  is_zombie: Bool = false,  // It has exited, and has finished releasing its memory.
  image: Text,              // Where the code and the stack begin, which an exec changes.
  has_called_exec: Bool,
  is_blocked: Bool,  // Its state is D, as it is while it waits for a vfork's exec.
  sizes: Sizes,
}

pub fn parse_stat(text: [u8]) -> Stat {
  // The name may hold spaces, parentheses and line breaks, so only the last ')' ends it.
  (pid_digits, some(after_pid)) = text.cut_bytes(" (") else fail Garbled {}
  (name, some(after_name)) = after_pid.cut_last(')') else fail Garbled {}
  fields = after_name.words().list()

  // A process lives on if only its first thread has exited, though its maps can't be read then.
  has_exited = (number(fields, 9) & exiting_flag) != 0 and number(fields, 20) <= 1
  Stat {
    pid: Pid.of(pid_digits.to_int() else fail Garbled {}) else fail Garbled {},
    name: name.utf8_lossy(),
    parent: number(fields, 4),
    started: Size.of(number(fields, 22)) else fail Garbled {},
    has_exited,
    is_zombie: has_exited and field(fields, 3) == "Z".bytes,
    image: concat([field(fields, 26), " ", field(fields, 28)]).utf8_lossy(),
    has_called_exec: (number(fields, 9) & no_exec_flag) == 0,
    is_blocked: field(fields, 3) == "D".bytes,
    sizes: Sizes { mapped_bytes: number(fields, 23), resident_pages: number(fields, 24) },
  }
}

// Fields are numbered as in proc(5), where the first one after the name is 3.
fn field(fields: [[u8]], position: Size) -> [u8] { fields.get(position - 3) else fail Garbled {} }

fn number(fields: [[u8]], position: Size) -> Int {
  field(fields, position).to_int() else fail Garbled {}
}

pub fn Stat.age(self, since_boot: Duration) -> Duration { since_boot - tick * @started }

// Returns the size of the process's page tables, which no mapping accounts for. They aren't
// shared, and they grow with all that a process touches, even if that's shared.
pub fn parse_page_tables(status: [u8]) -> Kib {
  Kib.of(smaps.parse_amount(status_value(status, "VmPTE:"))) else fail Garbled {}
}

// Returns the pid of the process that a thread belongs to, which is its first thread's id.
pub fn parse_thread_group(status: [u8]) -> Pid {
  pid = status_value(status, "Tgid:").trim().to_int() else fail Garbled {}
  Pid.of(pid) else fail Garbled {}
}

fn status_value(status: [u8], label: Str) -> [u8] {
  for line in status.split('\n') {
    if line.strip_prefix(label) is some(value) { return value }
  }

  fail Garbled {}
}
