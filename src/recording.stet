// What a census has seen. It holds no budget and no verdict, so it can be reconsidered later.
import json { Json }
import time
import ./naming { Who }
import ./procfs { GapReason }
import ./units { Kib, Pid, WorkerCount }

pub data Gap { pid: Pid, reason: GapReason }

// A process's pid, and when it started.
pub type Identity = (Pid, Size)

// The parent, or a child together with the helpers that it has started.
pub data Member {
  pid: Pid,
  started: Size,  // Tells it from another process that has had the same pid.
  name: Text,
  age_ms: time.Milliseconds,  // For a child, that of the processes that hold most of it.
  private_kib: Kib,           // What it adds, as far as that could be read. It includes swap.
  swapped_kib: Kib = 0,       // The part of that which is in swap.
  unfilled_kib: Kib = 0,      // What it would add if its shared buffers filled.
  gaps: List<Gap> = [],
}

// What the family's members share, with each page counted once.
pub data Shared {
  inherited_kib: Kib = 0,  // It includes room for those in swap.
  files_kib: Kib = 0,
  segments_kib: Kib = 0,
  unfilled_kib: Kib = 0,  // The part of the segments that nobody has touched yet.
}

pub type Workers = List<Member> where it.size <= units.max_pid

pub data Sample {
  at_ms: time.Milliseconds,  // Since the census began.
  resident_kib: Size,        // The sum of resident sizes, which is only shown for comparison.
  shared: Shared,
  parent: Member,
  parent_inherited_kib: Kib = 0,  // The rest of its anonymous pages, which a fork has left shared.
  workers: Workers,               // Every child, so the services too.
}

pub type Samples = List<Sample> where it.size > 0, "needs at least one sample"

// Why the census stopped.
pub type Ending = finished | interrupted | parent_exited

// How old a worker must be before its readings count.
pub type WarmUp = time.Milliseconds where it >= 0s, "can't be negative"

pub const default_warm_up = 60s

pub data Recording {
  ending: Ending,
  warm_up_ms: WarmUp = default_warm_up,
  services: List<Who> = [],             // As they were given to the watch.
  wanted_workers: WorkerCount? = none,  // How many the watch was asked to find a budget for.
  samples: Samples,
}

pub Recording is Json { is_saved = true }

pub fn Recording.encode(self) -> Text { json.encode(self) }

pub fn decode(saved: [u8]) -> Recording { json.decode_saved<Recording>(saved) }

pub proof fn reads_back(recorded: Recording) { claim decode(recorded.encode()) == recorded }

pub fn Member.has_exited(self) -> Bool { @gaps.has(Gap { pid: @pid, reason: :exited }) }

// Says whether `private_kib` is all that the member uses.
pub fn Member.is_measured(self) -> Bool { @gaps.all(gap => gap.is_harmless_to(@pid)) }

// Says whether the member itself was read, though a live helper wasn't.
pub fn Member.lacks_only_helpers(self) -> Bool {
  not @is_measured() and @gaps.all(gap => gap.pid != @pid)
}

// A helper that has exited is reported as a gap too, but it holds no memory, so the rest of the
// reading stands.
pub fn Gap.is_harmless_to(self, member: Pid) -> Bool { @reason is :exited and @pid != member }
