// Reads one process's memory, or says why it couldn't be read.
import io
import ./footprint { Footprint }
import ./heaps { Copies, Heaps }
import ./process { Stat }
import ./procfs { GapReason }
import ./smaps
import ./units { Pid }
import ./vforks

pub data Reading {
  image: Text,
  footprint: Footprint,
  heaps: Heaps = Map(),
  copies: Map<Text, Copies> = Map(),
  children: List<Pid> = [],  // Those that it had just before it was read, or just after.
  has_fork: Bool = false,    // One of those was seen to have a copy of its memory.
}

pub type Inspection = measured(Reading) | gap(GapReason)

// A helper is often caught between its fork and its exec, and then it's worth another read.
const max_reads = 3

// The kernel ends a memory map early, with no error, when its process exits or calls exec. So a
// reading counts only if the same program is still running after it. Looking for a fork can take
// a read for each child, so the parent does without.
pub fn of_process(listed: Stat, looks_for_fork: Bool = true) -> Inspection {
  var before = listed
  for _ in 0..max_reads {
    reading = read_memory(listed.pid, before.image, looks_for_fork)
    after = procfs.stat(listed.pid) catch e {
      return :gap(reason_for(e is io.Error { reason: :denied, .. }))
    }

    now = after else return :gap(:exited)
    if now.has_exited or now.started != listed.started { return :gap(:exited) }
    if now.image == before.image { return reading }
    before = now
  }

  :gap(:unreadable)
}

fn read_memory(pid: Pid, image: Str, looks_for_fork: Bool) -> Inspection {
  {
    earlier_children = procfs.children(pid)
    had_fork = looks_for_fork and any_is_fork(earlier_children)

    // The text is parsed later, so that a short-lived fork has less time to go unseen.
    text = procfs.smaps_text(pid)
    later_children = procfs.children(pid)
    has_fork = had_fork or (looks_for_fork and any_is_fork(later_children))
    mappings = smaps.parse(text)
    if mappings.is_empty() { return :gap(:unreadable) }
    :measured(Reading {
      image,
      footprint: footprint.of_process(mappings, procfs.page_tables(pid)),
      heaps: heaps.of_process(mappings),
      copies: heaps.copies_by_file(mappings),
      children: earlier_children + later_children,
      has_fork,
    })
  } catch e {
    :gap(reason_for(e is io.Error { reason: :denied, .. }))
  }
}

fn any_is_fork(pids: [Pid]) -> Bool { pids.any(pid => vforks.is_real_fork(pid)) }

fn reason_for(is_denied: Bool) -> GapReason {
  if is_denied { :denied } else { :unreadable }
}
