// Reads /proc/PID/smaps, which lists each of a process's mappings and what's in it.
import ./units { Kib }

// The text isn't what a kernel writes, or it was cut short.
pub data Garbled {}

// What holds a mapping's pages.
pub type Backing =
  | anonymous  // The heap, the stacks and the like, which only a fork can share.
  | file       // A program, a library or data.
  | segment    // Shared memory, which has no disk behind it and can fill up to its size.

pub data Mapping {
  address: Size = 0,  // Where in the process it starts, in KiB.
  backing: Backing = :anonymous,
  object: Text = "",        // Names the file or segment, and is the same in every process.
  offset: Size = 0,         // Where in the object the mapping starts, in KiB.
  is_shared: Bool = false,  // Writes go to the object, and not to a copy.
  is_writable: Bool = false,
  size: Size = 0,      // Address space in KiB, which may be more than any machine's memory.
  private: Kib = 0,    // Resident, and no other process has it mapped in.
  shared: Kib = 0,     // Resident, and some other process has it mapped in too.
  share: Kib = 0,      // `shared`, with each page divided by the number of its users.
  anonymous: Kib = 0,  // Resident, and no longer the object's, as after a write to a copy.
  swap: Kib = 0,
  swap_share: Kib = 0,    // The anonymous part of `swap`, divided as `share` is.
  private_huge: Kib = 0,  // Hugetlb pages, which the kernel leaves out of all the others.
  shared_huge: Kib = 0,
} where swap_share <= swap

// The lines that are read. Every kernel since 4.4 writes all of them for each mapping.
table Counter   | label: Str {
  size          | "Size"
  pss           | "Pss"
  shared_clean  | "Shared_Clean"
  shared_dirty  | "Shared_Dirty"
  private_clean | "Private_Clean"
  private_dirty | "Private_Dirty"
  anonymous     | "Anonymous"
  shared_huge   | "Shared_Hugetlb"
  private_huge  | "Private_Hugetlb"
  swap          | "Swap"
  swap_pss      | "SwapPss"
}

// The names under which the kernel lists shared memory.
const segment_prefixes: List<Text> = [
  "/dev/zero", "/dev/shm/", "/dev/hugepages/", "/SYSV", "/memfd:", "/anon_hugepage", "[anon_shmem:",
]

// A mapping whose lines are still being read.
type Draft { header: Mapping, counters: [Size?; 11] = [none; 11] }

pub fn parse(text: [u8]) -> List<Mapping> {
  var mappings = List<Mapping>(), draft: Draft? = none
  for line in text.split('\n') {
    if line.is_empty() { continue }

    // A header begins with an address in lowercase hex, and a counter with a capital.
    if line[0] is 'A'..='Z' {
      edit current = draft else fail Garbled {}
      current.read_counter(line)
    } else {
      if draft is some(previous) { mappings.push(previous.finish()) }
      draft = Draft { header: parse_header(line) }
    }
  }

  if draft is some(last) { mappings.push(last.finish()) }
  mappings
}

// Reads an amount such as "   132 kB".
pub fn parse_amount(text: [u8]) -> Size {
  digits = text.trim().strip_suffix(" kB") else fail Garbled {}
  Size.of(digits.parse_digits(10) else fail Garbled {}) else fail Garbled {}
}

// Reads a line such as "7f00-7f20 r--p 00002000 fe:00 247026    /usr/bin/cat".
fn parse_header(line: [u8]) -> Mapping {
  (range, some(after_range)) = line.cut(' ') else fail Garbled {}
  (permissions, some(after_permissions)) = after_range.cut(' ') else fail Garbled {}
  (offset, some(after_offset)) = after_permissions.cut(' ') else fail Garbled {}
  (device, some(after_device)) = after_offset.cut(' ') else fail Garbled {}
  (inode, padded_name) = after_device.cut(' ')
  name = (padded_name else []).trim()
  is_shared = permissions.ends_with("s")

  address = parse_offset(range.cut('-').0)
  backing = backing_of(name, is_shared)
  if backing is :anonymous { return Mapping { address } }

  object = concat([device, " ", inode, " ", numbering_of(device, name)]).utf8_lossy()
  Mapping {
    address,
    backing,
    object,
    offset: parse_offset(offset),
    is_shared,
    is_writable: permissions.has('w'),
  }
}

// Links and mounts give one object several names, so this returns only as much of a name as it
// takes to tell apart objects with the same device and inode.
fn numbering_of(device: [u8], name: [u8]) -> [u8] {
  // A System V segment's inode is its id, which a memfd's may equal.
  if name.starts_with("/SYSV") { return "/SYSV".bytes }

  // A device that isn't a disk may stand for several trees, as it does for btrfs's snapshots.
  if device.starts_with("00:") and not is_segment_name(name) { name } else { [] }
}

fn is_segment_name(name: [u8]) -> Bool { segment_prefixes.any(prefix => name.starts_with(prefix)) }

// Reads a count of bytes in hex, and returns it in KiB. A device's may be too large for an Int, so
// the last two digits, which are zeros in a whole number of pages, are left off.
fn parse_offset(digits: [u8]) -> Size {
  if digits.size <= 2 { return 0 }
  quarters = digits[..digits.size - 2].parse_digits(16) else fail Garbled {}
  Size.of(quarters / 4) else fail Garbled {}
}

// Kernel objects such as "anon_inode:[io_uring]" have one inode for all of their users, though
// each has pages of its own. So only a path counts as a file.
fn backing_of(name: [u8], is_shared: Bool) -> Backing {
  if is_shared and is_segment_name(name) { return :segment }
  if name.starts_with("/") { :file } else { :anonymous }
}

fn Draft.read_counter(edit self, line: [u8]) {
  (label, some(amount)) = line.cut(':') else fail Garbled {}
  for counter in Counter.all {
    if label == counter.label.bytes { @counters[Int(counter)] = parse_amount(amount) }
  }
}

// A missing line is never taken for zero, which would hide swapped memory or a cut-off file.
fn Draft.get(self, counter: Counter) -> Size { @counters[Int(counter)] else fail Garbled {} }

fn Draft.finish(self) -> Mapping {
  private = to_kib(@get(:private_clean) + @get(:private_dirty))
  if @get(:swap_pss) > @get(:swap) { fail Garbled {} }
  Mapping {
    ..@header,
    size: @get(:size),
    private,
    shared: to_kib(@get(:shared_clean) + @get(:shared_dirty)),
    share: to_kib(@get(:pss) - private),
    anonymous: to_kib(@get(:anonymous)),
    swap: to_kib(@get(:swap)),
    swap_share: to_kib(@get(:swap_pss)),
    private_huge: to_kib(@get(:private_huge)),
    shared_huge: to_kib(@get(:shared_huge)),
  }
}

fn to_kib(amount: Int) -> Kib { Kib.of(amount) else fail Garbled {} }
