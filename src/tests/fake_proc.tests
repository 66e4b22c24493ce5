// Writes the files that /proc would have for made-up processes.
import system { FakeDisk }
import ../ages { Programs }
import ../census
import ../naming { Who }
import ../process
import ../recording { Sample }

// This only gives `Fs` its type here. The helpers write to the disk of the test that calls them.
with Fs, Disk, FileInfo, FileControl = FakeDisk.new()

pub data Fake {
  pid: Int,
  parent: Int = 100,
  name: Text = "worker",
  started: Int = 0,
  private: Int = 1000,
  inherited: Int = 0,  // Shared among four processes.
  swap: Int = 0,
  page_tables: Int = 0,
  is_exiting: Bool = false,  // It's still releasing its memory.
  is_zombie: Bool = false,
  stack: Int = 7000,
  thread_of: Int? = none,
  has_called_exec: Bool = false,
  is_blocked: Bool = false,
  memory_of: Int? = none,  // The process whose memory it runs in, and whose size it shows.
}

pub fn Fake.stat(self) -> Text {
  state = if @is_zombie { "Z" } else if @is_blocked { "D" } else { "S" }
  flags = 0x4 * Int(@is_zombie or @is_exiting) + 0x40 * Int(not @has_called_exec)
  "{@pid} ({@name}) {state} {@parent} 1 1 0 -1 {flags} 0 0 0 0 0 0 0 0 20 0 1 0 {@started} "
    + "0 {@memory_of else @pid} 0 4000 5000 {@stack} 0\n"
}

// Returns its child as it is between a vfork and its exec.
pub fn Fake.vfork(self, pid: Int) -> Fake {
  Fake { ..self, pid, parent: @pid, memory_of: @pid, has_called_exec: false, is_blocked: false }
}

pub fn Fake.smaps(self) -> Text {
  """
    1000-9000 rw-p 00000000 00:00 0    [heap]
    Size: 4000000 kB
    Pss: {@private + @inherited / 4} kB
    Shared_Clean: 0 kB
    Shared_Dirty: {@inherited} kB
    Private_Clean: 0 kB
    Private_Dirty: {@private} kB
    Anonymous: {@private + @inherited} kB
    Shared_Hugetlb: 0 kB
    Private_Hugetlb: 0 kB
    Swap: {@swap} kB
    SwapPss: {@swap} kB

    """
}

// Its smaps has `more_maps` after its own heap.
pub fn Fake.files(self, more_maps: Str = "") -> List<(Text, Text)> {
  [
    ("/proc/{@pid}/stat", @stat()),
    ("/proc/{@pid}/smaps", @smaps() + more_maps),
    ("/proc/{@pid}/status", "Tgid:\t{@thread_of else @pid}\nVmPTE:\t {@page_tables} kB\n"),
  ]
}

pub fn disk_with(processes: [Fake]) -> FakeDisk {
  var disk = FakeDisk.new()
  for fake in processes {
    for (path, text) in fake.files() { disk.files[path] = copy text.bytes }
  }

  disk
}

// Adds a process to /proc, or replaces it.
pub fn put(fake: Fake, more_maps: Str = "") {
  for (path, text) in fake.files(more_maps) { Fs.files[path] = copy text.bytes }
}

// A vfork shows its parent's part of the heap.
pub fn put_with_heap(fake: Fake, runs: [Run], source: Source = :anonymous) {
  put(fake, heap_map(runs, fake.memory_of else fake.pid, source))
}

// Changes who a process is, or how it's doing, and leaves its maps as they were.
pub fn put_stat(fake: Fake) { Fs.files["/proc/{fake.pid}/stat"] = copy fake.stat().bytes }

// Returns the path and the text of a thread's list of children.
pub fn children_file(pid: Int, children: [Int], thread: Int? = none) -> (Text, Text) {
  ("/proc/{pid}/task/{thread else pid}/children", children.map(child => "{child} ").join(""))
}

pub fn name_children(pid: Int, children: [Int], thread: Int? = none) {
  (path, text) = children_file(pid, children, thread)
  Fs.files[path] = copy text.bytes
}

// Takes the first sample of this parent's family.
pub fn Fake.sample(self, services: [Who] = []) -> Sample? {
  var programs = Programs.new()
  census.take_sample(process.parse_stat(@stat()), 0s, services, edit programs)
}

pub fn readings(sample: Sample) -> List<Int> { sample.workers.map(child => Int(child.private_kib)) }

// A stretch of a segment or a heap, whose pages have all been touched by the same processes.
pub data Run { size: Int, users: List<Int> = [], is_swapped: Bool = false }

// A process that maps only these runs of a segment.
pub data Window { pid: Int, from: Size, until: Size }

// A shared memory segment, which is its runs end to end. Its `mappers` map all of it.
pub data Segment { mappers: List<Int>, runs: List<Run>, windows: List<Window> = [] }

// Returns what the kernel would add to a process's smaps for these segments.
pub fn segment_maps(segments: [Segment], pid: Int) -> Text {
  var text = ""
  for inode, segment in segments {
    if segment.mappers.has(pid) { text += mapping_of(segment.runs, inode, pid) }
    for window in segment.windows.filter(window => window.pid == pid) {
      offset = segment.runs[..window.from].sum(run => run.size)
      text += mapping_of(segment.runs[window.from..window.until], inode, pid, offset)
    }
  }

  text
}

// A segment's swap shows in full to all who map it, with no trace of who had touched it.
fn mapping_of(runs: [Run], inode: Int, pid: Int, offset: Int = 0) -> Text {
  resident = runs.filter(run => run.users.has(pid) and not run.is_swapped)
  """
    a000-b000 rw-s {(offset * 1024).hex(8)} 00:01 {inode}    /dev/zero (deleted)
    Size: {runs.sum(run => run.size)} kB
    Pss: {resident.sum(run => run.size / run.users.size)} kB
    Shared_Clean: 0 kB
    Shared_Dirty: {resident.sum(run => if run.users.size > 1 { run.size } else { 0 })} kB
    Private_Clean: 0 kB
    Private_Dirty: {resident.sum(run => if run.users.size == 1 { run.size } else { 0 })} kB
    Anonymous: 0 kB
    Shared_Hugetlb: 0 kB
    Private_Hugetlb: 0 kB
    Swap: {runs.sum(run => if run.is_swapped { run.size } else { 0 })} kB
    SwapPss: 0 kB

    """
}

// Where a heap's pages came from, and how smaps shows that.
pub table Source | device_and_name: Str {
  anonymous      | "00:00 0"
  copy_of_file   | "fe:00 7    /srv/model"
}

// Returns a process's map of a heap that forks have left shared. Unlike a segment's, a page that's
// in swap still shows only to its users, who each get a share of it.
pub fn heap_map(runs: [Run], pid: Int, source: Source = :anonymous, address: Int = 0xc000) -> Text {
  resident = runs.filter(run => run.users.has(pid) and not run.is_swapped)
  swapped = runs.filter(run => run.users.has(pid) and run.is_swapped)
  """
    {address.hex(4)}-{(address + 0x1000).hex(4)} rw-p 00000000 {source.device_and_name}
    Size: {runs.sum(run => run.size)} kB
    Pss: {resident.sum(run => run.size / run.users.size)} kB
    Shared_Clean: 0 kB
    Shared_Dirty: {resident.sum(run => if run.users.size > 1 { run.size } else { 0 })} kB
    Private_Clean: 0 kB
    Private_Dirty: {resident.sum(run => if run.users.size == 1 { run.size } else { 0 })} kB
    Anonymous: {resident.sum(run => run.size)} kB
    Shared_Hugetlb: 0 kB
    Private_Hugetlb: 0 kB
    Swap: {swapped.sum(run => run.size)} kB
    SwapPss: {swapped.sum(run => run.size / run.users.size)} kB

    """
}
