// Writes the files that /proc would have for made-up processes.
import system { FakeDisk }

pub data Fake {
  pid: Int,
  parent: Int = 100,
  name: Text = "worker",
  started: Int = 0,
  private: Int = 1000,
  inherited: Int = 0,  // Shared among four processes.
  swap: Int = 0,
  is_zombie: Bool = false,
  stack: Int = 7000,
}

pub fn Fake.stat(self) -> Text {
  (state, flags) = if @is_zombie { ("Z", 4) } else { ("S", 0) }
  "{@pid} ({@name}) {state} {@parent} 1 1 0 -1 {flags} 0 0 0 0 0 0 0 0 20 0 1 0 {@started} "
    + "0 0 0 4000 5000 {@stack} 0\n"
}

pub fn Fake.smaps(self) -> Text {
  """
    1000-9000 rw-p 00000000 00:00 0    [heap]
    Size: 4000000 kB
    Pss: {@private + @inherited / 4} kB
    Shared_Clean: 0 kB
    Shared_Dirty: {@inherited} kB
    Private_Clean: 0 kB
    Private_Dirty: {@private} kB
    Anonymous: {@private + @inherited} kB
    Shared_Hugetlb: 0 kB
    Private_Hugetlb: 0 kB
    Swap: {@swap} kB
    SwapPss: {@swap} kB

    """
}

pub fn Fake.files(self) -> List<(Text, Text)> {
  [
    ("/proc/{@pid}/stat", @stat()),
    ("/proc/{@pid}/smaps", @smaps()),
    ("/proc/{@pid}/status", "VmPTE:\t 0 kB\n"),
  ]
}

pub fn disk_with(processes: [Fake]) -> FakeDisk {
  var disk = FakeDisk.new()
  for fake in processes {
    for (path, text) in fake.files() { disk.files[path] = copy text.bytes }
  }

  disk
}
