// A mapping as the kernel writes it, with a different number on each line that's read.
const counters = """
  Size:               9000 kB
  KernelPageSize:        4 kB
  MMUPageSize:           4 kB
  Rss:                1500 kB
  Pss:                 700 kB
  Pss_Dirty:            11 kB
  Shared_Clean:        400 kB
  Shared_Dirty:        800 kB
  Private_Clean:       100 kB
  Private_Dirty:       200 kB
  Referenced:           12 kB
  Anonymous:          1000 kB
  AnonHugePages:         0 kB
  Shared_Hugetlb:     2048 kB
  Private_Hugetlb:    4096 kB
  Swap:                 64 kB
  SwapPss:              32 kB
  Locked:                0 kB
  THPeligible:           0
  VmFlags: rd wr mr mw me ac

  """

const library = "7f00-7f20 rw-p 00002000 fe:00 247026          /usr/lib/a b.so\n"

test "every counter of a mapping is read" {
  expected = Mapping {
    address: 31,
    backing: :file,
    object: "fe:00 247026 ",
    offset: 8,
    is_writable: true,
    size: 9000,
    private: 300,
    shared: 1200,
    share: 400,
    anonymous: 1000,
    swap: 64,
    swap_share: 32,
    private_huge: 4096,
    shared_huge: 2048,
  }

  expect parse("{library}{counters}{library}{counters}") == [expected, expected]
}

fn backing(rest: Str) -> Backing { parse("7f00-7f20 {rest}\n{counters}")[0].backing }

test "a mapping's name says what's behind it" {
  expect backing("rw-p 00000000 00:00 0 ") == :anonymous
  expect backing("rw-p 00000000 00:00 0") == :anonymous
  expect backing("rw-p 00000000 00:00 0   [heap]") == :anonymous
  expect backing("rw-s 00000000 00:0e 77  anon_inode:[io_uring]") == :anonymous
  expect backing("rw-s 00000000 fe:00 12  /srv/index.db") == :file
  expect backing("r--p 00000000 00:1a 12  /dev/shm/model") == :file
  expect backing("rw-s 00000000 00:01 12  /dev/zero (deleted)") == :segment
  expect backing("rw-s 00000000 00:01 0   /SYSV00000000 (deleted)") == :segment
  expect backing("rw-s 00000000 00:01 12  /memfd:cache (deleted)") == :segment
  expect backing("rw-s 00000000 00:1a 12  /dev/shm/cache") == :segment
  expect backing("rw-s 00000000 00:27 12  /dev/hugepages/cache") == :segment
  expect backing("rw-s 00000000 00:0f 12  /anon_hugepage (deleted)") == :segment
  expect backing("rw-s 00000000 00:01 12  [anon_shmem:cache]") == :segment
}

// Each of these numbers its inodes for itself, though two of them show the same device.
table Store  | device: Str | prefix: Str {
  disk       | "fe:00"     | "/srv/"
  other_disk | "103:02"    | "/srv/"
  shm        | "00:1a"     | "/dev/shm/"
  memfd      | "00:01"     | "/memfd:"
  system_v   | "00:01"     | "/SYSV"
}

fn object_at(device: Str, inode: Int, name: Str, permissions: Str = "rw-s") -> Text {
  parse("7f00-7f20 {permissions} 00000000 {device} {inode}   {name}\n{counters}")[0].object
}

test "two mappings are of one object just if they're of one inode, whatever it's called" {
  (one, other) = (each(Store.all), each(Store.all))
  (inode, name) = (each(1, 11), each("a", "b", "a (deleted)"))
  first = object_at(one.device, 1, "{one.prefix}a")
  second = object_at(other.device, inode, "{other.prefix}{name}", each("rw-s", "r--p"))
  expect (first == second) == (one == other and inode == 1)
}

test "a shared anonymous map is the same object in a process that has named it" {
  expect object_at("00:01", 1, "[anon_shmem:cache]") == object_at("00:01", 1, "/dev/zero (deleted)")
}

test "files in two btrfs snapshots are two objects, though their numbers are the same" {
  expect object_at("00:21", 257, "/snapshots/1/model")
    != object_at("00:21", 257, "/snapshots/2/model")
}

test "a file's name may be any bytes" {
  expect parse(concat(["7f00-7f20 r--p 0 fe:00 1 /a", [0xff], ": 5 kB\n", counters])).size == 1
}

test "a mapping that's cut short or out of range is refused" {
  expect parse("{library}{counters.cut_text("SwapPss").0}") fails Garbled {}
  expect parse("{library}{counters}{library}") fails Garbled {}
  expect parse(counters) fails Garbled {}
  expect parse(library + counters.replace(" 64 kB", " 9999999999999 kB")) fails Garbled {}
  expect parse(library + counters.replace(" 64 kB", " -64 kB")) fails Garbled {}
}

test "damaged text is read or refused, and never panics" (position: u16, new_byte: u8?) {
  var text = concat([library, counters])
  index = Int(position) % text.size
  if new_byte is some(byte) { text[index] = byte } else { text.truncate(index) }
  _ = parse(text) catch Garbled {} { [] }
}

test "a device's offset may take all of 64 bits" {
  device = "7f00-7f20 rw-s fffffffffffff000 00:05 9    /dev/dri/card0\n"
  expect parse("{device}{counters}")[0].offset == (1 << 54) - 4
}
