fn stat_line(name: Str = "cat", flags: Int = 0x400000, threads: Int = 1) -> Text {
  "2096 ({name}) R 2077 2077 1526 0 -1 {flags} 99 0 0 0 0 0 0 0 20 0 {threads} 0 5043 3133440 379 "
    + "18446744073709551615 94030586150912 94030586170793 140735344674848 0 0 0 0 0 0 0 0 0 17\n"
}

test "a stat line is read" {
  stat = parse_stat(stat_line())
  expect stat == Stat {
    pid: 2096,
    name: "cat",
    parent: 2077,
    started: 5043,
    has_exited: false,
    image: "94030586150912 140735344674848",
    has_called_exec: true,
    is_blocked: false,
    sizes: Sizes { mapped_bytes: 3_133_440, resident_pages: 379 },
  }

  expect stat.age(since_boot: 60s) == 9570ms
}

test "no name can pass for other fields" (generated: Text) {
  name = each("a) Z 1 (b", "two\nlines", "", generated[..])
  expect parse_stat(stat_line(name)) == Stat { ..parse_stat(stat_line()), name }
}

test "a process has exited once its last thread has" {
  expect parse_stat(stat_line(flags: 0x400004)).has_exited
  expect not parse_stat(stat_line(flags: 0x400004, threads: 2)).has_exited
}

test "a short stat line is refused" {
  expect parse_stat(stat_line().first_bytes(each(0, 4, 12, 100))) fails Garbled {}
}

test "page tables are read from the status" {
  expect parse_page_tables("Name:\tcat\nVmPTE:\t      48 kB\nVmSwap:\t 0 kB\n") == 48
  expect parse_page_tables("Name:\tkthreadd\n") fails Garbled {}
}

test "a thread's process is read from the status" {
  expect parse_thread_group("Name:\tTgid: 1\nTgid:\t21240\nNgid:\t0\nPid:\t21244\n") == 21_240
  expect parse_thread_group(each("Name:\tcat\n", "Tgid:\t0\n")) fails Garbled {}
}
