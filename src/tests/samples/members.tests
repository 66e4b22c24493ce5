// Who is in a sample, and what it says of each.
import sim
import unix
import ../../recording { Shared }
import ../fake_proc { Fake, disk_with, name_children, put, put_stat }
import ../small_family { costs, family, parent, sample, try_sample }

with Fs, Disk, FileInfo, FileControl = disk_with(family), Process = unix.FakeProcess.new()

test "each child is a worker, and pays for its descendants" {
  expect costs() == [(101, 1000, true), (102, 1300, true), (103, 1042, true)]
  expect (sample().parent.private_kib, sample().parent_inherited_kib) == (500, 8000)
  expect sample().shared == Shared { inherited_kib: 8000 }
  expect sample().resident_kib == 35_542
}

test "a worker pays for its page tables, and for helpers however many or deep" {
  put(Fake { pid: 101, page_tables: 24 })
  for at in 0..20 {
    put(Fake {
      pid: 400 + at,
      parent: if at < 5 { 101 } else { 399 + at },
      private: 1,
      page_tables: 8,
    })
  }

  expect costs()[0] == (101, 1000 + 24 + 20 * 9, true)
}

test "a member has its process's name, start time and age" {
  sim.set_max_delay(0ms)  // So that no time passes while it reads.
  put(Fake { pid: 101, name: "young", started: 700 })
  Process.time_asleep = 1h
  since_boot = Duration.from_ms(Process.read_clock(:since_boot) / 1_000_000)
  young = sample().workers[0]
  expect (young.name, young.started, young.age_ms) == ("young", 700, since_boot - 7s)
  expect sample().parent.age_ms == since_boot
}

test "the census doesn't count itself" {
  put_stat(Fake { pid: Process.pid() })
  name_children(100, [Process.pid()])
  expect sample().workers.size == 3
}

test "there's no sample once the parent has exited, even if its pid is in use again" {
  put_stat(each(Fake { ..parent, is_zombie: true }, Fake { ..parent, started: 9 }))
  expect try_sample() is none
}
