import unix
import ./tests/fake_proc { Fake, disk_with }

const worker = Fake { pid: 101 }

with Fs, Disk, FileInfo, FileControl = disk_with([worker]), Process = unix.FakeProcess.new()

// Returns the tie that these stat files show, if they're the next to be read.
fn tie_shown_by(stats: [Fake]) -> Tie {
  for fake in stats { Fs.read.answer_next(:ok(copy fake.stat().bytes)) }
  tie_of(201)
}

fn sized(fake: Fake, size: Int) -> Fake { Fake { ..fake, memory_of: size } }

const child = worker.vfork(201)

test "a vfork is recognized while its parent's other threads change their size" {
  rising = [sized(child, 5), sized(worker, 6), sized(child, 7)]
  expect tie_shown_by(rising) is :same_memory
  expect tie_shown_by([sized(child, 5), sized(worker, 9)] + rising) is :same_memory
}

test "a fork is one whose size stays apart from its parent's, or that's exiting" {
  fork = sized(child, 500)
  expect tie_shown_by([fork, worker, fork, worker, fork, worker, fork]) is :own_copy
  expect tie_shown_by([fork, worker, sized(Fake { ..fork, is_exiting: true }, 0)]) is :own_copy
}

test "a child that calls exec or goes isn't taken for either" {
  command = Fake { pid: 201, parent: 101, stack: 9000, has_called_exec: true }
  expect tie_shown_by([child, sized(worker, 9), command]) is :lost
  expect tie_shown_by([Fake { ..command, is_exiting: true }]) is :lost
  expect tie_shown_by([Fake { ..child, is_zombie: true }]) is :lost
  expect tie_shown_by([child, worker]) is :lost
}
