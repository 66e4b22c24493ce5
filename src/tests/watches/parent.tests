// Which pids can be watched.
import server/scenarios { CommandResult, read_file, run_command, start_command, write_file }
import ../../units
import ../fake_proc { Fake }
import ../watched_family { family, install, with_family }

test "a parent that isn't running is an error" with scenarios {
  with_family(() => {
    if each(false, true) { install(Fake { pid: 7, is_zombie: true }) }
    expect run_command("watch 7 --budget 1G")
      == CommandResult { exit_code: 1, stderr: "room: no running process has the pid 7\n" }
  })
}

test "a thread's id is refused" with scenarios {
  with_family(() => {
    install(Fake { ..family[0], pid: 504, thread_of: 500 })
    expect run_command("watch 504 --budget 1G")
      == CommandResult { exit_code: 1, stderr: "room: 504 is a thread of process 500\n" }
  })
}

test "any member can be watched, and any other thread is refused with nothing saved"
    with scenarios {
  with_family(() => {
    member = family[each(0..3)]
    id = each(7, 5000, units.max_pid)
    install(Fake { ..member, pid: id, thread_of: member.pid })
    write_file("day.json", "old")
    room = start_command("watch {id} --budget 1G --save day.json")
    expect room.wait_for_exit(1s) == 1
    expect room.stderr() == "room: {id} is a thread of process {member.pid}\n"
    expect room.stdout() == "" and read_file("day.json") == "old"
    expect run_command("watch {member.pid} --budget 1G --for 1s").stdout.contains("5 samples")
  })
}
