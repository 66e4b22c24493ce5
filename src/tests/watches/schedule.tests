// When a watch takes its samples, and when it ends.
import server/scenarios { main_host, read_file, remove_file, run_command, start_command, wait }
import ../../recording
import ../watched_family { verdict, with_family }

test "a steady family is watched for a minute, and gets a range" with scenarios {
  with_family(() => {
    result = run_command("watch 500 --budget 1G")
    expect (result.exit_code, result.stderr) == (0, "")
    expect result.stdout.starts_with("The family of server (pid 500): 31 samples over 60.0s.")
    expect result.stdout.ends_with(verdict)
  })
}

test "a short watch still takes five samples" with scenarios {
  with_family(() => {
    expect run_command("watch 500 --budget 1G --for 1s").stdout.contains("5 samples over 8.0s")
  })
}

test "a slow sample puts off the next ones, with no burst to catch up" with scenarios {
  with_family(() => {
    room = start_command("watch 500 --budget 1G --for 20s --save day.json")
    wait(3s)
    main_host().edit_disk(disk => { _ = disk.stall("/proc/501/smaps") })
    wait(10s)
    main_host().edit_disk(disk => { _ = disk.stall(none) })
    expect room.wait_for_exit(1m) == 0
    saved = recording.decode(read_file("day.json") else panic("it was saved"))
    expect saved.samples.map(sample => sample.at_ms.seconds()) == [0, 2, 4, 13, 15, 17, 19, 21]
  })
}

test "Ctrl-C ends the census, and it reports on what it has seen" with scenarios {
  with_family(() => {
    room = start_command("watch 500 --budget 1G")
    wait(21s)
    room.signal(:int)
    expect room.wait_for_exit(1s) == 0
    expect room.stdout().contains("11 samples") and room.stdout().contains("was interrupted")
  })
}

test "the census ends when the parent does" with scenarios {
  with_family(() => {
    room = start_command("watch 500 --budget 1G")
    wait(5s)
    remove_file("/proc/500/stat")
    expect room.wait_for_exit(2s) == 3
    expect room.stdout().contains("3 samples") and room.stdout().contains("The parent exited")
  })
}
