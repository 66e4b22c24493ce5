// Processes that a watch can't see, can't inspect or catches exiting.
import sim
import server/scenarios {
  main_host, read_file, remove_file, run_command, start_command, wait, write_file,
}
import ../../recording
import ../fake_proc { Fake, children_file }
import ../watched_family { family, install, with_family }

test "a worker that /proc hides for a while is one worker, with a gap" with scenarios {
  with_family(() => {
    shy = Fake { ..family[2], started: 7 }
    (from, until) = each((0s, 11s), (21s, 31s), (41s, 61s))
    (path, named) = children_file(500, [501, 502])
    write_file(path, named)
    install(shy)
    if from == 0s { remove_file("/proc/502/stat") }
    room = start_command("watch 500 --budget 1G")
    wait(from)
    if from > 0s { remove_file("/proc/502/stat") }
    wait(until - from)
    install(shy)
    expect room.wait_for_exit(1m) == 0
    expect room.stdout().lines().filter(line => line.starts_with("502"))
      == ["502  worker      19.5 MiB        0.0 MiB  gap, so not averaged"]
    expect room.stdout().contains("the average peak of 1 settled worker.")
  })
}

test "a family that can't be inspected isn't just said to use nothing" with scenarios {
  with_family(() => {
    main_host().edit_disk(disk => { disk.denied = family.map(fake => "/proc/{fake.pid}/smaps") })
    expect run_command("watch 500 --budget 1G").stdout.lines()[2..4].join("\n") == """
      It was using 0.0 MiB of shared memory and 0.0 MiB of private, swap included.
      Those totals leave out memory that couldn't be inspected.
      """
  })
}

test "a job that's caught exiting, and is soon replaced, leaves no dip in the readings"
    with scenarios {
  with_family(() => {
    sim.set_max_delay(0ms)  // So that the job is replaced just between two looks.
    job = Fake { pid: 601, parent: 501, private: 900, stack: 9000 }
    install(each(Fake { ..job, is_exiting: true }, Fake { ..job, is_zombie: true }))
    room = start_command("watch 500 --budget 1G --for 8s --save day.json")
    wait(each(15ms, 35ms))
    remove_file("/proc/601/stat")
    install(Fake { ..job, pid: 602 })
    expect room.wait_for_exit(1m) == 0
    expect room.stdout().contains("Gap in 1 of 5 samples: helper 601 of worker 501 exited")
    saved = recording.decode(read_file("day.json") else panic("it was saved"))
    expect saved.samples.all(sample => sample.workers[0].private_kib == 10_900)
  })
}
