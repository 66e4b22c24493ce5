// Workers whose memory goes into swap during a watch.
import server/scenarios { start_command, wait }
import ../fake_proc { Fake }
import ../watched_family { family, install, verdict, with_family }

test "a worker that's swapped out during the census still costs as much" with scenarios {
  with_family(() => {
    install(Fake { ..family[2], private: 15_000, swap: 5000 })
    room = start_command("watch 500 --budget 1G")
    wait(21s)
    install(Fake { ..family[2], private: 0, swap: 20_000 })
    expect room.wait_for_exit(1m) == 0
    expect room.stdout().ends_with(verdict)
  })
}

test "a leak into swap is still a leak" with scenarios {
  with_family(() => {
    room = start_command("watch 500 --budget 1G")
    for step in 1..=30 {
      wait(2s)
      install(Fake { ..family[1], swap: 100 * step })
    }

    expect room.wait_for_exit(1m) == 3
    expect room.stdout().ends_with("private memory is still climbing.\n")
  })
}
