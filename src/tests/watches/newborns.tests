// The warm-up, and what makes a worker new again.
import server/scenarios { read_file, run_command, start_command, wait, write_file }
import ../fake_proc { Fake }
import ../watched_family { family, install, verdict, with_family }

test "workers younger than the warm-up give no answer" with scenarios {
  with_family(() => {
    result = run_command("watch 500 --budget 1G --warm-up 1h")
    expect result.exit_code == 3
    expect result.stdout.contains("No steady answer exists yet")
  })
}

test "the warm-up is a minute, both live and in a replay" with scenarios {
  with_family(() => {
    for fake in family[1..] { install(Fake { ..fake, started: 11_000 }) }
    live = run_command("watch 500 --budget 1G --for 8s --save day.json")
    expect live.exit_code == 3 and live.stdout.ends_with("since its warm-up of 60s.\n")
    expect run_command("replay day.json --budget 1G") == live

    saved = read_file("day.json") else panic("it was saved")
    expect saved.contains(`"warm_up_ms":60000,`)
    write_file("old.json", saved.replace(`"warm_up_ms":60000,`, ""))
    expect run_command("replay old.json --budget 1G") == live
  })
}

test "a replay remembers a short warm-up" with scenarios {
  with_family(() => {
    for fake in family[1..] { install(Fake { ..fake, started: 11_000 }) }
    live = run_command("watch 500 --budget 1G --for 8s --warm-up 1s --save day.json")
    expect live.stdout.ends_with(verdict)
    expect run_command("replay day.json --budget 1G") == live
    expect read_file("day.json")?.starts_with(`{"ending":"finished","warm_up_ms":1000,`) == true
  })
}

test "a replay judges as a watch does, by the warm-up given or else the saved one" with scenarios {
  with_family(() => {
    install(Fake { ..family[2], started: 11_000 })
    saved = each("0s", "10s", "10000500us", "90s", "1h")
    live = run_command("watch 500 --budget 1G --for 8s --warm-up {saved} --save day.json")
    expect run_command("replay day.json --budget 1G") == live
    expect run_command("replay day.json --budget 1G --warm-up 1s").stdout.ends_with(verdict)
    expect run_command("replay day.json --budget 1G --warm-up 60s").stdout
      .contains("the average peak of 1 settled worker.")
  })
}

// Makes both workers old shells, each around an app that started 2 s ago.
fn restart_apps(private: Int = 7000) {
  for shell in family[1..] {
    install(Fake { ..shell, private: 200 })
    install(Fake { pid: shell.pid + 100, parent: shell.pid, started: 11_800, private, stack: 9000 })
  }
}

test "an app that an old shell has just restarted isn't warm, live or in a replay" with scenarios {
  with_family(() => {
    restart_apps()
    live = run_command("watch 500 --budget 1G --for 10s --warm-up 20s --save day.json")
    expect live.exit_code == 3
    expect live.stdout.count("7.0 MiB        0.0 MiB  not warmed up, so not averaged") == 2
    expect run_command("replay day.json --budget 1G") == live
    expect run_command("replay day.json --budget 1G --warm-up 2s").exit_code == 0
  })
}

test "a service's restarted app leaves its cost unknown" with scenarios {
  with_family(() => {
    restart_apps()
    install(Fake { pid: 503, parent: 500 })
    expect run_command("watch 500 --budget 1G --for 10s --service 501").stdout
      .ends_with("service worker (pid 501) isn't settled, so its cost isn't known.\n")
  })
}

test "a worker that calls exec during the watch has to warm up again" with scenarios {
  with_family(() => {
    room = start_command("watch 500 --budget 1G --for 20s --warm-up 20s --save day.json")
    wait(3s)
    for fake in family[1..] { install(Fake { ..fake, private: 500, stack: 9000 }) }
    expect room.wait_for_exit(1m) == 3
    expect room.stdout().count("not warmed up, so not averaged") == 2
    expect run_command("replay day.json --budget 1G").stdout == room.stdout()
    expect run_command("replay day.json --budget 1G --warm-up 12s").exit_code == 0
  })
}
