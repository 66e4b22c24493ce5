// Naming services to a watch.
import server/scenarios { run_command }
import ../fake_proc { Fake }
import ../watched_family { install, with_family }

test "a replay uses the saved services, unless it's given others" with scenarios {
  with_family(() => {
    install(Fake { pid: 503, parent: 500, name: "scheduler", private: 300_000 })
    install(Fake { pid: 600, parent: 503, name: "log", private: 1000 })
    named = "--service log --service {each("scheduler", "503")}"
    live = run_command("watch 500 --budget 1G {named} --save day.json")
    expect live.stdout.contains("\nNo child matches --service log.\n")
    expect live.stdout.contains("- Once: services                           331,100    301,000\n")
    expect run_command("replay day.json --budget 1G") == live
    expect run_command("replay day.json --budget 1G --service 501")
      == run_command("watch 500 --budget 1G --service 501")

    _ = run_command("watch 500 --budget 1G --save plain.json")
    expect run_command("replay plain.json --budget 1G {named}") == live
  })
}
