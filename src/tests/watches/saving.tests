// Saving a watch, and replaying what it saved.
import server/scenarios {
  read_file, remove_file, run_command, set_disk_fault, start_command, wait, write_file,
}
import ../fake_proc { Fake }
import ../watched_family { install, verdict, with_family }

test "saved samples give the live answer for any budget, with the family gone" with scenarios {
  with_family(() => {
    install(Fake { pid: 503, parent: 500, is_zombie: true })
    first = run_command("watch 500 --budget 1G --save day.json")
    second = run_command("watch 500 --budget 200M")
    remove_file("/proc/500/stat")
    expect first.stdout.ends_with(verdict) and first != second
    expect run_command("replay day.json --budget 1G") == first
    expect run_command("replay day.json --budget 200M") == second
    expect run_command("replay day.json --budget 1G --warm-up 1h").exit_code == 3
  })
}

test "an interrupted census is saved, and a killed one leaves the old file" with scenarios {
  with_family(() => {
    write_file("day.json", "old")
    killed = start_command("watch 500 --budget 1G --save day.json")
    wait(21s)
    killed.signal(:kill)
    _ = killed.wait_for_exit(1s)
    expect read_file("day.json") == "old"

    stopped = start_command("watch 500 --budget 1G --save day.json")
    wait(21s)
    stopped.signal(each(:int, :term, :hup))
    expect stopped.wait_for_exit(1s) == 0
    expect run_command("replay day.json --budget 1G").stdout == stopped.stdout()
  })
}

test "two censuses that save to one file leave one whole recording" with scenarios {
  with_family(() => {
    first = start_command("watch 500 --budget 1G --save day.json")
    second = start_command("watch 500 --budget 1G --save day.json --every 1s")
    expect first.wait_for_exit(2m) == 0 and second.wait_for_exit(2m) == 0
    replayed = run_command("replay day.json --budget 1G").stdout
    expect replayed == first.stdout() or replayed == second.stdout()
  })
}

test "a path that can't be saved to is refused before the census" with scenarios {
  with_family(() => {
    expect start_command("watch 500 --budget 1G --save nowhere/day.json").wait_for_exit(1s) == 1
  })
}

test "a disk that fills meanwhile is an error, but the forecast is still printed" with scenarios {
  with_family(() => {
    room = start_command("watch 500 --budget 1G --save day.json")
    wait(21s)
    set_disk_fault(:full)
    expect room.wait_for_exit(1m) == 1
    expect room.stdout().ends_with(verdict) and room.stderr().contains("day.json")
    set_disk_fault(:ok)
  })
}

test "a file that isn't saved samples is refused" with scenarios {
  with_family(() => {
    _ = run_command("watch 500 --budget 1G --save day.json")
    saved = read_file("day.json") else panic("it was saved")
    damaged: List<Text> = [
      saved.first_bytes(900),
      saved.replace("20000", "-1"),
      saved.replace(`"warm_up_ms":`, `"warm_up_ms":-`),
      `{"ending":"finished","samples":[]}`,
      saved.replace(`"services":[]`, `"services":[""]`),
      saved.replace(`"services":[]`, `"services":[],"wanted_workers":0`),
      saved.replace(`"services":[]`, `"services":[],"wanted_workers":1000001`),
    ]
    write_file("day.json", damaged[each(0..7)])
    result = run_command("replay day.json --budget 1G")
    expect (result.exit_code, result.stdout) == (1, "")
    expect result.stderr.contains("isn't a file of saved samples")
  })
}
