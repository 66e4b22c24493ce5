// Asking a watch what a count of workers needs.
import server/scenarios {
  CommandResult, read_file, run_command, set_disk_fault, start_command, wait,
}
import ../watched_family { verdict, with_family }

const for_1000 = "For 1,000 workers in all, allow 21,573 MiB (14,742 MiB at the hopeful end).\n"

test "a count of workers adds one line, and a replay remembers it" with scenarios {
  with_family(() => {
    plain = run_command("watch 500 --budget 1G --save plain.json")
    live = run_command("watch 500 --budget 1G --workers 1000 --save day.json")
    expect live == CommandResult { exit_code: 0, stdout: plain.stdout + for_1000 }
    expect run_command("watch 500 --budget 1G --workers 1000") == live
    expect run_command("replay day.json --budget 1G") == live
    expect run_command("replay day.json --budget 1M").stdout.ends_with("short.\n{for_1000}")
    expect run_command("replay day.json --budget 1G --workers 7")
      == run_command("watch 500 --budget 1G --workers 7")

    expect run_command("replay plain.json --budget 1G --workers 1000") == live
    expect run_command("replay plain.json --budget 1G") == plain
    expect read_file("plain.json")?.contains("wanted_workers") == false
  })
}

test "a watch with no answer saves its count for a replay that has one" with scenarios {
  with_family(() => {
    live = run_command("watch 500 --budget 1G --warm-up 1h --workers 1000 --save day.json")
    expect live == run_command("watch 500 --budget 1G --warm-up 1h") and live.exit_code == 3
    expect run_command("replay day.json --budget 1G --warm-up 1s").stdout.ends_with(for_1000)
  })
}

test "the line for a count is printed even if the save fails" with scenarios {
  with_family(() => {
    room = start_command("watch 500 --budget 1G --workers 1000 --save day.json")
    wait(21s)
    set_disk_fault(:full)
    expect room.wait_for_exit(1m) == 1 and room.stdout().ends_with(verdict + for_1000)
    set_disk_fault(:ok)
  })
}
