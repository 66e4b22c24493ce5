// The budget to allow for a count of workers.
import server/scenarios { CommandResult, run_command, write_file }
import ../../main { on_machine }
import ../../recording { Recording }
import ../made_up { called, worker }
import ../saved_shop { check_replay, child, shop_with, small_first }

// Checks that `--workers` adds just this line to the report.
fn check_allowance(saved: Recording, budget: Str, count: Int, line: Str) {
  on_machine(() => {
    write_file("s.json", saved.encode())
    plain = run_command("replay s.json --budget {budget}")
    expect run_command("replay s.json --budget {budget} --workers {count}")
      == CommandResult { exit_code: 0, stdout: "{plain.stdout}{line}\n" }
  })
}

test "a count's whole report has the budget to allow as its last line" with scenarios {
  scheduler = called("scheduler", worker(13, 307_201))
  var saved = shop_with(_ => small_first + [scheduler], segments_kib: 8192, services: ["scheduler"])
  for at in 0..5 { saved.samples[at].shared.unfilled_kib = 4096 }
  check_replay(saved, "--workers 100", 0, """
    The family of shop (pid 10): 5 samples over 8.0s.
    At the end, its resident sizes added up to 1,200.0 MiB.
    It was using 108.0 MiB of shared memory and 390.0 MiB of private, swap included.

    PID  Worker     Private peak  Of it in swap  Standing
     11  shop           30.0 MiB        0.0 MiB  settled
     12  shop           40.0 MiB        0.0 MiB  settled
     13  scheduler     300.0 MiB        0.0 MiB  service

    In KiB                                    Cautious    Hopeful
      Budget                                 1,048,576  1,048,576
    - Once: the parent's private memory         20,480     20,480
    - Once: pages shared since a fork          102,400    102,400
    - Once: programs, libraries and files            0          0
    - Once: shared memory segments               8,192      8,192
    - Once: room for those segments to fill      4,096          0
    - Once: services                           337,922    307,201
    - 2 running workers                         90,112     76,800
    = Room left                                485,374    533,503
    / What each worker adds                     45,056     35,840
    = More workers, rounded down                    10         14

    Cautious: each adds the largest peak seen, 40,960 KiB, plus 10%.
    Hopeful: each adds the average peak of 2 settled workers.
    A running worker is charged that much, or its own peak if that's more.
    Services are charged their peaks, with full buffers and 10% more at the cautious end.

    Room for 10 to 14 more workers, which makes 12 to 16 in all.
    For 100 workers in all, allow 4,863 MiB (3,934 MiB at the hopeful end).

    """)
}

test "the count includes the running workers" with scenarios {
  line = "For 20 workers in all, allow 1,000 MiB (825 MiB at the hopeful end)."
  check_allowance(shop_with(_ => small_first), "1024M", 20, line)
}

test "one worker of two is charged as the larger" with scenarios {
  line = "For 1 worker in all, allow 164 MiB (160 MiB at the hopeful end)."
  check_allowance(shop_with(_ => small_first), "1024M", 1, line)
}

test "a worker that has gone isn't one of the count, but its peak is allowed for" with scenarios {
  saved = shop_with(at => small_first + [child(13, "shop", 50)][..Int(at < 2)])
  line = "For 2 workers in all, allow 230 MiB (195 MiB at the hopeful end)."
  check_allowance(saved, "1024M", 2, line)
}

test "a million workers get their line, though the budget is already short" with scenarios {
  line = "For 1,000,000 workers in all, allow 44,000,120 MiB (35,000,125 MiB at the hopeful end)."
  check_allowance(shop_with(_ => small_first), "100M", 1_000_000, line)
}
