// Tests the command line. src/tests/watches and src/tests/replays test what the commands do.
import server/scenarios { CommandResult, run_command, write_file }
import ./recording { Gap, Member }
import ./tests/made_up { called, missed, worker }
import ./tests/saved_shop { check_replay, child, shop_minute, shop_pair, shop_with, small_first }
import ./tests/watched_family { with_family }

// Runs the scene on a simulated machine that has the real main installed.
pub fn on_machine(scene: fn()) { scenarios.run(main, autostart: false, scene) }

test "a wrong command line is refused" with scenarios {
  with_family(() => {
    result = run_command(
      each(
        "watch 500",
        "watch 0 --budget 1G",
        "watch 500 --budget lots",
        "watch 500 --budget 8",
        "watch 500 --budget 2P",
        "watch 500 --budget 1G --every 0s",
        "watch 500 --budget 1G --service=",
      )
    )
    expect (result.exit_code, result.stdout) == (2, "")
  })
}

const shop: [u8] = embed "../examples/shop.json"

test "the made-up shop gives the answer that the README shows" with scenarios {
  on_machine(() => {
    write_file("shop.json", shop)
    expect run_command("replay shop.json --budget 4G").stdout
      .ends_with("Room for 26 to 31 more workers, which makes 30 to 35 in all.\n")
  })
}

test "an empty service is a wrong command line" with scenarios {
  refusal = "room: --service: can't be empty (see --help)\n"
  check_replay(shop_with(_ => shop_pair), "--service ''", 2, "", refusal)
}

test "a count that isn't a whole number from 1 to 1000000 is a wrong command line" with scenarios {
  on_machine(() => {
    command = each("watch 500", "replay s.json")
    count =
      each("0", "1000001", "-1", "1.5", "1e3", "1,000", "0x10", "many", "''", "", "9".repeat(20))
    result = run_command("{command} --budget 1G --workers {count}")
    expect (result.exit_code, result.stdout) == (2, "") and result.stderr.contains("--workers")
  })
}

// Checks that `--workers` adds just this line to the report.
fn check_allowance(saved: Recording, budget: Str, count: Int, line: Str) {
  on_machine(() => {
    write_file("s.json", saved.encode())
    plain = run_command("replay s.json --budget {budget}")
    expect run_command("replay s.json --budget {budget} --workers {count}")
      == CommandResult { exit_code: 0, stdout: "{plain.stdout}{line}\n" }
  })
}

test "a count's whole report has the budget to allow as its last line" with scenarios {
  scheduler = called("scheduler", worker(13, 307_201))
  var saved = shop_with(_ => small_first + [scheduler], segments_kib: 8192, services: ["scheduler"])
  for at in 0..5 { saved.samples[at].shared.unfilled_kib = 4096 }
  check_replay(saved, "--workers 100", 0, """
    The family of shop (pid 10): 5 samples over 8.0s.
    At the end, its resident sizes added up to 1,200.0 MiB.
    It was using 108.0 MiB of shared memory and 390.0 MiB of private, swap included.

    PID  Worker     Private peak  Of it in swap  Standing
     11  shop           30.0 MiB        0.0 MiB  settled
     12  shop           40.0 MiB        0.0 MiB  settled
     13  scheduler     300.0 MiB        0.0 MiB  service

    In KiB                                    Cautious    Hopeful
      Budget                                 1,048,576  1,048,576
    - Once: the parent's private memory         20,480     20,480
    - Once: pages shared since a fork          102,400    102,400
    - Once: programs, libraries and files            0          0
    - Once: shared memory segments               8,192      8,192
    - Once: room for those segments to fill      4,096          0
    - Once: services                           337,922    307,201
    - 2 running workers                         90,112     76,800
    = Room left                                485,374    533,503
    / What each worker adds                     45,056     35,840
    = More workers, rounded down                    10         14

    Cautious: each adds the largest peak seen, 40,960 KiB, plus 10%.
    Hopeful: each adds the average peak of 2 settled workers.
    A running worker is charged that much, or its own peak if that's more.
    Services are charged their peaks, with full buffers and 10% more at the cautious end.

    Room for 10 to 14 more workers, which makes 12 to 16 in all.
    For 100 workers in all, allow 4,863 MiB (3,934 MiB at the hopeful end).

    """)
}

test "the count includes the running workers" with scenarios {
  line = "For 20 workers in all, allow 1,000 MiB (825 MiB at the hopeful end)."
  check_allowance(shop_with(_ => small_first), "1024M", 20, line)
}

test "one worker of two is charged as the larger" with scenarios {
  line = "For 1 worker in all, allow 164 MiB (160 MiB at the hopeful end)."
  check_allowance(shop_with(_ => small_first), "1024M", 1, line)
}

test "a worker that has gone isn't one of the count, but its peak is allowed for" with scenarios {
  saved = shop_with(at => small_first + [child(13, "shop", 50)][..Int(at < 2)])
  line = "For 2 workers in all, allow 230 MiB (195 MiB at the hopeful end)."
  check_allowance(saved, "1024M", 2, line)
}

test "a million workers get their line, though the budget is already short" with scenarios {
  line = "For 1,000,000 workers in all, allow 44,000,120 MiB (35,000,125 MiB at the hopeful end)."
  check_allowance(shop_with(_ => small_first), "100M", 1_000_000, line)
}

fn is_busy(at: Int) -> Bool { at % 10 is 4 | 5 }

// It rests at 50 MiB, leaks `step` KiB every 5 s, and holds 150 MiB more for 3 s in every 20.
fn stepping(at: Int, step: Int, most_steps: Int = 12) -> Int {
  51_200 + step * min(2 * at / 5, most_steps) + if is_busy(at) { 153_600 } else { 0 }
}

fn beside_resting(first: Int, at: Int) -> List<Member> {
  [worker(11, first), worker(12, stepping(at, 0))].map(member => called("shop", member))
}

test "a worker that leaks in steps behind large requests gets no number" with scenarios {
  saved = shop_minute(at => beside_resting(stepping(at, 2048), at))
  check_replay(
    saved,
    "",
    3,
    """
      The family of shop (pid 10): 31 samples over 60.0s.
      At the end, its resident sizes added up to 1,200.0 MiB.
      It was using 100.0 MiB of shared memory and 144.0 MiB of private, swap included.

      PID  Worker  Private peak  Of it in swap  Standing
       11  shop       220.0 MiB        0.0 MiB  still climbing
       12  shop       200.0 MiB        0.0 MiB  settled

      Worker shop (pid 11) went from 51,200 KiB to 225,280 KiB.
      No steady answer exists yet: private memory is still climbing.

      """,
    budget: "8192M",
  )
}

test "small steps that are far apart are a leak too" with scenarios {
  saved = shop_minute(at => [
    small_first[0],
    called("shop", worker(12, 40_960 + 256 * (at / 7) + if is_busy(at) { 20_480 } else { 0 })),
  ])
  check_replay(saved, "", 3, """
    The family of shop (pid 10): 31 samples over 60.0s.
    At the end, its resident sizes added up to 1,200.0 MiB.
    It was using 100.0 MiB of shared memory and 91.0 MiB of private, swap included.

    PID  Worker  Private peak  Of it in swap  Standing
     11  shop        30.0 MiB        0.0 MiB  settled
     12  shop        60.8 MiB        0.0 MiB  still climbing

    Worker shop (pid 12) went from 40,960 KiB to 62,208 KiB.
    No steady answer exists yet: private memory is still climbing.

    """)
}

test "a parent that leaks in steps gets no number" with scenarios {
  var saved = shop_minute(_ => small_first)
  for at in 0..31 {
    saved.samples[at].parent.private_kib = Kib(stepping(at, 2048))
  }

  check_replay(saved, "", 3, """
    The family of shop (pid 10): 31 samples over 60.0s.
    At the end, its resident sizes added up to 1,200.0 MiB.
    It was using 100.0 MiB of shared memory and 144.0 MiB of private, swap included.

    PID  Worker  Private peak  Of it in swap  Standing
     11  shop        30.0 MiB        0.0 MiB  settled
     12  shop        40.0 MiB        0.0 MiB  settled

    Parent shop (pid 10) went from 153,600 KiB to 327,680 KiB.
    No steady answer exists yet: private memory is still climbing.

    """)
}

test "a service that leaks in steps gets no number" with scenarios {
  saved = shop_minute(at => small_first + [called("cache", worker(13, stepping(at, 2048)))])
  check_replay(saved, "--service cache", 3, """
    The family of shop (pid 10): 31 samples over 60.0s.
    At the end, its resident sizes added up to 1,200.0 MiB.
    It was using 100.0 MiB of shared memory and 164.0 MiB of private, swap included.

    PID  Worker  Private peak  Of it in swap  Standing
     11  shop        30.0 MiB        0.0 MiB  settled
     12  shop        40.0 MiB        0.0 MiB  settled
     13  cache      220.0 MiB        0.0 MiB  service, still climbing

    Service cache (pid 13) went from 51,200 KiB to 225,280 KiB.
    No steady answer exists yet: private memory is still climbing.

    """)
}

test "steps that have stopped keep their answer" with scenarios {
  saved = shop_minute(at => beside_resting(stepping(at, 2048, most_steps: 5), at))
  check_replay(
    saved,
    "",
    0,
    """
      The family of shop (pid 10): 31 samples over 60.0s.
      At the end, its resident sizes added up to 1,200.0 MiB.
      It was using 100.0 MiB of shared memory and 130.0 MiB of private, swap included.

      PID  Worker  Private peak  Of it in swap  Standing
       11  shop       210.0 MiB        0.0 MiB  settled
       12  shop       200.0 MiB        0.0 MiB  settled

      In KiB                                    Cautious    Hopeful
        Budget                                 8,388,608  8,388,608
      - Once: the parent's private memory         20,480     20,480
      - Once: pages shared since a fork          102,400    102,400
      - Once: programs, libraries and files            0          0
      - Once: shared memory segments                   0          0
      - Once: room for those segments to fill          0          0
      - 2 running workers                        473,088    424,960
      = Room left                              7,792,640  7,840,768
      / What each worker adds                    236,544    209,920
      = More workers, rounded down                    32         37

      Cautious: each adds the largest peak seen, 215,040 KiB, plus 10%.
      Hopeful: each adds the average peak of 2 settled workers.
      A running worker is charged that much, or its own peak if that's more.

      Room for 32 to 37 more workers, which makes 34 to 39 in all.

      """,
    budget: "8192M",
  )
}

test "steps that stay within the tolerance keep their answer" with scenarios {
  saved = shop_minute(at => beside_resting(stepping(at, 8), at))
  check_replay(
    saved,
    "",
    0,
    """
      The family of shop (pid 10): 31 samples over 60.0s.
      At the end, its resident sizes added up to 1,200.0 MiB.
      It was using 100.0 MiB of shared memory and 120.1 MiB of private, swap included.

      PID  Worker  Private peak  Of it in swap  Standing
       11  shop       200.1 MiB        0.0 MiB  settled
       12  shop       200.0 MiB        0.0 MiB  settled

      In KiB                                    Cautious    Hopeful
        Budget                                 8,388,608  8,388,608
      - Once: the parent's private memory         20,480     20,480
      - Once: pages shared since a fork          102,400    102,400
      - Once: programs, libraries and files            0          0
      - Once: shared memory segments                   0          0
      - Once: room for those segments to fill          0          0
      - 2 running workers                        450,736    409,720
      = Room left                              7,814,992  7,856,008
      / What each worker adds                    225,368    204,840
      = More workers, rounded down                    34         38

      Cautious: each adds the largest peak seen, 204,880 KiB, plus 10%.
      Hopeful: each adds the average peak of 2 settled workers.
      A running worker is charged that much, or its own peak if that's more.

      Room for 34 to 38 more workers, which makes 36 to 40 in all.

      """,
    budget: "8192M",
  )
}

// The shop's parent has filled 500 MiB. In one sample, each worker's command exits before it's
// read.
fn shop_with_commands(count: Size, mib_of: fn(Int, Int) -> Int) -> Recording {
  var saved = shop_minute(at => List.filled_by(count, index => Member {
    ..child(Pid(11 + index), "shop", mib_of(index, at)),
    gaps: if at == 11 + index { [Gap { pid: Pid(911 + index), reason: :exited }] } else { [] },
  }))

  for edit sample in saved.samples {
    (sample.shared.inherited_kib, sample.parent_inherited_kib) = (512_000, 512_000)
  }

  saved
}

test "workers whose commands exit unread are still settled" with scenarios {
  saved = shop_with_commands(4, (_, _) => 103)
  report = """
    The family of shop (pid 10): 31 samples over 60.0s.
    At the end, its resident sizes added up to 1,200.0 MiB.
    It was using 500.0 MiB of shared memory and 432.0 MiB of private, swap included.

    PID  Worker  Private peak  Of it in swap  Standing
     11  shop       103.0 MiB        0.0 MiB  settled
     12  shop       103.0 MiB        0.0 MiB  settled
     13  shop       103.0 MiB        0.0 MiB  settled
     14  shop       103.0 MiB        0.0 MiB  settled

    Gap in 1 of 31 samples: helper 911 of worker 11 exited before it could be read to the end.
    Gap in 1 of 31 samples: helper 912 of worker 12 exited before it could be read to the end.
    Gap in 1 of 31 samples: helper 913 of worker 13 exited before it could be read to the end.
    Gap in 1 of 31 samples: helper 914 of worker 14 exited before it could be read to the end.

    In KiB                                    Cautious    Hopeful
      Budget                                 2,097,152  2,097,152
    - Once: the parent's private memory         20,480     20,480
    - Once: pages shared since a fork          512,000    512,000
    - Once: programs, libraries and files            0          0
    - Once: shared memory segments                   0          0
    - Once: room for those segments to fill          0          0
    - 4 running workers                        464,080    421,888
    = Room left                              1,100,592  1,142,784
    / What each worker adds                    116,020    105,472
    = More workers, rounded down                     9         10

    Cautious: each adds the largest peak seen, 105,472 KiB, plus 10%.
    Hopeful: each adds the average peak of 4 settled workers.
    A running worker is charged that much, or its own peak if that's more.

    Room for 9 to 10 more workers, which makes 13 to 14 in all.

    """
  check_replay(saved, "", 0, report, budget: "2048M")
}

test "two such workers get a budget for fourteen" with scenarios {
  saved = shop_with_commands(2, (_, _) => 103)
  report = """
    The family of shop (pid 10): 31 samples over 60.0s.
    At the end, its resident sizes added up to 1,200.0 MiB.
    It was using 500.0 MiB of shared memory and 226.0 MiB of private, swap included.

    PID  Worker  Private peak  Of it in swap  Standing
     11  shop       103.0 MiB        0.0 MiB  settled
     12  shop       103.0 MiB        0.0 MiB  settled

    Gap in 1 of 31 samples: helper 911 of worker 11 exited before it could be read to the end.
    Gap in 1 of 31 samples: helper 912 of worker 12 exited before it could be read to the end.

    In KiB                                    Cautious    Hopeful
      Budget                                 2,097,152  2,097,152
    - Once: the parent's private memory         20,480     20,480
    - Once: pages shared since a fork          512,000    512,000
    - Once: programs, libraries and files            0          0
    - Once: shared memory segments                   0          0
    - Once: room for those segments to fill          0          0
    - 2 running workers                        232,040    210,944
    = Room left                              1,332,632  1,353,728
    / What each worker adds                    116,020    105,472
    = More workers, rounded down                    11         12

    Cautious: each adds the largest peak seen, 105,472 KiB, plus 10%.
    Hopeful: each adds the average peak of 2 settled workers.
    A running worker is charged that much, or its own peak if that's more.

    Room for 11 to 12 more workers, which makes 13 to 14 in all.
    For 14 workers in all, allow 2,107 MiB (1,962 MiB at the hopeful end).

    """
  check_replay(saved, "--workers 14", 0, report, budget: "2048M")
}

test "readings that were saved too high replay as they were saved" with scenarios {
  saved = shop_with_commands(4, (index, at) => if at == 11 + index { 204 } else { 103 })
  report = """
    The family of shop (pid 10): 31 samples over 60.0s.
    At the end, its resident sizes added up to 1,200.0 MiB.
    It was using 500.0 MiB of shared memory and 432.0 MiB of private, swap included.

    PID  Worker  Private peak  Of it in swap  Standing
     11  shop       204.0 MiB        0.0 MiB  settled
     12  shop       204.0 MiB        0.0 MiB  settled
     13  shop       204.0 MiB        0.0 MiB  settled
     14  shop       204.0 MiB        0.0 MiB  settled

    Gap in 1 of 31 samples: helper 911 of worker 11 exited before it could be read to the end.
    Gap in 1 of 31 samples: helper 912 of worker 12 exited before it could be read to the end.
    Gap in 1 of 31 samples: helper 913 of worker 13 exited before it could be read to the end.
    Gap in 1 of 31 samples: helper 914 of worker 14 exited before it could be read to the end.

    In KiB                                    Cautious    Hopeful
      Budget                                 2,097,152  2,097,152
    - Once: the parent's private memory         20,480     20,480
    - Once: pages shared since a fork          512,000    512,000
    - Once: programs, libraries and files            0          0
    - Once: shared memory segments                   0          0
    - Once: room for those segments to fill          0          0
    - 4 running workers                        919,144    835,584
    = Room left                                645,528    729,088
    / What each worker adds                    229,786    208,896
    = More workers, rounded down                     2          3

    Cautious: each adds the largest peak seen, 208,896 KiB, plus 10%.
    Hopeful: each adds the average peak of 4 settled workers.
    A running worker is charged that much, or its own peak if that's more.

    Room for 2 to 3 more workers, which makes 6 to 7 in all.

    """
  check_replay(saved, "", 0, report, budget: "2048M")
}

test "a leak beside commands that exit unread gets no number" with scenarios {
  saved = shop_with_commands(2, (_, at) => 103 + 2 * at)
  report = """
    The family of shop (pid 10): 31 samples over 60.0s.
    At the end, its resident sizes added up to 1,200.0 MiB.
    It was using 500.0 MiB of shared memory and 346.0 MiB of private, swap included.

    PID  Worker  Private peak  Of it in swap  Standing
     11  shop       163.0 MiB        0.0 MiB  still climbing
     12  shop       163.0 MiB        0.0 MiB  still climbing

    Gap in 1 of 31 samples: helper 911 of worker 11 exited before it could be read to the end.
    Gap in 1 of 31 samples: helper 912 of worker 12 exited before it could be read to the end.

    Worker shop (pid 11) went from 105,472 KiB to 166,912 KiB.
    Worker shop (pid 12) went from 105,472 KiB to 166,912 KiB.
    No steady answer exists yet: private memory is still climbing.

    """
  check_replay(saved, "", 3, report, budget: "2048M")
}

test "an interrupted watch with a hidden and an unreadable worker gets a range" with scenarios {
  hidden = Member { ..missed(13, :hidden), started: 0, name: "?", age_ms: 0s }
  var saved = shop_with(_ => shop_pair + [hidden, called("shop", missed(14, :unreadable))])
  saved.ending = :interrupted
  report = """
    The family of shop (pid 10): 5 samples over 8.0s.
    At the end, its resident sizes added up to 1,200.0 MiB.
    It was using 100.0 MiB of shared memory and 90.0 MiB of private, swap included.
    Those totals leave out memory that couldn't be inspected.
    The census was interrupted, so it ended early.

    PID  Worker  Private peak  Of it in swap  Standing
     11  shop        40.0 MiB        0.0 MiB  settled
     12  shop        30.0 MiB        0.0 MiB  settled
     13  ?            unknown        unknown  gap, so not averaged
     14  shop         unknown        unknown  gap, so not averaged

    Gap in 5 of 5 samples: worker 13 can't be inspected: /proc hides it.
    Gap in 5 of 5 samples: worker 14 can't be inspected: its memory map is empty or unreadable.

    In KiB                                    Cautious    Hopeful
      Budget                                 1,048,576  1,048,576
    - Once: the parent's private memory         20,480     20,480
    - Once: pages shared since a fork          102,400    102,400
    - Once: programs, libraries and files            0          0
    - Once: shared memory segments                   0          0
    - Once: room for those segments to fill          0          0
    - 4 running workers                        180,224    148,480
    = Room left                                745,472    777,216
    / What each worker adds                     45,056     35,840
    = More workers, rounded down                    16         21

    Cautious: each adds the largest peak seen, 40,960 KiB, plus 10%.
    Hopeful: each adds the average peak of 2 settled workers.
    A running worker is charged that much, or its own peak if that's more.

    Room for 16 to 21 more workers, which makes 20 to 25 in all.

    """
  check_replay(saved, "", 0, report, budget: "1024M")
}

test "a budget with less than a worker to spare has no room" with scenarios {
  saved = Recording { ..shop_with(_ => shop_pair), ending: :parent_exited }
  report = """
    The family of shop (pid 10): 5 samples over 8.0s.
    At the end, its resident sizes added up to 1,200.0 MiB.
    It was using 100.0 MiB of shared memory and 90.0 MiB of private, swap included.
    The parent exited, so the census ended early.

    PID  Worker  Private peak  Of it in swap  Standing
     11  shop        40.0 MiB        0.0 MiB  settled
     12  shop        30.0 MiB        0.0 MiB  settled

    In KiB                                   Cautious  Hopeful
      Budget                                  234,496  234,496
    - Once: the parent's private memory        20,480   20,480
    - Once: pages shared since a fork         102,400  102,400
    - Once: programs, libraries and files           0        0
    - Once: shared memory segments                  0        0
    - Once: room for those segments to fill         0        0
    - 2 running workers                        90,112   76,800
    = Room left                                21,504   34,816
    / What each worker adds                    45,056   35,840
    = More workers, rounded down                    0        0

    Cautious: each adds the largest peak seen, 40,960 KiB, plus 10%.
    Hopeful: each adds the average peak of 2 settled workers.
    A running worker is charged that much, or its own peak if that's more.

    No room for more workers.

    """
  check_replay(saved, "", 0, report, budget: "229M")
}

test "a budget can be short at the cautious end alone" with scenarios {
  saved = shop_with(_ => [child(11, "shop", 100), child(12, "shop", 10)])
  report = """
    The family of shop (pid 10): 5 samples over 8.0s.
    At the end, its resident sizes added up to 1,200.0 MiB.
    It was using 100.0 MiB of shared memory and 130.0 MiB of private, swap included.

    PID  Worker  Private peak  Of it in swap  Standing
     11  shop       100.0 MiB        0.0 MiB  settled
     12  shop        10.0 MiB        0.0 MiB  settled

    In KiB                                   Cautious  Hopeful
      Budget                                  337,920  337,920
    - Once: the parent's private memory        20,480   20,480
    - Once: pages shared since a fork         102,400  102,400
    - Once: programs, libraries and files           0        0
    - Once: shared memory segments                  0        0
    - Once: room for those segments to fill         0        0
    - 2 running workers                       225,280  158,720
    = Room left                               -10,240   56,320
    / What each worker adds                   112,640   56,320
    = More workers, rounded down                    0        1

    Cautious: each adds the largest peak seen, 102,400 KiB, plus 10%.
    Hopeful: each adds the average peak of 2 settled workers.
    A running worker is charged that much, or its own peak if that's more.

    Room for 0 to 1 more worker, but at the cautious end the budget is already 10.0 MiB short.

    """
  check_replay(saved, "", 0, report, budget: "330M")
}

test "a worker's peak counts though it has gone into swap, or has exited" with scenarios {
  saved = shop_with(at => [
    Member { ..shop_pair[0], swapped_kib: Kib(8192 * at) },
    shop_pair[1],
    if at < 4 { child(13, "shop", 50) } else { called("shop", missed(13, :exited)) },
  ])
  report = """
    The family of shop (pid 10): 5 samples over 8.0s.
    At the end, its resident sizes added up to 1,200.0 MiB.
    It was using 100.0 MiB of shared memory and 90.0 MiB of private, swap included.

    PID  Worker  Private peak  Of it in swap  Standing
     11  shop        40.0 MiB       32.0 MiB  settled
     12  shop        30.0 MiB        0.0 MiB  settled
     13  shop        50.0 MiB        0.0 MiB  gap, so not averaged (gone)

    Gap in 1 of 5 samples: worker 13 exited before it could be read to the end.

    In KiB                                    Cautious    Hopeful
      Budget                                 1,048,576  1,048,576
    - Once: the parent's private memory         20,480     20,480
    - Once: pages shared since a fork          102,400    102,400
    - Once: programs, libraries and files            0          0
    - Once: shared memory segments                   0          0
    - Once: room for those segments to fill          0          0
    - 2 running workers                        112,640     76,800
    = Room left                                813,056    848,896
    / What each worker adds                     56,320     35,840
    = More workers, rounded down                    14         23

    Cautious: each adds the largest peak seen, 51,200 KiB, plus 10%.
    Hopeful: each adds the average peak of 2 settled workers.
    A running worker is charged that much, or its own peak if that's more.

    Room for 14 to 23 more workers, which makes 16 to 25 in all.

    """
  check_replay(saved, "", 0, report, budget: "1024M")
}

test "four readings since the warm-up are too few" with scenarios {
  saved = shop_with(at => shop_pair.map(member => Member { ..member, age_ms: 18s + 2s * at }))
  report = """
    The family of shop (pid 10): 5 samples over 8.0s.
    At the end, its resident sizes added up to 1,200.0 MiB.
    It was using 100.0 MiB of shared memory and 90.0 MiB of private, swap included.

    PID  Worker  Private peak  Of it in swap  Standing
     11  shop        40.0 MiB        0.0 MiB  not warmed up, so not averaged
     12  shop        30.0 MiB        0.0 MiB  not warmed up, so not averaged

    No steady answer exists yet: no worker has had 5 readings since its warm-up of 20s.

    """
  check_replay(saved, "--warm-up 20s", 3, report, budget: "1024M")
}

test "there's no answer if no worker can be inspected" with scenarios {
  saved = shop_with(_ => shop_pair.map(member => called("shop", missed(member.pid, :denied))))
  report = """
    The family of shop (pid 10): 5 samples over 8.0s.
    At the end, its resident sizes added up to 1,200.0 MiB.
    It was using 100.0 MiB of shared memory and 20.0 MiB of private, swap included.
    Those totals leave out memory that couldn't be inspected.

    PID  Worker  Private peak  Of it in swap  Standing
     11  shop         unknown        unknown  gap, so not averaged
     12  shop         unknown        unknown  gap, so not averaged

    Gap in 5 of 5 samples: worker 11 can't be inspected: permission denied.
    Gap in 5 of 5 samples: worker 12 can't be inspected: permission denied.

    No answer: no worker could be measured without a gap.

    """
  check_replay(saved, "", 3, report, budget: "1024M")
}

test "there's no answer if a gap leaves the parent four readings" with scenarios {
  var saved = shop_with(_ => shop_pair)
  saved.samples[2].parent = called("shop", missed(10, :denied))
  report = """
    The family of shop (pid 10): 5 samples over 8.0s.
    At the end, its resident sizes added up to 1,200.0 MiB.
    It was using 100.0 MiB of shared memory and 90.0 MiB of private, swap included.

    PID  Worker  Private peak  Of it in swap  Standing
     11  shop        40.0 MiB        0.0 MiB  settled
     12  shop        30.0 MiB        0.0 MiB  settled

    Gap in 1 of 5 samples: parent 10 can't be inspected: permission denied.

    No answer: the parent wasn't measured 5 times after its warm-up, so what the family pays once isn't known.

    """
  check_replay(saved, "", 3, report, budget: "1024M")
}

test "a file with no samples is refused" with scenarios {
  on_machine(() => {
    write_file("s.json", `{"ending":"finished","samples":[]}`)
    result = run_command("replay s.json --budget 1G")
    expect (result.exit_code, result.stdout) == (1, "") and result.stderr.contains("saved samples")
  })
}
