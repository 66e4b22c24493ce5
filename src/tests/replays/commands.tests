// Workers that run commands.
import server/scenarios
import ../../recording { Gap, Member, Recording }
import ../../units { Pid }
import ../saved_shop { check_replay, child, shop_minute }

// The shop's parent has filled 500 MiB. In one sample, each worker's command exits before it's
// read.
fn shop_with_commands(count: Size, mib_of: fn(Int, Int) -> Int) -> Recording {
  var saved = shop_minute(at => List.filled_by(count, index => Member {
    ..child(Pid(11 + index), "shop", mib_of(index, at)),
    gaps: if at == 11 + index { [Gap { pid: Pid(911 + index), reason: :exited }] } else { [] },
  }))

  for edit sample in saved.samples {
    (sample.shared.inherited_kib, sample.parent_inherited_kib) = (512_000, 512_000)
  }

  saved
}

test "workers whose commands exit unread are still settled" with scenarios {
  saved = shop_with_commands(4, (_, _) => 103)
  report = """
    The family of shop (pid 10): 31 samples over 60.0s.
    At the end, its resident sizes added up to 1,200.0 MiB.
    It was using 500.0 MiB of shared memory and 432.0 MiB of private, swap included.

    PID  Worker  Private peak  Of it in swap  Standing
     11  shop       103.0 MiB        0.0 MiB  settled
     12  shop       103.0 MiB        0.0 MiB  settled
     13  shop       103.0 MiB        0.0 MiB  settled
     14  shop       103.0 MiB        0.0 MiB  settled

    Gap in 1 of 31 samples: helper 911 of worker 11 exited before it could be read to the end.
    Gap in 1 of 31 samples: helper 912 of worker 12 exited before it could be read to the end.
    Gap in 1 of 31 samples: helper 913 of worker 13 exited before it could be read to the end.
    Gap in 1 of 31 samples: helper 914 of worker 14 exited before it could be read to the end.

    In KiB                                    Cautious    Hopeful
      Budget                                 2,097,152  2,097,152
    - Once: the parent's private memory         20,480     20,480
    - Once: pages shared since a fork          512,000    512,000
    - Once: programs, libraries and files            0          0
    - Once: shared memory segments                   0          0
    - Once: room for those segments to fill          0          0
    - 4 running workers                        464,080    421,888
    = Room left                              1,100,592  1,142,784
    / What each worker adds                    116,020    105,472
    = More workers, rounded down                     9         10

    Cautious: each adds the largest peak seen, 105,472 KiB, plus 10%.
    Hopeful: each adds the average peak of 4 settled workers.
    A running worker is charged that much, or its own peak if that's more.

    Room for 9 to 10 more workers, which makes 13 to 14 in all.

    """
  check_replay(saved, "", 0, report, budget: "2048M")
}

test "two such workers get a budget for fourteen" with scenarios {
  saved = shop_with_commands(2, (_, _) => 103)
  report = """
    The family of shop (pid 10): 31 samples over 60.0s.
    At the end, its resident sizes added up to 1,200.0 MiB.
    It was using 500.0 MiB of shared memory and 226.0 MiB of private, swap included.

    PID  Worker  Private peak  Of it in swap  Standing
     11  shop       103.0 MiB        0.0 MiB  settled
     12  shop       103.0 MiB        0.0 MiB  settled

    Gap in 1 of 31 samples: helper 911 of worker 11 exited before it could be read to the end.
    Gap in 1 of 31 samples: helper 912 of worker 12 exited before it could be read to the end.

    In KiB                                    Cautious    Hopeful
      Budget                                 2,097,152  2,097,152
    - Once: the parent's private memory         20,480     20,480
    - Once: pages shared since a fork          512,000    512,000
    - Once: programs, libraries and files            0          0
    - Once: shared memory segments                   0          0
    - Once: room for those segments to fill          0          0
    - 2 running workers                        232,040    210,944
    = Room left                              1,332,632  1,353,728
    / What each worker adds                    116,020    105,472
    = More workers, rounded down                    11         12

    Cautious: each adds the largest peak seen, 105,472 KiB, plus 10%.
    Hopeful: each adds the average peak of 2 settled workers.
    A running worker is charged that much, or its own peak if that's more.

    Room for 11 to 12 more workers, which makes 13 to 14 in all.
    For 14 workers in all, allow 2,107 MiB (1,962 MiB at the hopeful end).

    """
  check_replay(saved, "--workers 14", 0, report, budget: "2048M")
}

test "readings that were saved too high replay as they were saved" with scenarios {
  saved = shop_with_commands(4, (index, at) => if at == 11 + index { 204 } else { 103 })
  report = """
    The family of shop (pid 10): 31 samples over 60.0s.
    At the end, its resident sizes added up to 1,200.0 MiB.
    It was using 500.0 MiB of shared memory and 432.0 MiB of private, swap included.

    PID  Worker  Private peak  Of it in swap  Standing
     11  shop       204.0 MiB        0.0 MiB  settled
     12  shop       204.0 MiB        0.0 MiB  settled
     13  shop       204.0 MiB        0.0 MiB  settled
     14  shop       204.0 MiB        0.0 MiB  settled

    Gap in 1 of 31 samples: helper 911 of worker 11 exited before it could be read to the end.
    Gap in 1 of 31 samples: helper 912 of worker 12 exited before it could be read to the end.
    Gap in 1 of 31 samples: helper 913 of worker 13 exited before it could be read to the end.
    Gap in 1 of 31 samples: helper 914 of worker 14 exited before it could be read to the end.

    In KiB                                    Cautious    Hopeful
      Budget                                 2,097,152  2,097,152
    - Once: the parent's private memory         20,480     20,480
    - Once: pages shared since a fork          512,000    512,000
    - Once: programs, libraries and files            0          0
    - Once: shared memory segments                   0          0
    - Once: room for those segments to fill          0          0
    - 4 running workers                        919,144    835,584
    = Room left                                645,528    729,088
    / What each worker adds                    229,786    208,896
    = More workers, rounded down                     2          3

    Cautious: each adds the largest peak seen, 208,896 KiB, plus 10%.
    Hopeful: each adds the average peak of 4 settled workers.
    A running worker is charged that much, or its own peak if that's more.

    Room for 2 to 3 more workers, which makes 6 to 7 in all.

    """
  check_replay(saved, "", 0, report, budget: "2048M")
}

test "a leak beside commands that exit unread gets no number" with scenarios {
  saved = shop_with_commands(2, (_, at) => 103 + 2 * at)
  report = """
    The family of shop (pid 10): 31 samples over 60.0s.
    At the end, its resident sizes added up to 1,200.0 MiB.
    It was using 500.0 MiB of shared memory and 346.0 MiB of private, swap included.

    PID  Worker  Private peak  Of it in swap  Standing
     11  shop       163.0 MiB        0.0 MiB  still climbing
     12  shop       163.0 MiB        0.0 MiB  still climbing

    Gap in 1 of 31 samples: helper 911 of worker 11 exited before it could be read to the end.
    Gap in 1 of 31 samples: helper 912 of worker 12 exited before it could be read to the end.

    Worker shop (pid 11) went from 105,472 KiB to 166,912 KiB.
    Worker shop (pid 12) went from 105,472 KiB to 166,912 KiB.
    No steady answer exists yet: private memory is still climbing.

    """
  check_replay(saved, "", 3, report, budget: "2048M")
}
