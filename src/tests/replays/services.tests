// How services are picked, judged and paid for.
import server/scenarios
import ../../recording { Member }
import ../made_up { called, missed, worker }
import ../saved_shop { check_replay, child, shop_pair, shop_with }

test "services are picked by pid or by last seen name, and paid for once" with scenarios {
  saved = shop_with(at => [
    child(11, if at == 0 { "scheduler" } else { "shop" }, 40),
    shop_pair[1],
    Member {
      ..child(13, if at == 0 { "shop" } else { "scheduler" }, 300),
      swapped_kib: 102_400,
      unfilled_kib: 10_240,
    },
    called("shop", worker(14, 1025)),
  ])
  check_replay(saved, "--service scheduler --service 14 --service 13", 0, """
    The family of shop (pid 10): 5 samples over 8.0s.
    At the end, its resident sizes added up to 1,200.0 MiB.
    It was using 100.0 MiB of shared memory and 391.0 MiB of private, swap included.

    PID  Worker     Private peak  Of it in swap  Standing
     11  shop           40.0 MiB        0.0 MiB  settled
     12  shop           30.0 MiB        0.0 MiB  settled
     13  scheduler     300.0 MiB      100.0 MiB  service
     14  shop            1.0 MiB        0.0 MiB  service

    In KiB                                    Cautious    Hopeful
      Budget                                 1,048,576  1,048,576
    - Once: the parent's private memory         20,480     20,480
    - Once: pages shared since a fork          102,400    102,400
    - Once: programs, libraries and files            0          0
    - Once: shared memory segments                   0          0
    - Once: room for those segments to fill          0          0
    - Once: services                           350,312    308,225
    - 2 running workers                         90,112     76,800
    = Room left                                485,272    540,671
    / What each worker adds                     45,056     35,840
    = More workers, rounded down                    10         15

    Cautious: each adds the largest peak seen, 40,960 KiB, plus 10%.
    Hopeful: each adds the average peak of 2 settled workers.
    A running worker is charged that much, or its own peak if that's more.
    Services are charged their peaks, with full buffers and 10% more at the cautious end.

    Room for 10 to 15 more workers, which makes 12 to 17 in all.

    """)
}

test "services that have gone are paid for by name" with scenarios {
  jobs: List<List<Member>> = [
    [child(13, "cache", 100)],
    [child(14, "job", 20, age: 2s)],
    [child(14, "job", 5, age: 4s), child(15, "job", 30, age: 4s)],
    [child(16, "cache", 10, age: 6s), child(17, "job", 45, age: 6s)],
    [],
  ]
  saved = shop_with(at => shop_pair + jobs[at], segments_kib: 8192, services: ["cache", "job"])
  check_replay(saved, "", 0, """
    The family of shop (pid 10): 5 samples over 8.0s.
    At the end, its resident sizes added up to 1,200.0 MiB.
    It was using 108.0 MiB of shared memory and 90.0 MiB of private, swap included.

    PID  Worker  Private peak  Of it in swap  Standing
     11  shop        40.0 MiB        0.0 MiB  settled
     12  shop        30.0 MiB        0.0 MiB  settled
     13  cache      100.0 MiB        0.0 MiB  service, not warmed up (gone)
     14  job         20.0 MiB        0.0 MiB  service, not warmed up (gone)
     15  job         30.0 MiB        0.0 MiB  service, not warmed up (gone)
     16  cache       10.0 MiB        0.0 MiB  service, not warmed up (gone)
     17  job         45.0 MiB        0.0 MiB  service, not warmed up (gone)

    In KiB                                    Cautious    Hopeful
      Budget                                 1,048,576  1,048,576
    - Once: the parent's private memory         20,480     20,480
    - Once: pages shared since a fork          102,400    102,400
    - Once: programs, libraries and files            0          0
    - Once: shared memory segments               8,192      8,192
    - Once: room for those segments to fill          0          0
    - Once: services                           168,960    153,600
    - 2 running workers                         90,112     76,800
    = Room left                                658,432    687,104
    / What each worker adds                     45,056     35,840
    = More workers, rounded down                    14         19

    Cautious: each adds the largest peak seen, 40,960 KiB, plus 10%.
    Hopeful: each adds the average peak of 2 settled workers.
    A running worker is charged that much, or its own peak if that's more.
    Services are charged their peaks, with full buffers and 10% more at the cautious end.

    Room for 14 to 19 more workers, which makes 16 to 21 in all.

    """)
}

test "a replay with other services says what it can't match or divide" with scenarios {
  saved = shop_with(
    _ => shop_pair + [child(13, "scheduler", 200), child(14, "logger", 2)],
    segments_kib: 8192,
    services: ["logger"],
  )
  check_replay(saved, "--service log --service scheduler --service 10 --service log", 0, """
    The family of shop (pid 10): 5 samples over 8.0s.
    At the end, its resident sizes added up to 1,200.0 MiB.
    It was using 108.0 MiB of shared memory and 292.0 MiB of private, swap included.
    No child matches --service log.
    No child matches --service 10.
    Segments stay as the watch divided them. Watch again with these services to be sure.

    PID  Worker     Private peak  Of it in swap  Standing
     11  shop           40.0 MiB        0.0 MiB  settled
     12  shop           30.0 MiB        0.0 MiB  settled
     13  scheduler     200.0 MiB        0.0 MiB  service
     14  logger          2.0 MiB        0.0 MiB  settled

    In KiB                                    Cautious    Hopeful
      Budget                                 1,048,576  1,048,576
    - Once: the parent's private memory         20,480     20,480
    - Once: pages shared since a fork          102,400    102,400
    - Once: programs, libraries and files            0          0
    - Once: shared memory segments               8,192      8,192
    - Once: room for those segments to fill          0          0
    - Once: services                           225,280    204,800
    - 3 running workers                        135,168     96,256
    = Room left                                557,056    616,448
    / What each worker adds                     45,056     24,576
    = More workers, rounded down                    12         25

    Cautious: each adds the largest peak seen, 40,960 KiB, plus 10%.
    Hopeful: each adds the average peak of 3 settled workers.
    A running worker is charged that much, or its own peak if that's more.
    Services are charged their peaks, with full buffers and 10% more at the cautious end.

    Room for 12 to 25 more workers, which makes 15 to 28 in all.

    """)
}

test "a service is found climbing only by its own readings" with scenarios {
  saved = shop_with(
    at => shop_pair + [
      child(13, "scheduler", 300),
      child(14, "logger", 2 + at),
      child(15, "shop", 50 + 10 * at, age: 2s * at),
      child(16, "job", 50 + 10 * at, age: 2s * at),
    ]
  )
  check_replay(saved, "--service scheduler --service logger --service job", 3, """
    The family of shop (pid 10): 5 samples over 8.0s.
    At the end, its resident sizes added up to 1,200.0 MiB.
    It was using 100.0 MiB of shared memory and 576.0 MiB of private, swap included.

    PID  Worker     Private peak  Of it in swap  Standing
     11  shop           40.0 MiB        0.0 MiB  settled
     12  shop           30.0 MiB        0.0 MiB  settled
     13  scheduler     300.0 MiB        0.0 MiB  service
     14  logger          6.0 MiB        0.0 MiB  service, still climbing
     15  shop           90.0 MiB        0.0 MiB  still climbing
     16  job            90.0 MiB        0.0 MiB  service, not warmed up

    Service logger (pid 14) went from 2,048 KiB to 6,144 KiB.
    Worker shop (pid 15) went from 51,200 KiB to 92,160 KiB.
    No steady answer exists yet: private memory is still climbing.

    """)
}

test "the first unsettled service in the table is named" with scenarios {
  saved = shop_with(
    at => [shop_pair[0], called("scheduler", missed(13, :denied)), child(14, "logger", 2, 2s * at)],
    segments_kib: 32_768,
    services: ["logger", "scheduler"],
  )
  check_replay(saved, "", 3, """
    The family of shop (pid 10): 5 samples over 8.0s.
    At the end, its resident sizes added up to 1,200.0 MiB.
    It was using 132.0 MiB of shared memory and 62.0 MiB of private, swap included.
    Those totals leave out memory that couldn't be inspected.

    PID  Worker     Private peak  Of it in swap  Standing
     11  shop           40.0 MiB        0.0 MiB  settled
     13  scheduler       unknown        unknown  service, gap
     14  logger          2.0 MiB        0.0 MiB  service, not warmed up

    Gap in 5 of 5 samples: service 13 can't be inspected: permission denied.

    No answer: service scheduler (pid 13) isn't settled, so its cost isn't known.

    """)
}

test "one worker beside a service is still a single worker" with scenarios {
  saved = shop_with(
    _ => [shop_pair[0], child(13, "scheduler", 400)],
    segments_kib: 32_768,
    services: ["scheduler"],
  )
  check_replay(saved, "--service 13", 3, """
    The family of shop (pid 10): 5 samples over 8.0s.
    At the end, its resident sizes added up to 1,200.0 MiB.
    It was using 132.0 MiB of shared memory and 460.0 MiB of private, swap included.

    PID  Worker     Private peak  Of it in swap  Standing
     11  shop           40.0 MiB        0.0 MiB  settled
     13  scheduler     400.0 MiB        0.0 MiB  service

    No answer: one worker can't show whose its shared segments are. Watch at least two.

    """)
}

test "a family of services has no workers" with scenarios {
  saved = shop_with(_ => shop_pair)
  check_replay(saved, "--service shop", 3, """
    The family of shop (pid 10): 5 samples over 8.0s.
    At the end, its resident sizes added up to 1,200.0 MiB.
    It was using 100.0 MiB of shared memory and 90.0 MiB of private, swap included.

    PID  Worker  Private peak  Of it in swap  Standing
     11  shop        40.0 MiB        0.0 MiB  service
     12  shop        30.0 MiB        0.0 MiB  service

    No answer: the parent has no workers to measure.

    """)
}
