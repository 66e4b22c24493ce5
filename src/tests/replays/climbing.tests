// Leaks in steps, behind large requests.
import server/scenarios
import ../../recording { Member }
import ../../units { Kib }
import ../made_up { called, worker }
import ../saved_shop { check_replay, shop_minute, small_first }

fn is_busy(at: Int) -> Bool { at % 10 is 4 | 5 }

// It rests at 50 MiB, leaks `step` KiB every 5 s, and holds 150 MiB more for 3 s in every 20.
fn stepping(at: Int, step: Int, most_steps: Int = 12) -> Int {
  51_200 + step * min(2 * at / 5, most_steps) + if is_busy(at) { 153_600 } else { 0 }
}

fn beside_resting(first: Int, at: Int) -> List<Member> {
  [worker(11, first), worker(12, stepping(at, 0))].map(member => called("shop", member))
}

test "a worker that leaks in steps behind large requests gets no number" with scenarios {
  saved = shop_minute(at => beside_resting(stepping(at, 2048), at))
  check_replay(
    saved,
    "",
    3,
    """
      The family of shop (pid 10): 31 samples over 60.0s.
      At the end, its resident sizes added up to 1,200.0 MiB.
      It was using 100.0 MiB of shared memory and 144.0 MiB of private, swap included.

      PID  Worker  Private peak  Of it in swap  Standing
       11  shop       220.0 MiB        0.0 MiB  still climbing
       12  shop       200.0 MiB        0.0 MiB  settled

      Worker shop (pid 11) went from 51,200 KiB to 225,280 KiB.
      No steady answer exists yet: private memory is still climbing.

      """,
    budget: "8192M",
  )
}

test "small steps that are far apart are a leak too" with scenarios {
  saved = shop_minute(at => [
    small_first[0],
    called("shop", worker(12, 40_960 + 256 * (at / 7) + if is_busy(at) { 20_480 } else { 0 })),
  ])
  check_replay(saved, "", 3, """
    The family of shop (pid 10): 31 samples over 60.0s.
    At the end, its resident sizes added up to 1,200.0 MiB.
    It was using 100.0 MiB of shared memory and 91.0 MiB of private, swap included.

    PID  Worker  Private peak  Of it in swap  Standing
     11  shop        30.0 MiB        0.0 MiB  settled
     12  shop        60.8 MiB        0.0 MiB  still climbing

    Worker shop (pid 12) went from 40,960 KiB to 62,208 KiB.
    No steady answer exists yet: private memory is still climbing.

    """)
}

test "a parent that leaks in steps gets no number" with scenarios {
  var saved = shop_minute(_ => small_first)
  for at in 0..31 {
    saved.samples[at].parent.private_kib = Kib(stepping(at, 2048))
  }

  check_replay(saved, "", 3, """
    The family of shop (pid 10): 31 samples over 60.0s.
    At the end, its resident sizes added up to 1,200.0 MiB.
    It was using 100.0 MiB of shared memory and 144.0 MiB of private, swap included.

    PID  Worker  Private peak  Of it in swap  Standing
     11  shop        30.0 MiB        0.0 MiB  settled
     12  shop        40.0 MiB        0.0 MiB  settled

    Parent shop (pid 10) went from 153,600 KiB to 327,680 KiB.
    No steady answer exists yet: private memory is still climbing.

    """)
}

test "a service that leaks in steps gets no number" with scenarios {
  saved = shop_minute(at => small_first + [called("cache", worker(13, stepping(at, 2048)))])
  check_replay(saved, "--service cache", 3, """
    The family of shop (pid 10): 31 samples over 60.0s.
    At the end, its resident sizes added up to 1,200.0 MiB.
    It was using 100.0 MiB of shared memory and 164.0 MiB of private, swap included.

    PID  Worker  Private peak  Of it in swap  Standing
     11  shop        30.0 MiB        0.0 MiB  settled
     12  shop        40.0 MiB        0.0 MiB  settled
     13  cache      220.0 MiB        0.0 MiB  service, still climbing

    Service cache (pid 13) went from 51,200 KiB to 225,280 KiB.
    No steady answer exists yet: private memory is still climbing.

    """)
}

test "steps that have stopped keep their answer" with scenarios {
  saved = shop_minute(at => beside_resting(stepping(at, 2048, most_steps: 5), at))
  check_replay(
    saved,
    "",
    0,
    """
      The family of shop (pid 10): 31 samples over 60.0s.
      At the end, its resident sizes added up to 1,200.0 MiB.
      It was using 100.0 MiB of shared memory and 130.0 MiB of private, swap included.

      PID  Worker  Private peak  Of it in swap  Standing
       11  shop       210.0 MiB        0.0 MiB  settled
       12  shop       200.0 MiB        0.0 MiB  settled

      In KiB                                    Cautious    Hopeful
        Budget                                 8,388,608  8,388,608
      - Once: the parent's private memory         20,480     20,480
      - Once: pages shared since a fork          102,400    102,400
      - Once: programs, libraries and files            0          0
      - Once: shared memory segments                   0          0
      - Once: room for those segments to fill          0          0
      - 2 running workers                        473,088    424,960
      = Room left                              7,792,640  7,840,768
      / What each worker adds                    236,544    209,920
      = More workers, rounded down                    32         37

      Cautious: each adds the largest peak seen, 215,040 KiB, plus 10%.
      Hopeful: each adds the average peak of 2 settled workers.
      A running worker is charged that much, or its own peak if that's more.

      Room for 32 to 37 more workers, which makes 34 to 39 in all.

      """,
    budget: "8192M",
  )
}

test "steps that stay within the tolerance keep their answer" with scenarios {
  saved = shop_minute(at => beside_resting(stepping(at, 8), at))
  check_replay(
    saved,
    "",
    0,
    """
      The family of shop (pid 10): 31 samples over 60.0s.
      At the end, its resident sizes added up to 1,200.0 MiB.
      It was using 100.0 MiB of shared memory and 120.1 MiB of private, swap included.

      PID  Worker  Private peak  Of it in swap  Standing
       11  shop       200.1 MiB        0.0 MiB  settled
       12  shop       200.0 MiB        0.0 MiB  settled

      In KiB                                    Cautious    Hopeful
        Budget                                 8,388,608  8,388,608
      - Once: the parent's private memory         20,480     20,480
      - Once: pages shared since a fork          102,400    102,400
      - Once: programs, libraries and files            0          0
      - Once: shared memory segments                   0          0
      - Once: room for those segments to fill          0          0
      - 2 running workers                        450,736    409,720
      = Room left                              7,814,992  7,856,008
      / What each worker adds                    225,368    204,840
      = More workers, rounded down                    34         38

      Cautious: each adds the largest peak seen, 204,880 KiB, plus 10%.
      Hopeful: each adds the average peak of 2 settled workers.
      A running worker is charged that much, or its own peak if that's more.

      Room for 34 to 38 more workers, which makes 36 to 40 in all.

      """,
    budget: "8192M",
  )
}
