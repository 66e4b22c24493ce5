// Budgets that leave little or no room.
import server/scenarios
import ../../recording { Recording }
import ../saved_shop { check_replay, child, shop_pair, shop_with }

test "a budget with less than a worker to spare has no room" with scenarios {
  saved = Recording { ..shop_with(_ => shop_pair), ending: :parent_exited }
  report = """
    The family of shop (pid 10): 5 samples over 8.0s.
    At the end, its resident sizes added up to 1,200.0 MiB.
    It was using 100.0 MiB of shared memory and 90.0 MiB of private, swap included.
    The parent exited, so the census ended early.

    PID  Worker  Private peak  Of it in swap  Standing
     11  shop        40.0 MiB        0.0 MiB  settled
     12  shop        30.0 MiB        0.0 MiB  settled

    In KiB                                   Cautious  Hopeful
      Budget                                  234,496  234,496
    - Once: the parent's private memory        20,480   20,480
    - Once: pages shared since a fork         102,400  102,400
    - Once: programs, libraries and files           0        0
    - Once: shared memory segments                  0        0
    - Once: room for those segments to fill         0        0
    - 2 running workers                        90,112   76,800
    = Room left                                21,504   34,816
    / What each worker adds                    45,056   35,840
    = More workers, rounded down                    0        0

    Cautious: each adds the largest peak seen, 40,960 KiB, plus 10%.
    Hopeful: each adds the average peak of 2 settled workers.
    A running worker is charged that much, or its own peak if that's more.

    No room for more workers.

    """
  check_replay(saved, "", 0, report, budget: "229M")
}

test "a budget can be short at the cautious end alone" with scenarios {
  saved = shop_with(_ => [child(11, "shop", 100), child(12, "shop", 10)])
  report = """
    The family of shop (pid 10): 5 samples over 8.0s.
    At the end, its resident sizes added up to 1,200.0 MiB.
    It was using 100.0 MiB of shared memory and 130.0 MiB of private, swap included.

    PID  Worker  Private peak  Of it in swap  Standing
     11  shop       100.0 MiB        0.0 MiB  settled
     12  shop        10.0 MiB        0.0 MiB  settled

    In KiB                                   Cautious  Hopeful
      Budget                                  337,920  337,920
    - Once: the parent's private memory        20,480   20,480
    - Once: pages shared since a fork         102,400  102,400
    - Once: programs, libraries and files           0        0
    - Once: shared memory segments                  0        0
    - Once: room for those segments to fill         0        0
    - 2 running workers                       225,280  158,720
    = Room left                               -10,240   56,320
    / What each worker adds                   112,640   56,320
    = More workers, rounded down                    0        1

    Cautious: each adds the largest peak seen, 102,400 KiB, plus 10%.
    Hopeful: each adds the average peak of 2 settled workers.
    A running worker is charged that much, or its own peak if that's more.

    Room for 0 to 1 more worker, but at the cautious end the budget is already 10.0 MiB short.

    """
  check_replay(saved, "", 0, report, budget: "330M")
}
