// Members that were missed in some samples, or in all.
import server/scenarios
import ../../recording { Member }
import ../../units { Kib }
import ../made_up { called, missed }
import ../saved_shop { check_replay, child, shop_pair, shop_with }

test "an interrupted watch with a hidden and an unreadable worker gets a range" with scenarios {
  hidden = Member { ..missed(13, :hidden), started: 0, name: "?", age_ms: 0s }
  var saved = shop_with(_ => shop_pair + [hidden, called("shop", missed(14, :unreadable))])
  saved.ending = :interrupted
  report = """
    The family of shop (pid 10): 5 samples over 8.0s.
    At the end, its resident sizes added up to 1,200.0 MiB.
    It was using 100.0 MiB of shared memory and 90.0 MiB of private, swap included.
    Those totals leave out memory that couldn't be inspected.
    The census was interrupted, so it ended early.

    PID  Worker  Private peak  Of it in swap  Standing
     11  shop        40.0 MiB        0.0 MiB  settled
     12  shop        30.0 MiB        0.0 MiB  settled
     13  ?            unknown        unknown  gap, so not averaged
     14  shop         unknown        unknown  gap, so not averaged

    Gap in 5 of 5 samples: worker 13 can't be inspected: /proc hides it.
    Gap in 5 of 5 samples: worker 14 can't be inspected: its memory map is empty or unreadable.

    In KiB                                    Cautious    Hopeful
      Budget                                 1,048,576  1,048,576
    - Once: the parent's private memory         20,480     20,480
    - Once: pages shared since a fork          102,400    102,400
    - Once: programs, libraries and files            0          0
    - Once: shared memory segments                   0          0
    - Once: room for those segments to fill          0          0
    - 4 running workers                        180,224    148,480
    = Room left                                745,472    777,216
    / What each worker adds                     45,056     35,840
    = More workers, rounded down                    16         21

    Cautious: each adds the largest peak seen, 40,960 KiB, plus 10%.
    Hopeful: each adds the average peak of 2 settled workers.
    A running worker is charged that much, or its own peak if that's more.

    Room for 16 to 21 more workers, which makes 20 to 25 in all.

    """
  check_replay(saved, "", 0, report, budget: "1024M")
}

test "a worker's peak counts though it has gone into swap, or has exited" with scenarios {
  saved = shop_with(at => [
    Member { ..shop_pair[0], swapped_kib: Kib(8192 * at) },
    shop_pair[1],
    if at < 4 { child(13, "shop", 50) } else { called("shop", missed(13, :exited)) },
  ])
  report = """
    The family of shop (pid 10): 5 samples over 8.0s.
    At the end, its resident sizes added up to 1,200.0 MiB.
    It was using 100.0 MiB of shared memory and 90.0 MiB of private, swap included.

    PID  Worker  Private peak  Of it in swap  Standing
     11  shop        40.0 MiB       32.0 MiB  settled
     12  shop        30.0 MiB        0.0 MiB  settled
     13  shop        50.0 MiB        0.0 MiB  gap, so not averaged (gone)

    Gap in 1 of 5 samples: worker 13 exited before it could be read to the end.

    In KiB                                    Cautious    Hopeful
      Budget                                 1,048,576  1,048,576
    - Once: the parent's private memory         20,480     20,480
    - Once: pages shared since a fork          102,400    102,400
    - Once: programs, libraries and files            0          0
    - Once: shared memory segments                   0          0
    - Once: room for those segments to fill          0          0
    - 2 running workers                        112,640     76,800
    = Room left                                813,056    848,896
    / What each worker adds                     56,320     35,840
    = More workers, rounded down                    14         23

    Cautious: each adds the largest peak seen, 51,200 KiB, plus 10%.
    Hopeful: each adds the average peak of 2 settled workers.
    A running worker is charged that much, or its own peak if that's more.

    Room for 14 to 23 more workers, which makes 16 to 25 in all.

    """
  check_replay(saved, "", 0, report, budget: "1024M")
}

test "there's no answer if no worker can be inspected" with scenarios {
  saved = shop_with(_ => shop_pair.map(member => called("shop", missed(member.pid, :denied))))
  report = """
    The family of shop (pid 10): 5 samples over 8.0s.
    At the end, its resident sizes added up to 1,200.0 MiB.
    It was using 100.0 MiB of shared memory and 20.0 MiB of private, swap included.
    Those totals leave out memory that couldn't be inspected.

    PID  Worker  Private peak  Of it in swap  Standing
     11  shop         unknown        unknown  gap, so not averaged
     12  shop         unknown        unknown  gap, so not averaged

    Gap in 5 of 5 samples: worker 11 can't be inspected: permission denied.
    Gap in 5 of 5 samples: worker 12 can't be inspected: permission denied.

    No answer: no worker could be measured without a gap.

    """
  check_replay(saved, "", 3, report, budget: "1024M")
}

test "there's no answer if a gap leaves the parent four readings" with scenarios {
  var saved = shop_with(_ => shop_pair)
  saved.samples[2].parent = called("shop", missed(10, :denied))
  report = """
    The family of shop (pid 10): 5 samples over 8.0s.
    At the end, its resident sizes added up to 1,200.0 MiB.
    It was using 100.0 MiB of shared memory and 90.0 MiB of private, swap included.

    PID  Worker  Private peak  Of it in swap  Standing
     11  shop        40.0 MiB        0.0 MiB  settled
     12  shop        30.0 MiB        0.0 MiB  settled

    Gap in 1 of 5 samples: parent 10 can't be inspected: permission denied.

    No answer: the parent wasn't measured 5 times after its warm-up, so what the family pays once isn't known.

    """
  check_replay(saved, "", 3, report, budget: "1024M")
}
