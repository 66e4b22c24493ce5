// Workers that haven't been warm for long enough.
import server/scenarios
import ../../recording { Member }
import ../saved_shop { check_replay, shop_pair, shop_with }

test "four readings since the warm-up are too few" with scenarios {
  saved = shop_with(at => shop_pair.map(member => Member { ..member, age_ms: 18s + 2s * at }))
  report = """
    The family of shop (pid 10): 5 samples over 8.0s.
    At the end, its resident sizes added up to 1,200.0 MiB.
    It was using 100.0 MiB of shared memory and 90.0 MiB of private, swap included.

    PID  Worker  Private peak  Of it in swap  Standing
     11  shop        40.0 MiB        0.0 MiB  not warmed up, so not averaged
     12  shop        30.0 MiB        0.0 MiB  not warmed up, so not averaged

    No steady answer exists yet: no worker has had 5 readings since its warm-up of 20s.

    """
  check_replay(saved, "--warm-up 20s", 3, report, budget: "1024M")
}
