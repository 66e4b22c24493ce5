// Tests the command line. src/tests/watches and src/tests/replays test what the commands do.
import server/scenarios { run_command, write_file }
import ./tests/saved_shop { check_replay, shop_pair, shop_with }
import ./tests/watched_family { with_family }

// Runs the scene on a simulated machine that has the real main installed.
pub fn on_machine(scene: fn()) { scenarios.run(main, autostart: false, scene) }

const shop: [u8] = embed "../examples/shop.json"

test "the made-up shop gives the answer that the README shows" with scenarios {
  on_machine(() => {
    write_file("shop.json", shop)
    expect run_command("replay shop.json --budget 4G").stdout
      .ends_with("Room for 26 to 31 more workers, which makes 30 to 35 in all.\n")
  })
}

test "a wrong command line is refused" with scenarios {
  with_family(() => {
    result = run_command(
      each(
        "watch 500",
        "watch 0 --budget 1G",
        "watch 500 --budget lots",
        "watch 500 --budget 8",
        "watch 500 --budget 2P",
        "watch 500 --budget 1G --every 0s",
        "watch 500 --budget 1G --service=",
      )
    )
    expect (result.exit_code, result.stdout) == (2, "")
  })
}

test "an empty service is a wrong command line" with scenarios {
  refusal = "room: --service: can't be empty (see --help)\n"
  check_replay(shop_with(_ => shop_pair), "--service ''", 2, "", refusal)
}

test "a count that isn't a whole number from 1 to 1000000 is a wrong command line" with scenarios {
  on_machine(() => {
    command = each("watch 500", "replay s.json")
    count =
      each("0", "1000001", "-1", "1.5", "1e3", "1,000", "0x10", "many", "''", "", "9".repeat(20))
    result = run_command("{command} --budget 1G --workers {count}")
    expect (result.exit_code, result.stdout) == (2, "") and result.stderr.contains("--workers")
  })
}

test "a file with no samples is refused" with scenarios {
  on_machine(() => {
    write_file("s.json", `{"ending":"finished","samples":[]}`)
    result = run_command("replay s.json --budget 1G")
    expect (result.exit_code, result.stdout) == (1, "") and result.stderr.contains("saved samples")
  })
}
