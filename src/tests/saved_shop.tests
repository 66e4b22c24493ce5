// Builds recordings of a made-up shop, for the real main to replay.
import server/scenarios { CommandResult, run_command, write_file }
import ../main { on_machine }
import ../naming { Who }
import ../recording { Member, Recording, Sample, Shared }
import ../units { Kib, Pid }
import ./made_up { called, worker }

pub fn child(pid: Pid, name: Str, mib: Int, age: Duration = 1h) -> Member {
  called(name, worker(pid, 1024 * mib, age))
}

pub const shop_pair: List<Member> = [child(11, "shop", 40), child(12, "shop", 30)]

pub const small_first: List<Member> = [child(11, "shop", 30), child(12, "shop", 40)]

pub fn shop_with(
  children_at: fn(Int) -> List<Member>,
  segments_kib: Kib = 0,
  services: [Who] = [],
) -> Recording {
  samples = List.filled_by(5, at => Sample {
    at_ms: 2s * at,
    resident_kib: 1_228_800,
    shared: Shared { inherited_kib: 102_400, segments_kib },
    parent: child(10, "shop", 20),
    parent_inherited_kib: 102_400,
    workers: children_at(at),
  })

  Recording { ending: :finished, services, samples }
}

// A minute of the shop's samples, two seconds apart.
pub fn shop_minute(children_at: fn(Int) -> List<Member>) -> Recording {
  first = shop_with(_ => []).samples[0]
  samples = List.filled_by(31, at => Sample { ..first, at_ms: 2s * at, workers: children_at(at) })
  Recording { ending: :finished, samples }
}

pub fn check_replay(
  saved: Recording,
  options: Str,
  exit_code: u8,
  stdout: Str,
  stderr: Str = "",
  budget: Str = "1G",
) {
  on_machine(() => {
    write_file("s.json", saved.encode())
    expect run_command("replay s.json --budget {budget} {options}")
      == CommandResult { exit_code, stdout, stderr }
  })
}
