// A parent and two workers in a simulated machine's /proc, for the real main to watch.
import server/scenarios { wait, write_file }
import ../main { on_machine }
import ./fake_proc { Fake }

pub const family: List<Fake> = [
  Fake { pid: 500, parent: 1, name: "server", private: 10_000, inherited: 80_000 },
  Fake { pid: 501, parent: 500, private: 10_000, inherited: 80_000 },
  Fake { pid: 502, parent: 500, private: 20_000, inherited: 80_000 },
]

// The machine has a disk of its own, which `put` doesn't reach.
pub fn install(fake: Fake) {
  for (path, text) in fake.files() { write_file(path, text) }
}

pub fn with_family(scene: fn()) {
  on_machine(() => {
    for fake in family { install(fake) }
    wait(2m)
    scene()
  })
}

pub const verdict = "Room for 41 to 61 more workers, which makes 43 to 63 in all.\n"
