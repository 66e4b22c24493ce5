// The command line, and the exit codes.
import cli
import io
import json
import settings
import ./forecast
import ./naming { Who }
import ./recording { Recording, default_warm_up }
import ./report
import ./units { Kib, Pid, WorkerCount }
import ./watch { Schedule }

// Measures a family of worker processes, and says how many more fit in a memory budget.
type Command =
  | watch(pid: Pid, WatchOptions)          // follow the family of this parent through /proc
  | replay(file: cli.File, ReplayOptions)  // reconsider saved samples under another budget

data WatchOptions {
  budget: Budget,                     // memory for the whole family, such as 512M or 8G
  warm_up: WarmUp = default_warm_up,  // how old a worker must be before its readings count
  length: Interval = 60s,             // how long to watch
  interval: Interval = 2s,            // the time between samples
  save: cli.File?,                    // save the samples here
  services: List<Who>,                // the name or pid of a child that isn't a worker
  workers: WorkerCount?,              // also say what budget this many workers in all need
}

data ReplayOptions {
  budget: Budget,         // memory for the whole family, such as 512M or 8G
  warm_up: WarmUp?,       // use this warm-up in place of the saved one
  services: List<Who>,    // use these services in place of the saved ones
  workers: WorkerCount?,  // say what budget this many workers need, and not the saved count
}

// Unlike a recording's, it's written with its unit.
type WarmUp = Duration where it >= 0s, "can't be negative"

type Interval = Duration where it > 0s, "must be more than 0s"
type Budget { kib: Kib }

Command is cli.Cli

WatchOptions is cli.Cli {
  budget as "--budget SIZE",
  length as "--for TIME",
  interval as "--every TIME",
  warm_up as "--warm-up TIME",
  services as "--service WHO",
  workers as "--workers N"
}

ReplayOptions is cli.Cli { services as "--service WHO", workers as "--workers N" }

Budget is Shown {
  fn text(self) -> Text { "{@kib}KiB" }
}

Budget is FromText {
  misfit = "must be a size from 1K to 1P, such as 512M or 8G"

  fn read(text: Str) -> Budget? {
    kib = try Kib.of((try settings.SizeBase.binary.parse_size(text)) / 1024)
    if kib == 0 { none } else { Budget { kib } }
  }
}

const exit_failed: u8 = 1
const exit_no_answer: u8 = 3

fn main() -> u8 {
  command = cli.read<Command>("room") catch e { return cli.report(e) }
  run(command) catch e { io.report(exit_failed, "room: {e}") }
}

fn run(command: Command) -> u8 {
  match command {
    :watch(pid, options) => run_watch(pid, options, options.save?.path())
    :replay(file, options) => run_replay(file.path(), options)
  }
}

fn run_watch(pid: Pid, options: WatchOptions, save_to: Path?) -> u8 {
  schedule = Schedule {
    length: options.length,
    interval: options.interval,
    warm_up: options.warm_up,
  }

  path = save_to else return print_forecast(
    watch.follow(pid, schedule, options.services, options.workers),
    options.budget,
    options.services,
  )

  // The save begins before the census, so that a wrong path is found at once and not an hour
  // later. The file itself is replaced only at the end.
  var recorded: Recording? = none
  io.save_with(path, add => {
    seen = watch.follow(pid, schedule, options.services, options.workers)
    recorded = seen
    add("{seen.encode()}\n")
  }) catch e {
    if recorded is some(unsaved) {
      _ = print_forecast(unsaved, options.budget, options.services)
    }

    fail e
  }

  print_forecast(recorded else panic("the save ran the census"), options.budget, options.services)
}

fn run_replay(path: Path, options: ReplayOptions) -> u8 {
  var recorded = recording.decode(io.read(path)) catch json.Error(e) {
    return io.report(exit_failed, "room: {path} isn't a file of saved samples: {e}")
  }

  recorded.warm_up_ms = options.warm_up else recorded.warm_up_ms
  recorded.wanted_workers = options.workers else recorded.wanted_workers
  named = if options.services.is_empty() { recorded.services } else { options.services }
  print_forecast(recorded, options.budget, named)
}

fn print_forecast(recorded: Recording, budget: Budget, named: [Who]) -> u8 {
  found = forecast.of(recorded.samples, budget.kib, recorded.warm_up_ms, named)
  io.write_stdout(report.text(recorded, found, budget.kib, named))
  if found.answer is :steady(_) { 0 } else { exit_no_answer }
}
