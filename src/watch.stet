// Follows a family for a while, on a schedule.
import sockets
import ./ages { Programs }
import ./census
import ./hidden
import ./naming { Who }
import ./process { Stat }
import ./procfs
import ./recording { Ending, Recording, Sample, WarmUp }
import ./trend
import ./units { Pid, WorkerCount }

pub data Schedule { length: Duration, interval: Duration, warm_up: WarmUp }

pub data NoSuchParent { pid: Pid }

NoSuchParent is Shown {
  fn text(self) -> LogLine { "no running process has the pid {@pid}" }
}

pub data NotAProcess { thread: Pid, owner: Pid }

NotAProcess is Shown {
  fn text(self) -> LogLine { "{@thread} is a thread of process {@owner}" }
}

// A signal ends the census after the sample in hand, and keeps what it has seen.
pub fn follow(
  pid: Pid,
  schedule: Schedule,
  services: [Who],
  wanted_workers: WorkerCount?,
) -> Recording {
  parent = procfs.stat(pid) else fail NoSuchParent { pid }
  if procfs.process_of(pid) is some(owner) and owner != pid {
    fail NotAProcess { thread: pid, owner }
  }

  var samples = List<Sample>()
  ending = sockets.receive_signals(
    [:int, :term, :hup],
    signals => take_samples(parent, schedule, services, signals, edit samples),
  )
  if samples.is_empty() { fail NoSuchParent { pid } }
  hidden.identify(edit samples)
  Recording { ending, warm_up_ms: schedule.warm_up, services, wanted_workers, samples }
}

fn take_samples(
  parent: Stat,
  schedule: Schedule,
  services: [Who],
  signals: sockets.SignalQueue,
  edit samples: List<Sample>,
) -> Ending {
  began = Clock.monotonic()
  var programs = Programs.new()
  loop {
    now = Clock.monotonic()
    sample = census.take_sample(parent, now - began, services, edit programs)
    samples.push(sample else return :parent_exited)

    // A family that's slow to read still gets enough samples to be judged by.
    if now - began >= schedule.length and samples.size >= trend.min_readings { return :finished }

    // A late sample puts off the next one. A burst to catch up would make any family look flat.
    pause = max(now + schedule.interval - Clock.monotonic(), 0s)
    if signals.next(wait: pause) is not none { return :interrupted }
  }
}
