// The lemmas that carry the forecast's claims from the workers' figures back to the samples.
part of forecast

proof fn figures_are_from_samples(workers: [Worker], samples: [Sample], warm_up: Duration) {
  require history.are_tracks_of(workers.map(worker => worker.track), samples, warm_up)

  claim running_count(workers) == evidence.running_count(samples)
  claim every member in evidence.all_sightings(samples) {
    any worker in workers { member.private_kib <= worker.track.peak }
  }

  spec peaks = evidence.grown_peaks(samples, warm_up)
  spec is_steady = every worker in workers {
    (worker.standing is :settled)
      == (not worker.track.has_gap and worker.track.warm_readings.size >= 5)
  }

  claim if is_steady {
    settled_count(workers) == peaks.size and settled_total(workers) == peaks.sum()
  }

  spec seen = evidence.all_sightings(samples)
  spec roster = evidence.roster(seen)
  prove roster.size == workers.size
  prove every at, worker in workers {
    roster[at] == (worker.track.pid, worker.track.started)
      and history.follows(worker.track, evidence.sightings(seen, roster[at]), warm_up)
  }

  prove every at, worker in workers {
    worker.track.peak == evidence.peak(evidence.sightings(seen, roster[at]))
      and (not worker.track.has_gap and worker.track.warm_readings.size >= 5)
        == evidence.is_grown(evidence.sightings(seen, roster[at]), warm_up)
  }

  prove every member in seen {
    any worker in workers { member.private_kib <= worker.track.peak }
  } by {
    prove evidence.sightings(seen, (member.pid, member.started)).has(member)
    if roster.find((member.pid, member.started)) is some(at) {
      prove member.private_kib <= workers[at].track.peak
    }
  }

  if is_steady { settled_are_grown(workers, roster, seen, warm_up) }
}

proof fn settled_are_grown(
  workers: [Worker],
  roster: [Identity],
  seen: [Member],
  warm_up: Duration,
) {
  require roster.size == workers.size
  require every at, worker in workers {
    worker.track.peak == evidence.peak(evidence.sightings(seen, roster[at]))
      and (worker.standing is :settled)
        == evidence.is_grown(evidence.sightings(seen, roster[at]), warm_up)
  }

  spec peaks = roster
    .filter(who => evidence.is_grown(evidence.sightings(seen, who), warm_up))
    .map(who => Int(evidence.peak(evidence.sightings(seen, who))))
  claim settled_count(workers) == peaks.size and settled_total(workers) == peaks.sum()

  if workers.size > 0 {
    settled_are_grown(workers[..workers.size - 1], roster[..workers.size - 1], seen, warm_up)
  }
}
