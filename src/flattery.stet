// Nothing flatters the forecast. Each rule here compares the answers for two recordings.
part of forecast

// Adding any number of newborns and gaps to a recording gets no number where there was none, and
// raises neither end. They may appear in any samples, in any order, and at any size.
pub proof fn newborns_and_gaps_never_help(
  samples: [Sample],
  with_extras: [Sample],
  extras: [Identity],
  budget: Kib,
  warm_up: Duration,
) {
  require samples.size > 0, with_extras.size == samples.size
  require every at, sample in samples {
    sample.workers == leaving_out(with_extras[at].workers, extras)
      and pays_as_much_once(with_extras[at], sample)
  }

  require evidence.parent_readings(with_extras, warm_up)
    == evidence.parent_readings(samples, warm_up)
  require every who in extras {
    not evidence.is_grown(evidence.sightings(evidence.all_sightings(with_extras), who), warm_up)
  }

  claim if of(with_extras, budget, warm_up).answer is :steady(found) {
    of(samples, budget, warm_up).answer is :steady(without) and is_no_better(found, without)
  }

  spec (after, before) = (of(with_extras, budget, warm_up), of(samples, budget, warm_up))
  if after.answer is :steady(_) {
    spec kept = others_than(after.workers, extras)
    same_tracks(samples, with_extras, extras, before.workers, after.workers, warm_up)
    prove every worker in after.workers {
      if extras.has((worker.track.pid, worker.track.started)) { worker.standing is not :settled }
    }

    prove every at, worker in before.workers {
      (worker.standing is :settled) == (kept[at].standing is :settled)
    }

    prove every worker in before.workers {
      after.workers.any(
        other => other.track == worker.track
          and (other.standing is :settled) == (worker.standing is :settled)
      )
    }

    prove every other in after.workers {
      if other.standing is :settled {
        before.workers.any(worker => other.track == worker.track and worker.standing is :settled)
      }
    }

    prove every worker in before.workers {
      if history.is_largest_settled(worker, before.workers) {
        any other in after.workers {
          history.is_largest_settled(other, after.workers) and other.track.peak == worker.track.peak
        }
      }
    }

    prove every worker in before.workers { worker.standing is not :climbing }
    prove before.answer is :steady(_)
    extras_add_to_costs(after.workers, extras, cautious_cost(before.workers))
    extras_add_to_costs(after.workers, extras, hopeful_cost(before.workers))
    larger_workers_cost_more(before.workers, kept, cautious_cost(before.workers))
    larger_workers_cost_more(before.workers, kept, hopeful_cost(before.workers))
    higher_costs_never_help(samples, before.workers, with_extras, after.workers, budget)
  }
}

spec fn is_no_better(found: Range, other: Range) -> Bool {
  found.cautious.more <= other.cautious.more and found.hopeful.more <= other.hopeful.more
}

// That's with its segments as they were seen, and with them full.
spec fn pays_as_much_once(sample: Sample, other: Sample) -> Bool {
  paid_once(sample) >= paid_once(other)
    and paid_once(sample) + sample.shared.unfilled_kib
      >= paid_once(other) + other.shared.unfilled_kib
}

spec fn leaving_out(members: [Member], extras: [Identity]) -> [Member] {
  members.filter(member => not extras.has((member.pid, member.started)))
}
