// Works out what the family pays once for its services. Every amount is in KiB.
part proofs/services

import ./evidence
import ./history { Child }
import ./naming { Who }
import ./recording { Identity, Member, Sample }
import ./units { Total }

// At their peaks, and at their peaks with their buffers full.
pub data Cost { as_seen: Total, full: Total }

data Service { name: Text, peak: Size }

type Services = Map<Identity, Service>

// What's paid for the services of each name.
type Bills = Map<Text, Total>

pub fn cost(samples: [Sample], children: [Child]) -> Cost {
  Cost {
    as_seen: total(samples, children, fills_buffers: false),
    full: total(samples, children, fills_buffers: true),
  }
}

// A job that has gone may come back, so it's still paid for. But one that has taken the place of
// another of its name isn't paid for again.
fn total(samples: [Sample], children: [Child], fills_buffers: Bool) -> Total {
  services = services_among(children, fills_buffers)
  largest_bills(samples, services).values().sum()
}

fn services_among(children: [Child], fills_buffers: Bool) -> Services {
  claim are_services_among(result, children, fills_buffers)

  var services = Services()
  for child in children {
    if not child.is_service { continue }
    track = child.track
    peak = if fills_buffers { track.full_peak } else { Size(track.peak) }
    services[(track.pid, track.started)] = Service { name: track.name, peak }
  }

  services
}

fn largest_bills(samples: [Sample], services: Services) -> Bills {
  claim every name: Text {
    (result.get(name) else 0) == largest_bill(samples, services, name)
  }

  var largest = Bills()
  for sample in samples { raise(edit largest, bills_for(sample.workers, services)) }

  largest
}

fn raise(edit largest: Bills, bills: Bills) {
  claim every name: Text {
    (largest.get(name) else 0) == max((old largest).get(name) else 0, bills.get(name) else 0)
  }

  for name, bill in bills { largest[name] = max(largest.get(name) else 0, bill) }
}

fn bills_for(members: [Member], services: Services) -> Bills {
  claim every name: Text {
    (result.get(name) else 0) == bill_for(members, services, name)
  }

  var bills = Bills()
  for at, member in members {
    invariant every name: Text {
      (bills.get(name) else 0) == bill_for(members[..at], services, name)
    }

    service = services.get((member.pid, member.started)) else continue
    bills.get_or_insert(service.name, 0) += service.peak
  }

  bills
}
