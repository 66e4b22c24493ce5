// Works out what the family pays once for its services. Every amount is in KiB.
import ./history { Child }
import ./recording { Identity, Member, Sample }
import ./units { Total }

data Service { name: Text, peak: Size }

type Services = Map<Identity, Service>

// What's paid for the services of each name.
type Bills = Map<Text, Total>

// A job that has gone may come back, so it's still paid for. But one that has taken the place of
// another of its name isn't paid for again.
pub fn cost(samples: [Sample], children: [Child], fills_buffers: Bool) -> Total {
  services = services_among(children, fills_buffers)
  largest_bills(samples, services).values().sum()
}

fn services_among(children: [Child], fills_buffers: Bool) -> Services {
  var services = Services()
  for child in children {
    if not child.is_service() { continue }
    track = child.track
    peak = if fills_buffers { track.full_peak } else { Size(track.peak) }
    services[(track.pid, track.started)] = Service { name: track.name, peak }
  }

  services
}

fn largest_bills(samples: [Sample], services: Services) -> Bills {
  var largest = Bills()
  for sample in samples { raise(edit largest, bills_for(sample.workers, services)) }
  largest
}

fn raise(edit largest: Bills, bills: Bills) {
  for name, bill in bills { largest[name] = max(largest.get(name) else 0, bill) }
}

fn bills_for(members: [Member], services: Services) -> Bills {
  var bills = Bills()
  for member in members {
    service = services.get((member.pid, member.started)) else continue
    bills.get_or_insert(service.name, 0) += service.peak
  }

  bills
}
