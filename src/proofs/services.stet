// Ties the services' cost to the samples, and shows that it covers them and never falls.
part of services

spec fn bill_for(members: [Member], services: Services, name: Text) -> Int {
  members.sum(
    member => if services.get((member.pid, member.started)) is some(service)
        and service.name == name {
      Int(service.peak)
    } else {
      0
    }
  )
}

spec fn largest_bill(samples: [Sample], services: Services, name: Text) -> Int {
  last = samples.last() else return 0
  max(
    largest_bill(samples[..samples.size - 1], services, name),
    bill_for(last.workers, services, name),
  )
}

spec fn are_services_among(services: Services, children: [Child], fills_buffers: Bool) -> Bool {
  (every child in children {
    if child.is_service { services.has((child.track.pid, child.track.started)) }
  })
    and every who, service in services {
      any child in children {
        child.is_service
          and (child.track.pid, child.track.started) == who
          and service.name == child.track.name
          and service.peak
            == if fills_buffers { child.track.full_peak } else { Size(child.track.peak) }
      }
    }
}

pub spec fn are_children_of(
  children: [Child],
  samples: [Sample],
  warm_up: Duration,
  named: [Who],
) -> Bool {
  history.are_tracks_of(children.map(child => child.track), samples, warm_up)
    and every child in children { child.is_service == child.track.is_among(named) }
}

spec fn tells_of(
  services: Services,
  member: Member,
  seen: [Member],
  named: [Who],
  fills: Bool,
) -> Bool {
  if services.get((member.pid, member.started)) is some(service) {
    evidence.is_called(seen, member, service.name)
      and service.peak == evidence.service_peak(seen, member, named, fills)
  } else {
    evidence.service_peak(seen, member, named, fills) == 0
  }
}

proof fn services_tell(
  services: Services,
  children: [Child],
  samples: [Sample],
  warm_up: Duration,
  named: [Who],
  fills: Bool,
  member: Member,
) {
  require are_children_of(children, samples, warm_up, named)
  require are_services_among(services, children, fills)
  require evidence.all_sightings(samples).has(member)

  spec seen = evidence.all_sightings(samples)
  claim tells_of(services, member, seen, named, fills)

  spec who = (member.pid, member.started)
  prove every at, child in children {
    evidence.roster(seen)[at] == (child.track.pid, child.track.started)
      and history.follows(child.track, evidence.sightings(seen, evidence.roster(seen)[at]), warm_up)
  }

  prove any child in children { (child.track.pid, child.track.started) == who }
}

proof fn bills_tell(
  services: Services,
  samples: [Sample],
  seen: [Member],
  name: Text,
  named: [Who],
  fills: Bool,
) {
  require every sample in samples {
    every member in sample.workers { tells_of(services, member, seen, named, fills) }
  }

  claim largest_bill(samples, services, name)
    == evidence.largest_bill(seen, samples, name, named, fills)

  if samples.size > 0 {
    bills_tell(services, samples[..samples.size - 1], seen, name, named, fills)
  }
}

pub proof fn total_is_from_samples(
  children: [Child],
  samples: [Sample],
  warm_up: Duration,
  named: [Who],
  fills: Bool,
) {
  require are_children_of(children, samples, warm_up, named)

  claim total(samples, children, fills) == evidence.service_cost(samples, named, fills)

  spec seen = evidence.all_sightings(samples)
  spec services = services_among(children, fills)
  spec bills = largest_bills(samples, services)
  prove every member in seen { tells_of(services, member, seen, named, fills) } by {
    services_tell(services, children, samples, warm_up, named, fills, member)
  }

  prove every name: Text {
    (bills.get(name) else 0) == evidence.largest_bill(seen, samples, name, named, fills)
  } by {
    bills_tell(services, samples, seen, name, named, fills)
  }

  bills_add_up(bills, samples, named, fills)
}

proof fn bills_add_up(bills: Bills, samples: [Sample], named: [Who], fills: Bool) {
  require every name: Text {
    (bills.get(name) else 0)
      == evidence.largest_bill(evidence.all_sightings(samples), samples, name, named, fills)
  }

  claim bills.values().sum() == evidence.service_cost(samples, named, fills)

  spec seen = evidence.all_sightings(samples)
  spec keys = bills.entry_list().map(entry => entry.key)
  sum_within(
    keys,
    evidence.names(seen),
    name => evidence.largest_bill(seen, samples, name, named, fills),
  )
  sum_within(
    evidence.names(seen),
    keys,
    name => evidence.largest_bill(seen, samples, name, named, fills),
  )
}

proof fn sum_within(names: [Text], others: [Text], amount: fn(Text) -> Int) {
  require names.all_distinct(name => name)
  require every name in names { amount(name) == 0 or others.has(name) }
  require every name in others { amount(name) >= 0 }

  claim names.sum(amount) <= others.sum(amount)

  if names.size > 0 {
    if others.find(names[names.size - 1]) is some(at) {
      sum_within(names[..names.size - 1], others.without(at), amount)
    } else {
      sum_within(names[..names.size - 1], others, amount)
    }
  }
}

// No service of any sample is left out.
pub proof fn cost_covers_sample(samples: [Sample], sample: Sample, named: [Who], fills: Bool) {
  require samples.has(sample)

  spec seen = evidence.all_sightings(samples)
  claim evidence.service_peaks(seen, sample.workers, named, fills)
    <= evidence.service_cost(samples, named, fills)

  bills_cover_members(seen, sample.workers, named, fills)
}

proof fn bills_cover_members(seen: [Member], members: [Member], named: [Who], fills: Bool) {
  spec names = evidence.names(seen)
  claim evidence.service_peaks(seen, members, named, fills)
    <= names.sum(name => evidence.bill(seen, members, name, named, fills))

  if members.size > 0 {
    spec (earlier, last) = (members[..members.size - 1], members[members.size - 1])
    bills_cover_members(seen, earlier, named, fills)
    prove every name in names {
      evidence.bill(seen, members, name, named, fills)
        == evidence.bill(seen, earlier, name, named, fills)
          + evidence.billed_as(seen, last, name, named, fills)
    }

    if evidence.sightings(seen, (last.pid, last.started)).last() is some(latest) {
      prove names.has(latest.name)
    }
  }
}

pub proof fn larger_bills_cost_more(
  samples: [Sample],
  others: [Sample],
  named: [Who],
  fills: Bool,
  others_fill: Bool,
) {
  require samples.size == others.size
  require every name: Text {
    every at, sample in samples {
      evidence.bill(evidence.all_sightings(samples), sample.workers, name, named, fills)
        <= evidence.bill(
          evidence.all_sightings(others),
          others[at].workers,
          name,
          named,
          others_fill,
        )
    }
  }

  claim evidence.service_cost(samples, named, fills)
    <= evidence.service_cost(others, named, others_fill)

  spec (seen, more) = (evidence.all_sightings(samples), evidence.all_sightings(others))
  sum_le(
    evidence.names(seen),
    name => evidence.largest_bill(seen, samples, name, named, fills),
    name => evidence.largest_bill(more, others, name, named, others_fill),
  )
  sum_within(
    evidence.names(seen),
    evidence.names(more),
    name => evidence.largest_bill(more, others, name, named, others_fill),
  )
}

pub proof fn full_buffers_cost_more(samples: [Sample], named: [Who]) {
  claim evidence.service_cost(samples, named, false) <= evidence.service_cost(samples, named, true)

  spec seen = evidence.all_sightings(samples)
  prove every name: Text {
    every sample in samples {
      evidence.bill(seen, sample.workers, name, named, false)
        <= evidence.bill(seen, sample.workers, name, named, true)
    }
  }
}
