// What must never happen when a family's memory is divided. Each slice counts as a segment here.
part of accounts

// The members' own pages and each object's whole cost are paid for. Nothing is paid for twice
// either, if each object's users all map it from the same place.
spec fn pays_each_page_once(accounts: Accounts, members: [Holder]) -> Bool {
  objects = objects_in(members)
  paid = accounts.charges.sum(charge => charge.private) + accounts.files + accounts.segments
  used = members.sum(member => member.footprint.own)
    + objects.sum(object => whole_cost(views_of(members, object)))
  if every object in objects { is_aligned(views_of(members, object)) } {
    paid == used
  } else {
    paid >= used
  }
}

// A member pays nothing for what it uses together with others, or for what it doesn't map. For any
// other object it pays at most what that costs.
spec fn charges_nothing_shared(charge: Charge, members: [Holder], at: Size) -> Bool {
  at < members.size
    and charge.private
      <= members[at].footprint.own
        + objects_in(members).sum(object => most_for(at, object, members))
}

spec fn most_for(at: Size, object: Text, members: [Holder]) -> Int {
  view = members.get(at)?.footprint.regions.get(object) else return 0
  if is_used_together(view, object, members) { 0 } else { whole_cost(views_of(members, object)) }
}

// Two members map it from this place, and if it's a segment, two workers have touched it.
spec fn is_used_together(view: Region, object: Text, members: [Holder]) -> Bool {
  views_of(members, object).count(other => other.offset == view.offset) > 1
    and (not owners.is_segment(members, object)
      or members.count(member => owners.is_worker_using(member, object)) > 1)
}

// A worker pays for its own pages and for the whole of each of its buffers, in memory or in swap.
spec fn charges_own_buffers(charge: Charge, members: [Holder], at: Size) -> Bool {
  at < members.size
    and charge.private
      >= members[at].footprint.own
        + objects_in(members).sum(object => least_for(at, object, members))
}

spec fn least_for(at: Size, object: Text, members: [Holder]) -> Int {
  if is_buffer_of(members, at, object) { whole_cost(views_of(members, object)) } else { 0 }
}

// It's the segment's only worker, and the segment can't be a common one that it was first to use.
spec fn is_buffer_of(members: [Holder], at: Size, object: Text) -> Bool {
  owners.is_sole_user(members, at, object)
    and (not owners.looks_common(members, object) or owners.has_other_sole_user(members, at))
}

// A worker pays for all that it sees in its slice of a segment, whoever else maps the whole.
spec fn charges_slices(charge: Charge, family: [Holder], at: Size) -> Bool {
  at < family.size and every object, view in family[at].footprint.regions {
    if slices.is_sliced(family, at, object) {
      charge.private
        >= family[at].footprint.own + slices.seen_apart(view.windows, family, at, object)
    }
  }
}

spec fn is_aligned(views: [Region]) -> Bool {
  every view in views { view.offset == views[0].offset }
}
