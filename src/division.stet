// How a family's memory has to be divided, one file or segment at a time. Only claims use these,
// and they keep no pool and no running totals, as the code does.
part of accounts

// Each member pays for its own pages and its part of each object, and the family for what's left.
spec fn is_division_of(
  accounts: Accounts,
  members: [Holder],
  segment_owners: Map<Text, Size>,
) -> Bool {
  objects = objects_in(members)
  accounts.charges.size == members.size
    and (every at, charge in accounts.charges {
      charge.private
          == members[at].footprint.own
            + objects.sum(object => part_for(at, object, members, segment_owners))
        and charge.swapped
          == members[at].footprint.swapped
            + objects.sum(object => swap_for(at, object, members, segment_owners))
    })
    and accounts.segments == objects.sum(object => if owners.is_segment(members, object) {
      part_once(object, members, segment_owners)
    } else {
      0
    })
    and accounts.files == objects.sum(object => if owners.is_segment(members, object) {
      0
    } else {
      part_once(object, members, segment_owners)
    })
    and accounts.unfilled == objects.sum(object => room_to_fill(object, members, segment_owners))
}

// What a fork left shared is paid for once: as the members' shares add up, or in full as one of
// them has it if that's more. So is the most of it that one of them could have in swap.
spec fn covers_inherited(accounts: Accounts, members: [Holder]) -> Bool {
  shares = members.sum(member => member.footprint.inherited_share)
  accounts.inherited >= shares
    and (every member in members {
      accounts.inherited >= member.footprint.inherited_seen
        and accounts.inherited_swap >= member.footprint.most_shared_swap()
    })
    and (accounts.inherited == shares
      or members.any(member => accounts.inherited == member.footprint.inherited_seen))
    and (accounts.inherited_swap == 0
      or members.any(member => accounts.inherited_swap == member.footprint.most_shared_swap()))
}

spec fn objects_in(members: [Holder]) -> [Text] {
  claim result.all_distinct(object => object)
  claim every object: Text {
    result.has(object) == members.any(member => member.footprint.regions.has(object))
  }

  last = members.last() else return []
  earlier = objects_in(members[..members.size - 1])
  earlier + last.footprint.regions.entry_list()
    .map(entry => entry.key)
    .filter(object => not earlier.has(object))
}

spec fn views_of(members: [Holder], object: Text) -> [Region] {
  members.flat_map(member => if member.footprint.regions.get(object) is some(view) {
    [view]
  } else {
    []
  })
}

// What an object costs with each of its pages counted once, in memory or in swap.
spec fn whole_cost(views: [Region]) -> Int {
  views.sum(view => view.lone)
    + tally.most(views.map(view => Int(view.swapped)))
    + max(views.sum(view => view.share), tally.most(views.map(view => Int(view.seen))))
}

// No other member maps the object from the same place.
spec fn is_alone(view: Region, views: [Region]) -> Bool {
  views.count(other => other.offset == view.offset) == 1
}

spec fn part_for(at: Int, object: Text, members: [Holder], segment_owners: Map<Text, Size>) -> Int {
  views = views_of(members, object)
  if segment_owners.get(object) is some(worker) {
    return if worker == at { whole_cost(views) } else { 0 }
  }

  view = members.get(at)?.footprint.regions.get(object) else return 0
  if is_alone(view, views) { view.lone + view.share + swap_share(view) } else { 0 }
}

spec fn swap_for(at: Int, object: Text, members: [Holder], segment_owners: Map<Text, Size>) -> Int {
  views = views_of(members, object)
  if segment_owners.get(object) is some(worker) {
    return if worker == at { tally.most(views.map(view => Int(view.swapped))) } else { 0 }
  }

  view = members.get(at)?.footprint.regions.get(object) else return 0
  if is_alone(view, views) { swap_share(view) } else { 0 }
}

spec fn part_once(object: Text, members: [Holder], segment_owners: Map<Text, Size>) -> Int {
  if segment_owners.has(object) { 0 } else { whole_cost(left_over(views_of(members, object))) }
}

spec fn room_to_fill(object: Text, members: [Holder], segment_owners: Map<Text, Size>) -> Int {
  if segment_owners.has(object) or not owners.is_segment(members, object) { return 0 }
  views = left_over(views_of(members, object))
  max(tally.most(views.map(view => Int(view.size))) - whole_cost(views), 0)
}

// Of a view that's alone, only the part that others pay for today is left for the family.
spec fn left_over(views: [Region]) -> [Region] {
  views.map(view => if is_alone(view, views) { others_part(view) } else { view })
}

spec fn others_part(view: Region) -> Region {
  Region {
    backing: view.backing,
    offset: view.offset,
    seen: max(view.seen - view.share, 0),
    swapped: min(view.others_swap, view.swapped),
  }
}

spec fn swap_share(view: Region) -> Int { max(view.swapped - view.others_swap, 0) }
