// Follows the pool as it fills and is paid for, and ties it to each object's views.
part of accounts

spec fn are_users_of(users: Users, members: [Holder]) -> Bool {
  every key: (Text, Size) {
    (users.get(key) else 0)
      == members.count(member => member.footprint.regions.get(key.0)?.offset == key.1)
  }
}

spec fn keeps(object: Text, view: Region, users: Users, segment_owners: Map<Text, Size>) -> Bool {
  users.get((object, view.offset)) == 1 and not segment_owners.has(object)
}

spec fn pooled_part(
  object: Text,
  view: Region,
  users: Users,
  segment_owners: Map<Text, Size>,
) -> Region {
  if keeps(object, view, users, segment_owners) { others_part(view) } else { view }
}

spec fn kept_cost(
  object: Text,
  view: Region,
  users: Users,
  segment_owners: Map<Text, Size>,
) -> Int {
  if keeps(object, view, users, segment_owners) {
    view.lone + view.share + swap_share(view)
  } else {
    0
  }
}

spec fn kept_swap(
  object: Text,
  view: Region,
  users: Users,
  segment_owners: Map<Text, Size>,
) -> Int {
  if keeps(object, view, users, segment_owners) { swap_share(view) } else { 0 }
}

spec fn is_kept_by(
  charge: Charge,
  member: Footprint,
  users: Users,
  segment_owners: Map<Text, Size>,
) -> Bool {
  entries = member.regions.entry_list()
  charge.private
      == member.own + entries.sum(entry => kept_cost(entry.key, entry.value, users, segment_owners))
    and charge.swapped
      == member.swapped
        + entries.sum(entry => kept_swap(entry.key, entry.value, users, segment_owners))
}

spec fn has_pooled(
  pool: Map<Text, Region>,
  before: Map<Text, Region>,
  member: Footprint,
  users: Users,
  segment_owners: Map<Text, Size>,
) -> Bool {
  every object: Text {
    if member.regions.get(object) is some(view) {
      pool.get(object) is some(merged)
        and tally.is_merge_of(
          merged,
          before.get(object),
          pooled_part(object, view, users, segment_owners),
        )
    } else {
      pool.get(object) == before.get(object)
    }
  }
}

spec fn pooled_views(
  members: [Holder],
  object: Text,
  users: Users,
  segment_owners: Map<Text, Size>,
) -> [Region] {
  views_of(members, object).map(view => pooled_part(object, view, users, segment_owners))
}

spec fn is_pool_of(
  pool: Map<Text, Region>,
  members: [Holder],
  users: Users,
  segment_owners: Map<Text, Size>,
) -> Bool {
  every object: Text {
    tally.sums_up(pool.get(object), pooled_views(members, object, users, segment_owners))
  }
}

proof fn one_more_member(
  before: Map<Text, Region>,
  pool: Map<Text, Region>,
  done: [Holder],
  member: Holder,
  users: Users,
  segment_owners: Map<Text, Size>,
) {
  require is_pool_of(before, done, users, segment_owners),
    has_pooled(pool, before, member.footprint, users, segment_owners)

  claim is_pool_of(pool, done + [member], users, segment_owners)

  prove every object: Text {
    tally.sums_up(pool.get(object), pooled_views(done + [member], object, users, segment_owners))
  } by {
    spec earlier = pooled_views(done, object, users, segment_owners)
    prove tally.sums_up(before.get(object), earlier)
    if member.footprint.regions.get(object) is some(view) {
      prove views_of(done + [member], object) == views_of(done, object) + [view]
      prove pooled_views(done + [member], object, users, segment_owners)
        == earlier + [pooled_part(object, view, users, segment_owners)]
      prove tally.sums_up(
        pool.get(object),
        earlier + [pooled_part(object, view, users, segment_owners)],
      )
    } else {
      prove views_of(done + [member], object) == views_of(done, object)
    }
  }
}

spec fn cost_of(region: Region) -> Int {
  region.lone + region.swapped + max(region.share, region.seen)
}

spec fn owned_cost(at: Int, object: Text, region: Region, segment_owners: Map<Text, Size>) -> Int {
  if segment_owners.get(object) is some(worker) and worker == at { cost_of(region) } else { 0 }
}

spec fn owned_swap(at: Int, object: Text, region: Region, segment_owners: Map<Text, Size>) -> Int {
  if segment_owners.get(object) is some(worker) and worker == at { region.swapped } else { 0 }
}

spec fn segment_cost(object: Text, region: Region, segment_owners: Map<Text, Size>) -> Int {
  if not segment_owners.has(object) and region.backing is :segment { cost_of(region) } else { 0 }
}

spec fn file_cost(object: Text, region: Region, segment_owners: Map<Text, Size>) -> Int {
  if not segment_owners.has(object) and region.backing is not :segment {
    cost_of(region)
  } else {
    0
  }
}

spec fn unfilled_part(object: Text, region: Region, segment_owners: Map<Text, Size>) -> Int {
  if not segment_owners.has(object) and region.backing is :segment {
    max(region.size - cost_of(region), 0)
  } else {
    0
  }
}

spec fn has_paid_for(
  accounts: Accounts,
  kept: [Charge],
  pool: [MapEntry<Text, Region>],
  segment_owners: Map<Text, Size>,
) -> Bool {
  accounts.charges.size == kept.size
    and (every at, charge in accounts.charges {
      charge.private
          == kept[at].private
            + pool.sum(entry => owned_cost(at, entry.key, entry.value, segment_owners))
        and charge.swapped
          == kept[at].swapped
            + pool.sum(entry => owned_swap(at, entry.key, entry.value, segment_owners))
    })
    and accounts.segments == pool.sum(entry => segment_cost(entry.key, entry.value, segment_owners))
    and accounts.files == pool.sum(entry => file_cost(entry.key, entry.value, segment_owners))
    and accounts.unfilled
      == pool.sum(entry => unfilled_part(entry.key, entry.value, segment_owners))
}

// A sum over some regions can be taken over any list of names that has each of theirs once.
proof fn sum_by_names(
  entries: [MapEntry<Text, Region>],
  objects: [Text],
  of_entry: fn(MapEntry<Text, Region>) -> Int,
  of_object: fn(Text) -> Int,
) {
  require entries.all_distinct(entry => entry.key), objects.all_distinct(object => object)
  require every entry in entries {
    objects.has(entry.key) and of_entry(entry) == of_object(entry.key)
  }

  require every object in objects {
    of_object(object) == 0 or any entry in entries { entry.key == object }
  }

  decreases entries.size

  claim entries.sum(of_entry) == objects.sum(of_object)

  if entries.last() is some(last) and objects.find(last.key) is some(at) {
    sum_by_names(entries[..entries.size - 1], objects.without(at), of_entry, of_object)
  }
}

proof fn views_tell(members: [Holder], object: Text, offset: Size) {
  spec views = views_of(members, object)
  claim views.count(view => view.offset == offset)
    == members.count(member => member.footprint.regions.get(object)?.offset == offset)
  claim (views.size > 0) == members.any(member => member.footprint.regions.has(object))
  claim views.any(view => view.backing is :segment) == owners.is_segment(members, object)

  if members.size > 0 { views_tell(members[..members.size - 1], object, offset) }
}

// What the pool holds of an object is what the rules say of it.
spec fn agrees(
  object: Text,
  pool: Map<Text, Region>,
  members: [Holder],
  segment_owners: Map<Text, Size>,
) -> Bool {
  views = views_of(members, object)
  region = pool.get(object) else return not objects_in(members).has(object)
  objects_in(members).has(object)
    and (region.backing is :segment) == owners.is_segment(members, object)
    and if segment_owners.has(object) {
      cost_of(region) == whole_cost(views)
        and region.swapped == tally.most(views.map(view => Int(view.swapped)))
    } else {
      cost_of(region) == whole_cost(left_over(views))
        and region.size == tally.most(left_over(views).map(view => Int(view.size)))
    }
}

proof fn pool_agrees(
  object: Text,
  pool: Map<Text, Region>,
  members: [Holder],
  users: Users,
  segment_owners: Map<Text, Size>,
) {
  require are_users_of(users, members), is_pool_of(pool, members, users, segment_owners)

  claim agrees(object, pool, members, segment_owners)

  spec views = views_of(members, object)
  spec pooled = pooled_views(members, object, users, segment_owners)
  views_tell(members, object, 0)
  prove tally.sums_up(pool.get(object), pooled)
  prove every view in views {
    (users.get((object, view.offset)) == 1) == is_alone(view, views)
  } by {
    views_tell(members, object, view.offset)
  }

  prove pooled.size == views.size and every at, view in views { pooled[at].backing == view.backing }
  prove pooled.any(view => view.backing is :segment) == views.any(view => view.backing is :segment)
  prove pooled == if segment_owners.has(object) { views } else { left_over(views) }
}

proof fn pool_is_paid(
  accounts: Accounts,
  kept: [Charge],
  pool: Map<Text, Region>,
  members: [Holder],
  users: Users,
  segment_owners: Map<Text, Size>,
) {
  require are_users_of(users, members), is_pool_of(pool, members, users, segment_owners)
  require kept.size == members.size, has_paid_for(accounts, kept, pool.entry_list(), segment_owners)
  require every at, charge in kept {
    is_kept_by(charge, members[at].footprint, users, segment_owners)
  }

  claim is_division_of(accounts, members, segment_owners)

  spec (objects, entries) = (objects_in(members), pool.entry_list())
  prove every object: Text { agrees(object, pool, members, segment_owners) } by {
    pool_agrees(object, pool, members, users, segment_owners)
  }

  sum_by_names(
    entries,
    objects,
    entry => segment_cost(entry.key, entry.value, segment_owners),
    object => if owners.is_segment(members, object) {
      part_once(object, members, segment_owners)
    } else {
      0
    },
  )
  sum_by_names(
    entries,
    objects,
    entry => file_cost(entry.key, entry.value, segment_owners),
    object => if owners.is_segment(members, object) {
      0
    } else {
      part_once(object, members, segment_owners)
    },
  )
  sum_by_names(
    entries,
    objects,
    entry => unfilled_part(entry.key, entry.value, segment_owners),
    object => room_to_fill(object, members, segment_owners),
  )
  prove every at, charge in accounts.charges {
    charge.private
        == members[at].footprint.own
          + objects.sum(object => part_for(at, object, members, segment_owners))
      and charge.swapped
        == members[at].footprint.swapped
          + objects.sum(object => swap_for(at, object, members, segment_owners))
  } by {
    member_is_charged(at, pool, members, users, segment_owners)
  }
}

proof fn member_is_charged(
  at: Int,
  pool: Map<Text, Region>,
  members: [Holder],
  users: Users,
  segment_owners: Map<Text, Size>,
) {
  require 0 <= at < members.size, are_users_of(users, members)
  require every object: Text { agrees(object, pool, members, segment_owners) }

  spec objects = objects_in(members)
  spec mapped = members[at].footprint.regions.entry_list()
  claim objects.sum(object => part_for(at, object, members, segment_owners))
    == mapped.sum(entry => kept_cost(entry.key, entry.value, users, segment_owners))
      + pool.entry_list().sum(entry => owned_cost(at, entry.key, entry.value, segment_owners))
  claim objects.sum(object => swap_for(at, object, members, segment_owners))
    == mapped.sum(entry => kept_swap(entry.key, entry.value, users, segment_owners))
      + pool.entry_list().sum(entry => owned_swap(at, entry.key, entry.value, segment_owners))

  prove every entry in mapped {
    (users.get((entry.key, entry.value.offset)) == 1)
      == is_alone(entry.value, views_of(members, entry.key))
  } by {
    views_tell(members, entry.key, entry.value.offset)
  }

  sum_by_names(
    mapped,
    objects,
    entry => kept_cost(entry.key, entry.value, users, segment_owners),
    object => if segment_owners.has(object) {
      0
    } else {
      part_for(at, object, members, segment_owners)
    },
  )
  sum_by_names(
    mapped,
    objects,
    entry => kept_swap(entry.key, entry.value, users, segment_owners),
    object => if segment_owners.has(object) {
      0
    } else {
      swap_for(at, object, members, segment_owners)
    },
  )
  sum_by_names(
    pool.entry_list(),
    objects,
    entry => owned_cost(at, entry.key, entry.value, segment_owners),
    object => if segment_owners.has(object) {
      part_for(at, object, members, segment_owners)
    } else {
      0
    },
  )
  sum_by_names(
    pool.entry_list(),
    objects,
    entry => owned_swap(at, entry.key, entry.value, segment_owners),
    object => if segment_owners.has(object) {
      swap_for(at, object, members, segment_owners)
    } else {
      0
    },
  )
}
