// Shows that the division in division.stet does none of the harms in fairness.stet.
part of accounts

proof fn part_is_within_whole(
  at: Int,
  object: Text,
  members: [Holder],
  segment_owners: Map<Text, Size>,
) {
  require 0 <= at < members.size

  spec views = views_of(members, object)
  claim 0 <= part_for(at, object, members, segment_owners) <= whole_cost(views)
  claim if members[at].footprint.regions.get(object) is some(view) {
    view.lone + view.swapped + max(view.share, view.seen) <= whole_cost(views)
  }

  if members[at].footprint.regions.get(object) is some(view) { prove views.has(view) }
}

spec fn alone_cost(view: Region, views: [Region]) -> Int {
  if is_alone(view, views) { view.lone + view.share + swap_share(view) } else { 0 }
}

spec fn paid_for(object: Text, members: [Holder], segment_owners: Map<Text, Size>) -> Int {
  range_list(0, members.size).sum(at => part_for(at, object, members, segment_owners))
    + part_once(object, members, segment_owners)
}

proof fn parts_cover_views(some_views: [Region], views: [Region]) {
  spec rest = some_views.map(view => if is_alone(view, views) { others_part(view) } else { view })
  spec kept = some_views.filter(view => is_alone(view, views))
  claim some_views.sum(view => alone_cost(view, views))
    == kept.sum(view => view.lone)
      + kept.sum(view => view.share)
      + kept.sum(view => swap_share(view))
  claim some_views.sum(view => view.lone)
    == kept.sum(view => view.lone) + rest.sum(view => view.lone)
  claim some_views.sum(view => view.share)
    == kept.sum(view => view.share) + rest.sum(view => view.share)
  claim tally.most(some_views.map(view => Int(view.swapped)))
    <= kept.sum(view => swap_share(view)) + tally.most(rest.map(view => Int(view.swapped)))
  claim tally.most(some_views.map(view => Int(view.seen)))
    <= kept.sum(view => view.share) + tally.most(rest.map(view => Int(view.seen)))
  claim kept.sum(view => view.share) >= 0 and kept.sum(view => swap_share(view)) >= 0

  if some_views.size > 0 { parts_cover_views(some_views[..some_views.size - 1], views) }
  prove every at, view in some_views {
    view.seen <= kept.sum(other => other.share) + tally.most(rest.map(other => Int(other.seen)))
  } by {
    prove rest.map(other => Int(other.seen))[at] == rest[at].seen
    if is_alone(view, views) {
      prove kept.has(view)
      prove view.share <= kept.sum(other => other.share)
    }
  }
}

proof fn members_pay_for_views(
  count: Int,
  object: Text,
  members: [Holder],
  segment_owners: Map<Text, Size>,
) {
  require 0 <= count <= members.size
  decreases count

  spec views = views_of(members, object)
  claim range_list(0, count).sum(at => part_for(at, object, members, segment_owners))
    == if segment_owners.get(object) is some(worker) {
      if worker < count { whole_cost(views) } else { 0 }
    } else {
      views_of(members[..count], object).sum(view => alone_cost(view, views))
    }

  if count > 0 {
    members_pay_for_views(count - 1, object, members, segment_owners)
  }
}

proof fn object_is_paid_once(object: Text, members: [Holder], segment_owners: Map<Text, Size>) {
  require every _, worker in segment_owners { worker < members.size }

  spec views = views_of(members, object)
  claim paid_for(object, members, segment_owners) >= whole_cost(views)
  claim if is_aligned(views) {
    paid_for(object, members, segment_owners) == whole_cost(views)
  }

  members_pay_for_views(members.size, object, members, segment_owners)
  parts_cover_views(views, views)
  if is_aligned(views) {
    prove every view in views {
      views.count(other => other.offset == view.offset) == views.size
    }

    if views.size == 1 {
      prove left_over(views) == [others_part(views[0])]
      prove whole_cost(left_over(views))
        == max(views[0].seen - views[0].share, 0) + views[0].swapped - swap_share(views[0])
      prove whole_cost(views)
        == views[0].lone + views[0].swapped + max(views[0].share, views[0].seen)
    } else {
      prove left_over(views) == views
      prove views.sum(view => alone_cost(view, views)) == 0
    }
  }
}

proof fn totals_agree(accounts: Accounts, members: [Holder], segment_owners: Map<Text, Size>) {
  require is_division_of(accounts, members, segment_owners),
    every _, worker in segment_owners { worker < members.size }

  claim pays_each_page_once(accounts, members)

  spec objects = objects_in(members)
  spec paid = accounts.charges.sum(charge => charge.private) + accounts.files + accounts.segments
  spec positions = range_list(0, members.size)
  sum_by_rows_or_columns(
    positions,
    objects,
    (at, object) => part_for(at, object, members, segment_owners),
    at => objects.sum(object => part_for(at, object, members, segment_owners)),
    object => positions.sum(at => part_for(at, object, members, segment_owners)),
  )
  prove every count in 0..=members.size {
    accounts.charges[..count].sum(charge => charge.private)
      == members[..count].sum(member => member.footprint.own) + range_list(0, count)
        .sum(at => objects.sum(object => part_for(at, object, members, segment_owners)))
  }

  prove accounts.files + accounts.segments
    == objects.sum(object => part_once(object, members, segment_owners))
  prove paid
    == members.sum(member => member.footprint.own)
      + objects.sum(object => paid_for(object, members, segment_owners))
  prove every object in objects {
    paid_for(object, members, segment_owners) >= whole_cost(views_of(members, object))
      and (not is_aligned(views_of(members, object))
        or paid_for(object, members, segment_owners) == whole_cost(views_of(members, object)))
  } by {
    object_is_paid_once(object, members, segment_owners)
  }
}

proof fn only_one_uses(members: [Holder], at: Int, object: Text) {
  require every other, member in members {
    other == at or not owners.is_worker_using(member, object)
  }

  claim members.count(member => owners.is_worker_using(member, object)) <= 1
}

proof fn charges_are_fair(accounts: Accounts, members: [Holder], segment_owners: Map<Text, Size>) {
  require is_division_of(accounts, members, segment_owners)
  require every object, worker in segment_owners {
    worker < members.size
      and owners.is_segment(members, object)
      and owners.is_worker_with(members[worker], object)
      and every at, other in members { at == worker or not owners.is_worker_using(other, object) }
  }

  require every at in 0..members.size {
    every object: Text {
      if is_buffer_of(members, at, object) { segment_owners.get(object) == at }
    }
  }

  claim every at, charge in accounts.charges {
    charges_nothing_shared(charge, members, at) and charges_own_buffers(charge, members, at)
  } by {
    prove every object in objects_in(members) {
      least_for(at, object, members)
        <= part_for(at, object, members, segment_owners)
        <= most_for(at, object, members)
    } by {
      part_is_within_whole(at, object, members, segment_owners)
      if segment_owners.get(object) is some(worker) { only_one_uses(members, worker, object) }
    }
  }
}

proof fn slices_are_charged(accounts: Accounts, members: [Holder], family: [Holder]) {
  require accounts.charges.size == members.size
  require slices.differ_only_in_regions(members, family), slices.has_separated(members, family)
  require every at, charge in accounts.charges { charges_own_buffers(charge, members, at) }

  claim every at, charge in accounts.charges { charges_slices(charge, family, at) } by {
    prove every object, view in family[at].footprint.regions {
      if slices.is_sliced(family, at, object) {
        charge.private
          >= family[at].footprint.own + slices.seen_apart(view.windows, family, at, object)
      }
    } by {
      prove every name: Text {
        if slices.has_own_slice(members, family, at, object, name) {
          charge.private
            >= family[at].footprint.own + slices.seen_apart(view.windows, family, at, object)
        }
      } by {
        slice_is_charged(members, at, name)
      }
    }
  }
}

proof fn slice_is_charged(members: [Holder], at: Size, name: Text) {
  require at < members.size, not members[at].role.is_host()
  require members[at].footprint.regions.get(name)?.backing == :segment
  require every other, member in members { other == at or not member.footprint.regions.has(name) }

  claim members[at].footprint.regions.get(name) is some(slice)
    and objects_in(members).sum(object => least_for(at, object, members))
      >= slice.lone + slice.seen + slice.swapped

  prove is_buffer_of(members, at, name)
  prove every object in objects_in(members) { least_for(at, object, members) >= 0 }

  part_is_within_whole(at, name, members, Map())
  prove objects_in(members).has(name)
}
