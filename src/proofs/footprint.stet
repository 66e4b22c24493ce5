// The steps from one more mapping or helper to a whole footprint.
part of footprint

spec fn has_added(after: Footprint, before: Footprint, mapping: Mapping) -> Bool {
  is_heap = mapping.backing is :anonymous
  tally.fair_share(after)
      == tally.fair_share(before)
        + mapping.private
        + mapping.private_huge
        + mapping.share
        + mapping.swap_share
    and after.own == before.own + own_part(mapping)
    and after.swapped == before.swapped + mapping.swap_share
    and after.inherited_share == before.inherited_share + (if is_heap { mapping.share } else { 0 })
    and after.inherited_seen
      == before.inherited_seen + (if is_heap { mapping.shared + mapping.shared_huge } else { 0 })
    and after.others_swap
      == before.others_swap + (if is_heap { mapping.swap - mapping.swap_share } else { 0 })
    and every object: Text {
      if not is_heap and object == mapping.object {
        after.regions.get(object) is some(region)
          and has_grown(region, before.regions.get(object), mapping)
      } else {
        after.regions.get(object) == before.regions.get(object)
      }
    }
}

spec fn has_grown(region: Region, earlier: Region?, mapping: Mapping) -> Bool {
  was = earlier else Region { backing: mapping.backing, offset: mapping.offset }
  region.offset == was.offset
    and (region.backing is :segment) == (was.backing is :segment or mapping.backing is :segment)
    and region.size == was.size + mapping.size
    and region.lone
      == was.lone + mapping.private + mapping.private_huge + mapping.swap_share - own_part(mapping)
    and region.share == was.share + mapping.share
    and region.seen == was.seen + mapping.shared + mapping.shared_huge
    and region.swapped == was.swapped + mapping.swap - mapping.swap_share
}

proof fn one_more_mapping(
  before: Footprint,
  after: Footprint,
  done: [Mapping],
  mapping: Mapping,
  page_tables: Kib,
) {
  require has_added(after, before, mapping), accounts_for(before, done, page_tables)
  require every object: Text {
    is_made_of(before.regions.get(object), mappings_of(done, object))
  }

  claim accounts_for(after, done + [mapping], page_tables)
  claim every object: Text {
    is_made_of(after.regions.get(object), mappings_of(done + [mapping], object))
  } by {
    if mapping.backing is not :anonymous and mapping.object == object {
      if after.regions.get(object) is some(region) {
        region_grows(before.regions.get(object), region, mappings_of(done, object), mapping)
      }
    }
  }
}

proof fn region_grows(earlier: Region?, region: Region, done: [Mapping], mapping: Mapping) {
  require is_made_of(earlier, done), has_grown(region, earlier, mapping)

  claim is_made_of(region, done + [mapping])
}

proof fn one_more_helper(
  before: Map<Text, Region>,
  after: Map<Text, Region>,
  done: [Footprint],
  helper: Footprint,
) {
  require every object: Text {
    tally.sums_up(before.get(object), tally.views_of(done, object))
  }

  require every object: Text {
    if helper.regions.get(object) is some(view) {
      after.get(object) is some(merged) and tally.is_merge_of(merged, before.get(object), view)
    } else {
      after.get(object) == before.get(object)
    }
  }

  claim every object: Text {
    tally.sums_up(after.get(object), tally.views_of(done + [helper], object))
  } by {
    spec earlier = tally.views_of(done, object)
    prove tally.sums_up(before.get(object), earlier)
    if helper.regions.get(object) is some(view) {
      prove tally.views_of(done + [helper], object) == earlier + [view]
      prove tally.sums_up(after.get(object), earlier + [view])
    } else {
      prove tally.views_of(done + [helper], object) == earlier
    }
  }
}
