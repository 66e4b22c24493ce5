// Where workers each map a slice of one segment, makes each slice a segment of its own.
part proofs/slices

import ./footprint { Footprint, Region }
import ./owners { Holder }

// One member's view of a segment, by the member's position in the family.
type View { at: Size, region: read Region }

// A slice, its new name, and the members whose wider views take it in.
type Cut { object: Text, worker: Size, name: Text, onlookers: List<Size> }

pub fn separate(take family: List<Holder>) -> List<Holder> {
  claim differ_only_in_regions(result, family)

  claim if has_plain_names(family) { total_lone(result) == total_lone(family) }
  claim if has_plain_names(family) { has_separated(result, family) }
  claim if not has_slices(family) { identical(result, family) }

  cuts = find_cuts(family)

  spec whole = family
  var members = family
  for index, cut in cuts {
    spec before = members
    cut.apply(edit members)
    prove if has_plain_names(whole) {
      not before[cut.worker].footprint.regions.has(cut.name)
        and has_made(members, whole, cuts[..index + 1])
    } by {
      one_more_cut(before, members, whole, cuts, index)
    }
  }

  prove if has_plain_names(whole) { has_separated(members, whole) } by {
    all_cuts(members, whole, cuts)
  }

  members
}

fn Cut.apply(self, edit family: [Holder]) {
  require @worker < family.size

  claim differ_only_in_regions(family, old family)
  claim is_cut_from(family, old family, self)
  claim if not (old family)[@worker].footprint.regions.has(@name) {
    total_lone(family) == total_lone(old family)
  }

  var slice = family[@worker].footprint.regions.swap_remove(@object)
    else panic("a worker has one view of a segment")
  spec (taken, view) = (family, slice)
  for at in @onlookers {
    invariant differ_only_in_regions(family, old family)
    invariant total_lone(family) + slice.lone == total_lone(old family)
    invariant is_filled_from(slice, view)
    invariant every other in 0..family.size {
      every name: Text {
        if name == @object and @onlookers.has(other) {
          family[other].footprint.regions.has(name) == taken[other].footprint.regions.has(name)
        } else {
          family[other].footprint.regions.get(name) == taken[other].footprint.regions.get(name)
        }
      }
    }

    edit wider = family[at].footprint.regions.get(@object) else panic("it isn't a slice")
    hand_over(edit wider, edit slice)
  }

  family[@worker].footprint.regions[@name] = slice
}

fn find_cuts(family: [Holder]) -> List<Cut> {
  claim are_cuts_of(result, family)

  var cuts = List<Cut>()
  segments = views_by_segment(family)
  for object, views in segments {
    invariant every cut in cuts { is_cut_of(cut, family) and not _rest.has(cut.object) }
    invariant cuts.all_distinct(cut => (cut.worker, cut.object))
    invariant every name: Text {
      every at in 0..family.size {
        if not _rest.has(name) and is_sliced(family, at, name) { has_cut(cuts, at, name) }
      }
    }

    cuts.append(cuts_in(object, views, family))
  }

  cuts
}

fn views_by_segment(family: [Holder]) -> Map<Text, List<View>> {
  claim every object: Text {
    are_views_of(result.get(object) else [], family, family.size, object)
  }

  var segments = Map<Text, List<View>>()
  for at, holder in family {
    invariant every name: Text { are_views_of(segments.get(name) else [], family, at, name) }

    for object, region in holder.footprint.regions {
      invariant every name: Text {
        are_views_of(
          segments.get(name) else [],
          family,
          if _rest.has(name) { at } else { at + 1 },
          name,
        )
      }

      if region.backing is :segment { segments.get_or_insert(object, []).push(View { at, region }) }
    }
  }

  segments
}

fn cuts_in(object: Text, views: [View], family: [Holder]) -> List<Cut> {
  proved require are_views_of(views, family, family.size, object)
  claim every cut in result { cut.object == object and is_cut_of(cut, family) }
  claim result.all_distinct(cut => cut.worker)
  claim every at in 0..family.size {
    if is_sliced(family, at, object) { has_cut(result, at, object) }
  }

  slices = views.filter(view => view.is_slice(views, family))
  prove every view in views {
    view.is_slice(views, family) == is_apart(family, view.at, object)
  }

  prove slices.all_distinct(slice => slice.at)

  if slices.size < 2 { return [] }
  prove slices[0].at != slices[1].at
  prove every slice in slices { is_sliced(family, slice.at, object) }
  cuts = slices.map(slice => slice.cut_from(object, views))
  prove every index, cut in cuts { is_cut_of(cut, family) } by {
    prove every view in views {
      view.overlaps(slices[index]) == meet(family, view.at, cut.worker, object)
    }
  }

  cuts
}

fn View.cut_from(self, object: Text, views: [View]) -> Cut {
  claim result.object == object and result.worker == @at and is_well_named(result)
  claim every at in result.onlookers {
    any view in views { view.at == at and view.overlaps(self) }
  }

  claim every view in views {
    if view.overlaps(self) { result.onlookers.has(view.at) }
  }

  onlookers = views.filter(view => view.overlaps(self)).map(view => view.at)

  // No name in /proc has a line break, so this can't be that of another object.
  Cut { object, worker: @at, name: "{@at}\n{object}", onlookers }
}

// Another worker may map it only as a newborn does, as an untouched part of something larger.
fn View.is_slice(self, views: [View], family: [Holder]) -> Bool {
  family[@at].role is not :parent and views.all(other => {
    family[other.at].role is :parent
      or not @overlaps(other)
      or (other.region.size > @region.size and not other.region.is_touched())
  })
}

fn View.overlaps(self, other: View) -> Bool {
  @at != other.at
    and @region.start() < other.region.start() + other.region.size
    and other.region.start() < @region.start() + @region.size
}

// Takes a slice out of a wider view. /proc doesn't say where in that view its pages are, so the
// slice gets as many of the lone ones as it has room for.
fn hand_over(edit wider: Region, edit slice: Region) {
  spec whole = old wider
  spec piece = old slice
  claim wider.lone + slice.lone == whole.lone + piece.lone and is_filled_from(slice, piece)
  claim wider.lone == 0 or slice.lone + slice.seen + slice.swapped >= slice.size

  // The wider view gives up just what the slice will pay for.
  claim wider.share == max(whole.share - max(piece.seen - piece.share, 0), 0)
  claim wider.seen == max(whole.seen - piece.seen, 0)
  claim wider.swapped == max(whole.swapped - piece.swapped, 0)
  claim wider.size == max(whole.size - piece.size, 0)

  lone = (slice.size - slice.lone - slice.seen - slice.swapped).clamp(0, wider.lone)
  slice.lone += lone
  wider.lone -= lone
  wider.share -= (slice.seen - slice.share).clamp(0, wider.share)
  wider.seen -= min(slice.seen, wider.seen)
  wider.swapped -= min(slice.swapped, wider.swapped)
  wider.size -= min(slice.size, wider.size)
}

pub spec fn has_plain_names(family: [Holder]) -> Bool {
  every holder in family {
    every object, _ in holder.footprint.regions { not object.has('\n') }
  }
}

pub spec fn differ_only_in_regions(members: [Holder], family: [Holder]) -> Bool {
  members.size == family.size and every at, member in members {
    member.role == family[at].role
      and identical(
        Footprint { ..member.footprint, regions: family[at].footprint.regions },
        family[at].footprint,
      )
  }
}

pub spec fn total_lone(family: [Holder]) -> Int {
  family.sum(holder => holder.footprint.regions.entry_list().sum(entry => entry.value.lone))
}

spec fn segment_view(family: [Holder], at: Int, object: Text) -> Region? {
  view = try (try family.get(at)).footprint.regions.get(object)
  if view.backing is :segment { view } else { none }
}

// Two members map some of the same pages of a segment.
spec fn meet(family: [Holder], one: Int, other: Int, object: Text) -> Bool {
  one != other
    and segment_view(family, one, object) is some(first)
    and segment_view(family, other, object) is some(second)
    and first.offset - first.below < second.offset - second.below + second.size
    and second.offset - second.below < first.offset - first.below + first.size
}

// It's a worker's view of a segment, and any other worker's that meets it is larger and untouched.
spec fn is_apart(family: [Holder], at: Int, object: Text) -> Bool {
  segment_view(family, at, object) is some(view)
    and family[at].role is not :parent
    and every other, holder in family {
      if holder.role is not :parent and meet(family, at, other, object) {
        segment_view(family, other, object) is some(wider)
          and wider.size > view.size
          and wider.lone == 0
          and wider.seen == 0
      }
    }
}

pub spec fn is_sliced(family: [Holder], at: Int, object: Text) -> Bool {
  is_apart(family, at, object)
    and any other in 0..family.size { other != at and is_apart(family, other, object) }
}

spec fn has_slices(family: [Holder]) -> Bool {
  any at in 0..family.size {
    any object: Text { is_sliced(family, at, object) }
  }
}

spec fn takes_in_a_slice(family: [Holder], at: Int, object: Text) -> Bool {
  any worker in 0..family.size {
    is_sliced(family, worker, object) and meet(family, at, worker, object)
  }
}

// The worker's view has become a segment with this name, which nobody else maps.
pub spec fn has_own_slice(
  members: [Holder],
  worker: Size,
  object: Text,
  view: Region,
  name: Text,
) -> Bool {
  worker < members.size
    and not members[worker].footprint.regions.has(object)
    and members[worker].footprint.regions.get(name) is some(slice)
    and is_filled_from(slice, view)
    and every at, member in members { at == worker or not member.footprint.regions.has(name) }
}

// It has all that the view had, and any more lone pages fit in it.
pub spec fn is_filled_from(slice: Region, view: Region) -> Bool {
  Region { ..slice, lone: view.lone } == view
    and view.lone <= slice.lone <= max(view.size - view.seen - view.swapped, view.lone)
}

// Each slice is a segment of its own, and a view that takes in no slice is left alone.
pub spec fn has_separated(members: [Holder], family: [Holder]) -> Bool {
  members.size == family.size and every at, holder in family {
    every object, view in holder.footprint.regions {
      if is_sliced(family, at, object) {
        any name: Text { has_own_slice(members, at, object, view, name) }
      } else {
        takes_in_a_slice(family, at, object) or members[at].footprint.regions.get(object) == view
      }
    }
  }
}
