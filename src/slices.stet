// Where workers each map a slice of one segment, makes each slice a segment of its own.
import ./footprint { Region }
import ./owners { Holder }

// One member's view of a segment, by the member's position in the family.
type View { at: Size, region: read Region }

// A slice, and the members whose wider views take it in.
type Cut { object: Text, worker: Size, onlookers: List<Size> }

pub fn separate(edit family: [Holder]) {
  for Cut { object, worker, onlookers } in find_cuts(family) {
    edit regions = family[worker].footprint.regions
    var slice = regions.swap_remove(object) else panic("a worker has one view of a segment")
    for at in onlookers {
      edit wider = family[at].footprint.regions.get(object) else panic("it isn't a slice")
      hand_over(edit wider, edit slice)
    }

    family[worker].footprint.regions["{object} from {slice.offset}"] = slice
  }
}

fn find_cuts(family: [Holder]) -> List<Cut> {
  var segments = Map<Text, List<View>>()
  for at, holder in family {
    for object, region in holder.footprint.regions {
      if region.backing is :segment { segments.get_or_insert(object, []).push(View { at, region }) }
    }
  }

  var cuts = List<Cut>()
  for object, views in segments {
    slices = views.filter(view => view.is_slice(views, family))
    if slices.size < 2 { continue }
    for slice in slices {
      onlookers = views.filter(view => view.overlaps(slice)).map(view => view.at)
      cuts.push(Cut { object, worker: slice.at, onlookers })
    }
  }

  cuts
}

// Another worker may map it only as a newborn does, as an untouched part of something larger.
fn View.is_slice(self, views: [View], family: [Holder]) -> Bool {
  family[@at].role is not :parent and views.all(other => {
    family[other.at].role is :parent
      or not @overlaps(other)
      or (other.region.size > @region.size and not other.region.is_touched())
  })
}

fn View.overlaps(self, other: View) -> Bool {
  @at != other.at
    and @region.offset < other.region.offset + other.region.size
    and other.region.offset < @region.offset + @region.size
}

// Takes a slice out of a wider view. /proc doesn't say where in that view its pages are, so the
// slice gets as many of the lone ones as it has room for.
fn hand_over(edit wider: Region, edit slice: Region) {
  lone = (slice.size - slice.lone - slice.seen - slice.swapped).clamp(0, wider.lone)
  slice.lone += lone
  wider.lone -= lone
  wider.share -= (slice.seen - slice.share).clamp(0, wider.share)
  wider.seen -= min(slice.seen, wider.seen)
  wider.swapped -= min(slice.swapped, wider.swapped)
  wider.size -= min(slice.size, wider.size)
}
