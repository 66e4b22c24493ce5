// Works out the room that a worker needs for the buffers that it shares with the parent to fill.
import ./footprint { Region }
import ./owners { Holder }
import ./units { Total }

// Returns that room for each member. Each slice has to be a segment of its own by now, and `pool`
// has the family's merged view of each worker's segment.
pub fn rooms(
  members: [Holder],
  segment_owners: Map<Text, Size>,
  pool: Map<Text, Region>,
) -> List<Total> {
  var found = List<Total>()
  parent = members.first_where(member => member.role is :parent)
  for at, member in members {
    var room: Total = 0
    for object, view in member.footprint.regions {
      parents = parent?.footprint.regions.get(object)
      if segment_owners.get(object) is some(worker) {
        if worker != at or (parents is none and not view.is_in_parents_map) { continue }
        whole = pool.get(object) else panic("every object is pooled")
        room += untouched(whole, max(whole.size, span(view, parents else view)))
      } else if member.role is not :parent
          and parents is some(wider)
          and is_only_slice(view, wider, object, members) {
        room += untouched(view, view.size)
      }
    }

    found.push(room)
  }

  found
}

// Slices are charged the pages that only the parent has touched, though those may lie beside them
// in the same window. Returns the most that could, which will still be there once the slices fill.
pub fn beside_slices(family: [Holder]) -> Total {
  parent = family.first_where(member => member.role is :parent) else return 0
  var most: Total = 0
  for object, wider in parent.footprint.regions {
    if wider.lone == 0 or not wider.may_be_buffer() { continue }
    var views = List<Region>()
    for member in family {
      if member.role is not :parent and member.footprint.regions.get(object) is some(view) {
        views.push(view)
      }
    }

    // What workers map from the same place is paid for once, with its room to fill.
    if views.all(view => view.offset == views[0].offset) { continue }
    slices = views.flat_map(view => copy view.windows)
    for window in wider.windows {
      met = slices.filter(
        slice => window.overlap(slice) > 0 and not slices.any(other => slice.looks_on(other))
      )
      beside = window.size - met.sum(slice => window.overlap(slice))
      taken = met.sum(slice => slice.size - slice.lone - slice.seen - slice.swapped)
      most += min(beside, taken).clamp(0, window.lone)
    }
  }

  most
}

// One worker's slice isn't cut out if no other has any, but it still pays for its pages there.
fn is_only_slice(view: Region, parents: Region, object: Text, members: [Holder]) -> Bool {
  view.offset != parents.offset
    and overlap(view, parents) > 0
    and members.count(member => member.footprint.regions.has(object)) == 2
}

fn span(view: Region, other: Region) -> Int {
  if view.windows.is_empty() { return view.size }
  view.size + other.size - overlap(view, other)
}

fn overlap(view: Region, other: Region) -> Int {
  view.windows.sum(window => other.windows.sum(theirs => window.overlap(theirs)))
}

fn untouched(region: Region, size: Int) -> Total {
  max(size - region.lone - region.swapped - max(region.share, region.seen), 0)
}
