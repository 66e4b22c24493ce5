// Works out the room that a child needs for the buffers that it shares with a host to fill.
import ./footprint { Region }
import ./owners { Holder, Role }
import ./units { Total }

type HostsView { region: read Region }

// Returns that room for each member. Each slice has to be a segment of its own by now, and `pool`
// has the family's merged view of each worker's segment.
pub fn rooms(
  members: [Holder],
  segment_owners: Map<Text, Size>,
  pool: Map<Text, Region>,
) -> List<Total> {
  var found = List<Total>()
  hosted = hosts_views(members)
  for at, member in members {
    var room: Total = 0
    for object, view in member.footprint.regions {
      hosts: [HostsView] = hosted.get(object) else []
      if segment_owners.get(object) is some(worker) {
        if worker == at { room += room_in_own_segment(view, hosts, object, pool) }
      } else if is_uncut_slice(member.role, view, hosts, object, members) {
        room += untouched(view, view.size)
      }
    }

    found.push(room)
  }

  found
}

// A worker's segment gets room only if a host maps it too.
fn room_in_own_segment(
  view: Region,
  hosts: [HostsView],
  object: Text,
  pool: Map<Text, Region>,
) -> Total {
  if hosts.is_empty() and not view.is_in_hosts_map { return 0 }
  whole = pool.get(object) else panic("every object is pooled")
  widest = hosts.map(host => span(view, host.region)).max() else span(view, view)
  untouched(whole, max(whole.size, widest))
}

fn hosts_views(members: [Holder]) -> Map<Text, List<HostsView>> {
  var views = Map<Text, List<HostsView>>()
  for member in members {
    if not member.role.is_host() { continue }
    for object, region in member.footprint.regions {
      views.get_or_insert(object, []).push(HostsView { region })
    }
  }

  views
}

// Slices are charged the pages that only one host has touched, though those may lie beside them
// in the same window. Returns the most that could, which will still be there once the slices fill.
pub fn beside_slices(family: [Holder]) -> Total {
  family.sum(member => if member.role.is_host() { beside_slices_in(member, family) } else { 0 })
}

fn beside_slices_in(host: Holder, family: [Holder]) -> Total {
  var most: Total = 0
  for object, wider in host.footprint.regions {
    if wider.lone == 0 or not wider.may_be_buffer() { continue }
    var views = List<Region>()
    for member in family {
      if not member.role.is_host() and member.footprint.regions.get(object) is some(view) {
        views.push(view)
      }
    }

    // What workers map from the same place is paid for once, with its room to fill.
    if views.all(view => view.offset == views[0].offset) { continue }
    slices = views.flat_map(view => copy view.windows)
    for window in wider.windows {
      met = slices.filter(
        slice => window.overlap(slice) > 0 and not slices.any(other => slice.looks_on(other))
      )
      beside = window.size - met.sum(slice => window.overlap(slice))
      taken = met.sum(slice => slice.size - slice.lone - slice.seen - slice.swapped)
      most += min(beside, taken).clamp(0, window.lone)
    }
  }

  most
}

// Says whether it's a child's slice of a host's map that hasn't been made a segment of its own.
fn is_uncut_slice(
  role: Role,
  view: Region,
  hosts: [HostsView],
  object: Text,
  members: [Holder],
) -> Bool {
  match role {
    :worker | :gap => is_only_slice(view, hosts, object, members)
    :service => is_services_slice(view, hosts)
    :parent => false
  }
}

// One worker's slice isn't cut out if no other has any, but it still pays for its pages there.
fn is_only_slice(view: Region, hosts: [HostsView], object: Text, members: [Holder]) -> Bool {
  is_slice_of_any(view, hosts)
    and members.count(member => member.footprint.regions.has(object)) == hosts.size + 1
}

// A service's slice of another host's map isn't cut out either. If they map it from the same place,
// its room is paid for with the common segments'.
fn is_services_slice(view: Region, hosts: [HostsView]) -> Bool {
  view.may_be_buffer()
    and hosts.count(host => host.region.offset == view.offset) == 1
    and is_slice_of_any(view, hosts)
}

fn is_slice_of_any(view: Region, hosts: [HostsView]) -> Bool {
  not view.windows.is_empty()
    and hosts.any(host => view.offset != host.region.offset and overlap(view, host.region) > 0)
}

fn span(view: Region, other: Region) -> Int {
  if view.windows.is_empty() { return view.size }
  view.size + other.size - overlap(view, other)
}

fn overlap(view: Region, other: Region) -> Int {
  view.windows.sum(window => other.windows.sum(theirs => window.overlap(theirs)))
}

fn untouched(region: Region, size: Int) -> Total {
  max(size - region.lone - region.swapped - max(region.share, region.seen), 0)
}
