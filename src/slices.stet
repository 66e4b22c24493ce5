// Where workers each map a slice of one segment, makes each slice a segment of its own. A worker's
// slice is all of the segment that it maps and no other worker does, in however many windows.
part proofs/slices

import ./footprint { Footprint, Region }
import ./owners { Holder }
import ./units { Total }
import ./windows { Window }

// One member's view of a segment, by the member's position in the family.
type View { at: Size, region: read Region }

const no_pages = Region { backing: :segment, offset: 0 }

type Cut {
  object: Text,
  worker: Size,
  name: Text,  // The slice's new name.
  slice: Region,
  rest_offset: Size?,     // Where the rest of the worker's view starts, if there's any.
  onlookers: List<Size>,  // The members whose wider views take in the slice, narrowest first.
  sources: List<Window>,  // The worker's windows that it's cut from.
  // What's in those of each host's windows that meet no worker's slice.
  spared: Map<Size, Region> = Map(),
}

pub fn separate(take family: List<Holder>) -> List<Holder> {
  claim differ_only_in_regions(result, family)

  claim if has_plain_names(family) { total_lone(result) == total_lone(family) }
  claim if has_plain_names(family) { has_separated(result, family) }
  claim if every object: Text { is_common(family, object) } { identical(result, family) }

  cuts = find_cuts(family)

  spec whole = family
  var members = family
  for index, cut in cuts {
    spec before = members
    cut.apply(edit members)
    prove if has_plain_names(whole) {
      not before[cut.worker].footprint.regions.has(cut.name)
        and has_made(members, whole, cuts[..index + 1])
    } by {
      one_more_cut(before, members, whole, cuts, index)
    }
  }

  prove if has_plain_names(whole) { has_separated(members, whole) } by {
    all_cuts(members, whole, cuts)
  }

  members
}

// Each window reports all the swap under it. Where workers' windows overlap, this divides that
// among them, as the kernel does the pages in memory.
pub fn share_swap(edit family: [Holder]) {
  var found = List<(Size, Text, Total)>()
  for object, views in views_by_segment(family) {
    // Those that start at the same place are paid for once anyway.
    if views.all(view => view.region.offset == views[0].region.offset) { continue }
    for view in views {
      if view.region.swapped == 0 or family[view.at].role.is_host() { continue }
      amount = view.region.windows.sum(window => view.others_swap(window, views, family))
      found.push((view.at, object, amount))
    }
  }

  for (at, object, amount) in found {
    edit region = family[at].footprint.regions.get(object) else panic("it has this view")
    region.others_swap = amount
  }
}

fn View.others_swap(self, window: Window, views: [View], family: [Holder]) -> Int {
  var overlaps = 0
  for other in views {
    if not @is_rival_of(other, family) { continue }
    for rival in other.region.windows {
      if not rival.looks_on(window) { overlaps += window.overlap(rival) }
    }
  }

  if overlaps == 0 { return 0 }

  common = min(overlaps, window.size)
  swapped = window.swapped - window.trimmed_to(window.size - common).swapped
  swapped.mul_div(overlaps, overlaps + common, :floor) else panic("it's a part of `swapped`")
}

// A page of a slice that only the parent and a service have touched looks shared, though no worker
// has it. This turns the hosts' shares of such pages into lone ones, which slices are charged.
pub fn gather_hosts_pages(edit family: [Holder]) {
  if not family.any(holder => holder.role is :service) { return }

  var found = List<(Text, Total, List<(Size, Region)>)>()
  for object, views in views_by_segment(family) {
    if not views.any(view => family[view.at].role is :service) { continue }
    cuts = cuts_in(object, views, family)
    spared = (cuts.first() else continue).spared
    hosts = views
      .filter(view => family[view.at].role.is_host())
      .sorted_by(view => view.region.size)
      .map(view => (view.at, spared.get(view.at) else no_pages))
    found.push((object, unseen_by_workers(cuts, views, family), hosts))
  }

  for (object, pages, hosts) in found {
    var left = pages
    for (at, spared) in hosts {
      edit region = family[at].footprint.regions.get(object) else panic("it has this view")
      share = region.share
      give_up(edit region.share, left, spared.share)
      give_up(edit region.seen, pages, spared.seen)
      region.lone += share - region.share
      left -= share - region.share
    }
  }
}

// The members' shares add up to the shared pages. Returns how many of those must lie in slices
// whose workers haven't touched them, since there's no room for them elsewhere.
fn unseen_by_workers(cuts: [Cut], views: [View], family: [Holder]) -> Total {
  maps = views.flat_map(view => view.region.windows.filter(window => {
    not family[view.at].role.is_host() or cuts.any(cut => window.meets_any(cut.sources))
  }))

  size = windows.count_once(windows.by_place(maps), window => window.size)
  elsewhere = max(size - cuts.sum(cut => cut.slice.size), 0)
  max(maps.sum(window => window.share) - cuts.sum(cut => cut.slice.seen) - elsewhere, 0)
}

fn Cut.apply(self, edit family: [Holder]) {
  require @worker < family.size

  claim differ_only_in_regions(family, old family)
  claim is_cut_from(family, old family, self)
  claim if not (old family)[@worker].footprint.regions.has(@name) {
    total_lone(family) == total_lone(old family)
  }

  var slice = @slice
  edit regions = family[@worker].footprint.regions
  edit rest = regions.get(@object) else panic("a worker has one slice of a segment")
  take_out(edit rest, slice)
  rest.offset = @rest_offset else rest.offset
  if rest.size == 0 and rest.lone == 0 and rest.share == 0 { _ = regions.swap_remove(@object) }

  var others_share: Total = max(slice.seen - slice.share, 0)
  for at in @onlookers {
    invariant differ_only_in_regions(family, old family)
    invariant total_lone(family) + slice.lone == total_lone(old family)
    invariant is_filled_from(slice, @slice)
    invariant every other in 0..family.size {
      every name: Text {
        name == @object
          or family[other].footprint.regions.get(name)
            == (old family)[other].footprint.regions.get(name)
      }
    }

    is_host = family[at].role.is_host()
    edit wider = family[at].footprint.regions.get(@object) else continue
    spared = @spared.get(at) else no_pages
    if is_host { hand_over(edit wider, edit slice, edit others_share, spared) }
    narrow(edit wider, slice, spared)

    // What's left of the two views is taken for the same pages, which are paid for once.
    wider.offset = @rest_offset else wider.offset
  }

  family[@worker].footprint.regions[@name] = slice
}

fn find_cuts(family: [Holder]) -> List<Cut> {
  claim are_cuts_of(result, family)

  var cuts = List<Cut>()
  segments = views_by_segment(family)
  for object, views in segments {
    invariant every cut in cuts { is_cut_of(cut, family) and not _rest.has(cut.object) }
    invariant cuts.all_distinct(cut => (cut.worker, cut.object))
    invariant every name: Text {
      every at in 0..family.size {
        if not _rest.has(name) and is_sliced(family, at, name) { has_cut(cuts, at, name) }
      }
    }

    cuts.append(cuts_in(object, views, family))
  }

  cuts
}

fn views_by_segment(family: [Holder]) -> Map<Text, List<View>> {
  claim every object: Text {
    are_views_of(result.get(object) else [], family, family.size, object)
  }

  var segments = Map<Text, List<View>>()
  for at, holder in family {
    invariant every name: Text { are_views_of(segments.get(name) else [], family, at, name) }

    for object, region in holder.footprint.regions {
      invariant every name: Text {
        are_views_of(
          segments.get(name) else [],
          family,
          if _rest.has(name) { at } else { at + 1 },
          name,
        )
      }

      if region.may_be_buffer() { segments.get_or_insert(object, []).push(View { at, region }) }
    }
  }

  segments
}

fn cuts_in(object: Text, views: [View], family: [Holder]) -> List<Cut> {
  proved require are_views_of(views, family, family.size, object)
  claim every cut in result { cut.object == object and is_cut_of(cut, family) }
  claim result.all_distinct(cut => cut.worker)
  claim every at in 0..family.size {
    if is_sliced(family, at, object) { has_cut(result, at, object) }
  }

  var cuts = List<Cut>()
  for index, view in views {
    invariant every cut in cuts {
      cut.object == object
        and is_cut_of(cut, family)
        and any done in views[..index] { done.at == cut.worker }
    }

    invariant every done in views[..index] {
      if has_window_apart(family, done.at, object) { has_cut(cuts, done.at, object) }
    }

    if view.cut_from(object, views, family) is some(cut) { cuts.push(cut) }
  }

  if cuts.size < 2 { return [] }

  spared = spared_by(cuts, views, family)
  var hosts_windows = List<Window>()
  for holder in family {
    if holder.role.is_host() and holder.footprint.regions.get(object) is some(wider) {
      hosts_windows.extend(wider.windows)
    }
  }

  for at in 0..cuts.size {
    edit cut = cuts[at]
    cut.spared = spared
    cut.slice.is_in_hosts_map = hosts_windows.any(window => window.meets_any(cut.sources))
  }

  cuts
}

fn spared_by(cuts: [Cut], views: [View], family: [Holder]) -> Map<Size, Region> {
  var spared = Map<Size, Region>()
  for view in views {
    if not family[view.at].role.is_host() { continue }
    for window in view.region.windows {
      if not cuts.any(cut => window.meets_any(cut.sources)) {
        add_part(edit spared.get_or_insert(view.at, no_pages), window)
      }
    }
  }

  spared
}

fn View.cut_from(self, object: Text, views: [View], family: [Holder]) -> Cut? {
  proved require are_views_of(views, family, family.size, object)
  proved require segment_view(family, @at, object) == @region
  claim if result is some(cut) {
    cut.object == object and cut.worker == @at and is_cut_of(cut, family)
  }

  claim if has_window_apart(family, @at, object) { result is not none }

  if family[@at].role.is_host() { return none }

  var slice = Region { backing: :segment, offset: @region.offset }
  var sources = List<Window>(), rest_offset: Size? = none
  for index, window in @region.windows {
    invariant is_slice_of(slice, @region.windows[..index], family, @at, object)

    size = @own_size(window, views, family)
    proof rivals_tell(window, @at, object, views, family)
    if size < window.size and rest_offset is none { rest_offset = window.offset }
    if size == 0 { continue }
    add_part(edit slice, window.trimmed_to(size))
    sources.push(window)
  }

  if slice.size == 0 { return none }

  // The narrower a view is, the surer it is that its pages lie in the slices.
  onlookers = views
    .filter(other => other.at != @at and other.takes_in(sources, family))
    .sorted_by(other => other.region.size)
    .map(other => other.at)

  // No name in /proc has a line break, so this can't be that of another object.
  Cut { object, worker: @at, name: "{@at}\n{object}", slice, rest_offset, onlookers, sources }
}

// Returns how much of one of its windows surely no other worker maps, except to look on.
fn View.own_size(self, window: Window, views: [View], family: [Holder]) -> Size {
  claim result <= window.size
  claim if is_clear_of(window, @at, views, family) { result == window.size }
  claim if has_twin_in(window, @at, views, family) { result == 0 }

  var left = window.size
  for other in views {
    if not @is_rival_of(other, family) { continue }
    for done, rival in other.region.windows {
      invariant every earlier in other.region.windows[..done] {
        earlier.offset != window.offset or earlier.size != window.size
      }

      if rival.looks_on(window) { continue }
      if window.looks_on(rival) or window.overlap(rival) >= left { return 0 }
      left -= window.overlap(rival)
    }
  }

  left
}

fn View.is_rival_of(self, other: View, family: [Holder]) -> Bool {
  other.at != @at and not family[other.at].role.is_host()
}

fn View.takes_in(self, sources: [Window], family: [Holder]) -> Bool {
  is_host = family[@at].role.is_host()
  @region.windows.any(window => sources.any(source => {
    if is_host { window.overlap(source) > 0 } else { window.looks_on(source) }
  }))
}

fn add_part(edit slice: Region, window: Window) {
  slice.size += window.size
  slice.lone += window.lone
  slice.share += window.share
  slice.seen += window.seen
  slice.swapped += window.swapped
}

// Takes a slice out of its own worker's view.
fn take_out(edit view: Region, slice: Region) {
  view.lone -= slice.lone
  view.share -= min(slice.share, view.share)  // It may have kept some as its own copies.

  // Its count may have taken the pages of a wider window for the slice's, but its share hasn't.
  view.seen = max(view.seen - slice.seen, view.share)
  narrow(edit view, slice, spared: no_pages)
}

// A view shows a slice's size and swap, whether or not it has touched any of it.
fn narrow(edit view: Region, slice: Region, spared: Region) {
  spec whole = old view
  claim has_lost(view.swapped, whole.swapped, slice.swapped, spared.swapped)
  claim has_lost(view.size, whole.size, slice.size, spared.size)

  give_up(edit view.swapped, slice.swapped, spared.swapped)
  give_up(edit view.size, slice.size, spared.size)
}

// Takes a slice's resident pages out of a host's view. /proc doesn't say where in a window its
// pages are, so the slice gets as many of the lone ones as it has room for.
fn hand_over(edit wider: Region, edit slice: Region, edit others_share: Total, spared: Region) {
  spec whole = old wider
  spec piece = old slice
  claim wider.lone + slice.lone == whole.lone + piece.lone and is_filled_from(slice, piece)
  claim wider.lone >= min(whole.lone, spared.lone)
  claim wider.lone <= spared.lone or slice.lone + slice.seen + slice.swapped >= slice.size

  // The wider view gives up just what the slice will pay for, and no other host has given up.
  claim has_lost(wider.share, whole.share, old others_share, spared.share)
  claim others_share == old others_share - (whole.share - wider.share)
  claim has_lost(wider.seen, whole.seen, piece.seen, spared.seen)

  (lone, share) = (wider.lone, wider.share)
  give_up(edit wider.lone, slice.size - slice.lone - slice.seen - slice.swapped, spared.lone)
  slice.lone += lone - wider.lone
  give_up(edit wider.share, others_share, spared.share)
  others_share -= share - wider.share
  give_up(edit wider.seen, slice.seen, spared.seen)
}

fn give_up(edit amount: Total, wanted: Int, spared: Total) {
  amount -= wanted.clamp(0, max(amount - spared, 0))
}

// It has lost that much, or else all but what's spared.
spec fn has_lost(now: Int, was: Int, lost: Int, spared: Int) -> Bool {
  now == max(was - lost, min(was, spared))
}

pub spec fn has_plain_names(family: [Holder]) -> Bool {
  every holder in family {
    every object, _ in holder.footprint.regions { not object.has('\n') }
  }
}

pub spec fn differ_only_in_regions(members: [Holder], family: [Holder]) -> Bool {
  members.size == family.size and every at, member in members {
    member.role == family[at].role
      and identical(
        Footprint { ..member.footprint, regions: family[at].footprint.regions },
        family[at].footprint,
      )
  }
}

pub spec fn total_lone(family: [Holder]) -> Int {
  family.sum(holder => holder.footprint.regions.entry_list().sum(entry => entry.value.lone))
}

spec fn segment_view(family: [Holder], at: Int, object: Text) -> Region? {
  view = try (try family.get(at)).footprint.regions.get(object)
  if view.backing is :segment or view.writes_through { view } else { none }
}

// Every window of another worker's either misses this one, or only looks on.
spec fn is_apart(window: Window, family: [Holder], at: Int, object: Text) -> Bool {
  window.size > 0 and every other, holder in family {
    if other != at
        and not holder.role.is_host()
        and segment_view(family, other, object) is some(view) {
      every rival in view.windows { leaves_alone(rival, window) }
    }
  }
}

spec fn leaves_alone(rival: Window, window: Window) -> Bool {
  (from, until) = (rival.offset, rival.offset + rival.size)
  misses = from < until and (until <= window.offset or window.offset + window.size <= from)
  is_around =
    from <= window.offset and window.offset + window.size <= until and rival.size > window.size
  touched = rival.lone + rival.seen
  misses or (is_around and (touched == 0 or touched < window.lone + window.seen + window.swapped))
}

// Another worker maps just the same place, as they all do a header.
spec fn has_twin(window: Window, family: [Holder], at: Int, object: Text) -> Bool {
  any other, holder in family {
    other != at
      and not holder.role.is_host()
      and segment_view(family, other, object) is some(view)
      and any twin in view.windows { twin.offset == window.offset and twin.size == window.size }
  }
}

spec fn has_window_apart(family: [Holder], at: Int, object: Text) -> Bool {
  segment_view(family, at, object) is some(view)
    and not family[at].role.is_host()
    and any window in view.windows { is_apart(window, family, at, object) }
}

pub spec fn is_sliced(family: [Holder], at: Int, object: Text) -> Bool {
  has_window_apart(family, at, object)
    and any other in 0..family.size { other != at and has_window_apart(family, other, object) }
}

// No worker has a window on it to itself.
spec fn is_common(family: [Holder], object: Text) -> Bool {
  every at, holder in family {
    if not holder.role.is_host() and segment_view(family, at, object) is some(view) {
      every window in view.windows { has_twin(window, family, at, object) }
    }
  }
}

// All that a worker sees in those of its windows that are apart, in memory or in swap.
pub spec fn seen_apart(its_windows: [Window], family: [Holder], at: Int, object: Text) -> Int {
  its_windows.sum(window => if is_apart(window, family, at, object) {
    window.lone + window.seen + window.swapped
  } else {
    0
  })
}

// It has all of that, and no room for any window that another worker has too.
spec fn is_slice_of(
  slice: Region,
  its_windows: [Window],
  family: [Holder],
  at: Int,
  object: Text,
) -> Bool {
  slice.backing is :segment
    and slice.lone + slice.seen + slice.swapped >= seen_apart(its_windows, family, at, object)
    and slice.size <= its_windows.sum(window => if has_twin(window, family, at, object) {
      0
    } else {
      Int(window.size)
    })
}

// The worker's slice has become a segment with this name, which nobody else maps.
pub spec fn has_own_slice(
  members: [Holder],
  family: [Holder],
  worker: Size,
  object: Text,
  name: Text,
) -> Bool {
  worker < members.size
    and segment_view(family, worker, object) is some(view)
    and members[worker].footprint.regions.get(name) is some(slice)
    and is_slice_of(slice, view.windows, family, worker, object)
    and every at, member in members { at == worker or not member.footprint.regions.has(name) }
}

// It has all that the view had, and any more lone pages fit in it.
spec fn is_filled_from(slice: Region, view: Region) -> Bool {
  Region { ..slice, lone: view.lone } == view
    and view.lone <= slice.lone <= max(view.size - view.seen - view.swapped, view.lone)
}

// Each slice is a segment of its own, and a file or a common segment is left alone.
pub spec fn has_separated(members: [Holder], family: [Holder]) -> Bool {
  members.size == family.size and every at, holder in family {
    every object, view in holder.footprint.regions {
      (not is_sliced(family, at, object)
          or any name: Text { has_own_slice(members, family, at, object, name) })
        and (not is_common(family, object) or members[at].footprint.regions.get(object) == view)
    }
  }
}
