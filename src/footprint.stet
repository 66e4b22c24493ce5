// Sorts one process's memory into what's surely its own, and what depends on who else maps it.
// Every amount is in KiB.
part proofs/footprint

import ./smaps { Backing, Mapping }
import ./tally
import ./units { Kib, Total }
import ./windows { Window }

// A process's view of one file or segment.
pub data Region {
  backing: Backing,
  writes_through: Bool = false,  // It may write to the object itself, and not just to a copy.
  offset: Size,                  // Where its first mapping of the object starts.
  size: Total = 0,
  lone: Total = 0,  // The object's pages that nobody else has touched so far.
  share: Total = 0,  // Its proportional share of the pages that others use too.
  seen: Total = 0,  // Those same pages, counted in full.
  swapped: Total = 0,  // The object's pages in swap, which each of its users reports in full.
  others_swap: Total = 0,  // Other workers' shares of those, where their windows overlap its own.
  windows: List<Window> = [],  // One for each of its mappings.
  is_in_hosts_map: Bool = false,  // It's a slice, and the parent or a service maps some of it too.
}

// Says whether the process has any of the object's pages in memory.
pub fn Region.is_touched(self) -> Bool { @lone + @seen > 0 }

pub fn Region.may_be_buffer(self) -> Bool { @backing is :segment or @writes_through }

// Members may have mapped the same parts of a buffer in different orders.
pub fn Region.order_windows(edit self) {
  @windows = windows.by_place(@windows)
  @offset = @windows[0].offset
}

pub data Footprint {
  resident: Int = 0,           // What ps and top would show.
  own: Total = 0,              // Its private pages, wherever they are, and its page tables.
  swapped: Total = 0,          // The part of `own` that's in swap.
  inherited_share: Total = 0,  // Anonymous pages that a fork left shared, as in a Region.
  inherited_seen: Total = 0,
  others_swap: Total = 0,       // Other processes' shares of its anonymous pages in swap.
  inherited_copies: Total = 0,  // Shared pages written in copies of files, and others' swap there.
  regions: Map<Text, Region> = Map(),
}

pub fn Footprint.pages_by_object(self) -> Map<Text, Int> {
  Map.of_pairs(@regions.map((object, view) => (copy object, view.lone + view.seen + view.swapped)))
}

// /proc doesn't say which swapped pages are shared, so this returns the most that could be. Its own
// share of one is never more than all the others' shares.
pub fn Footprint.most_shared_swap(self) -> Int {
  claim every shared_part: Total {
    if shared_part <= @swapped and shared_part <= @others_swap {
      result >= shared_part + @others_swap
    }
  }

  claim result <= @swapped + @others_swap and result <= 2 * @others_swap

  @others_swap + min(@others_swap, @swapped)
}

// Returns the part of a mapping that another worker would need its own copy of.
pub fn own_part(mapping: Mapping) -> Int {
  // Anonymous memory costs the same whether it's resident or swapped out.
  claim if mapping.backing is :anonymous {
    result == mapping.private + mapping.private_huge + mapping.swap_share
  }

  claim result >= mapping.swap_share

  // No resident page that another process uses is in it.
  claim result <= mapping.private + mapping.private_huge + mapping.swap_share

  // A page that the process alone has written in its copy of a file is both private and anonymous.
  // However many of those there are, all are in it.
  spec is_copy = mapping.backing is not :anonymous and not mapping.is_shared
  claim every written: Kib {
    if is_copy and written <= mapping.private and written <= mapping.anonymous {
      result >= written + mapping.private_huge + mapping.swap_share
    }
  }

  // Being the first to read a file, or to touch a segment, doesn't make its pages a process's own.
  claim if is_copy {
    result <= mapping.anonymous + mapping.private_huge + mapping.swap_share
  }

  claim if mapping.backing is not :anonymous and mapping.is_shared { result == mapping.swap_share }

  mapping.private + mapping.private_huge - lone_part(mapping) + mapping.swap_share
}

// The kernel calls a page private if just one process has touched it, even in a file or a segment
// that the whole family maps. Returns those pages, which still belong to the object.
fn lone_part(mapping: Mapping) -> Int {
  if mapping.backing is :anonymous { return 0 }
  if mapping.is_shared { return mapping.private + mapping.private_huge }

  // The kernel doesn't say how many of the written copies are private, so all may be.
  mapping.private - min(mapping.private, mapping.anonymous)
}

pub fn of_process(mappings: [Mapping], page_tables: Kib) -> Footprint {
  claim accounts_for(result, mappings, page_tables)
  claim every object: Text {
    is_made_of(result.regions.get(object), mappings_of(mappings, object))
  }

  var footprint = Footprint { own: page_tables }
  for at, mapping in mappings {
    spec before = footprint
    footprint.add(mapping)
    proof one_more_mapping(before, footprint, mappings[..at], mapping, page_tables)
  }

  footprint
}

fn Footprint.add(edit self, mapping: Mapping) {
  claim has_added(self, old self, mapping)

  @resident += mapping.private + mapping.shared
  @own += own_part(mapping)
  @swapped += mapping.swap_share
  seen = mapping.shared + mapping.shared_huge
  if mapping.backing is :anonymous {
    @inherited_share += mapping.share
    @inherited_seen += seen
    @others_swap += mapping.swap - mapping.swap_share
    return
  }

  edit region = @regions.get_or_insert_by(mapping.object, () => Region {
    backing: mapping.backing,
    offset: mapping.offset,
  })

  if mapping.backing is :segment { region.backing = :segment }
  if mapping.is_shared and mapping.is_writable { region.writes_through = true }
  region.size += mapping.size
  region.lone += lone_part(mapping)
  region.share += mapping.share
  region.seen += seen
  region.swapped += mapping.swap - mapping.swap_share
  if not mapping.is_shared {
    pages = max(mapping.anonymous - mapping.private, 0)
    @inherited_copies += pages + mapping.swap - mapping.swap_share
  }

  region.windows.push(Window {
    offset: mapping.offset,
    size: mapping.size,
    lone: lone_part(mapping),
    share: mapping.share,
    seen,
    swapped: mapping.swap - mapping.swap_share,
  })
}

// Adds up the parent's footprint, or those of a child and its helpers. A host is the parent or a
// service. What they share only with each other still looks inherited, until forks.stet moves it.
pub fn of_member(take leader: Footprint, helpers: [Footprint], is_host: Bool) -> Footprint {
  claim tally.fair_share(result)
    == tally.fair_share(leader) + helpers.sum(helper => tally.fair_share(helper))
  claim result.own == leader.own + helpers.sum(helper => helper.own)

  var whole = with_helpers(leader, helpers)
  whole.count_each_place_once(is_host)
  whole
}

// `add` takes a process's maps of an object for different pages, and `merge` takes a helper's for
// the same ones. This corrects both by where the maps lie.
fn Footprint.count_each_place_once(edit self, is_host: Bool) {
  claim tally.fair_share(self) == tally.fair_share(old self) and @own == old @own

  for _, edit region in @regions {
    places = windows.by_place(region.windows)
    region.size = windows.count_once(places, window => window.size)
    region.seen = windows.count_once(places, window => window.seen)
    region.swapped = windows.count_once(places, window => window.swapped)

    if region.may_be_buffer() {
      region.order_windows()
    } else if not is_host {
      // A large family has a great many windows on libraries, which nothing needs again.
      region.windows = []
    }
  }
}

// Returns the footprint of a worker together with the helpers that it has started.
fn with_helpers(take worker: Footprint, helpers: [Footprint]) -> Footprint {
  // No page is lost or counted twice, and the worker pays for all that's a helper's own.
  claim tally.fair_share(result)
    == tally.fair_share(worker) + helpers.sum(helper => tally.fair_share(helper))
  claim result.own == worker.own + helpers.sum(helper => helper.own)
  claim result.swapped == worker.swapped + helpers.sum(helper => helper.swapped)
  claim every member in [worker] + helpers { result.others_swap >= member.others_swap }
  claim every object: Text {
    tally.sums_up(result.regions.get(object), tally.views_of([worker] + helpers, object))
  }

  spec leader = worker
  var whole = worker
  for at, helper in helpers {
    invariant every member in [leader] + helpers[..at] { whole.others_swap >= member.others_swap }
    invariant every object: Text {
      tally.sums_up(whole.regions.get(object), tally.views_of([leader] + helpers[..at], object))
    }

    invariant tally.fair_share(whole)
      == tally.fair_share(leader) + helpers[..at].sum(done => tally.fair_share(done))

    whole.resident += helper.resident
    whole.own += helper.own
    whole.swapped += helper.swapped
    whole.inherited_share += helper.inherited_share
    whole.others_swap = max(whole.others_swap, helper.others_swap)
    spec before = whole.regions
    merge_regions(edit whole.regions, helper.regions)
    proof one_more_helper(before, whole.regions, [leader] + helpers[..at], helper)
  }

  whole
}

fn merge_regions(edit regions: Map<Text, Region>, others: Map<Text, Region>) {
  claim tally.shares_in(regions) == tally.shares_in(old regions) + tally.shares_in(others)
  claim every object: Text {
    if others.get(object) is some(view) {
      regions.get(object) is some(merged)
        and tally.is_merge_of(merged, (old regions).get(object), view)
    } else {
      regions.get(object) == (old regions).get(object)
    }
  }

  for object, region in others {
    blank = region.blank()
    edit merged = regions.get_or_insert(object, blank)
    merged.merge(region)
    merged.windows.extend(region.windows)
  }
}

// Returns a view of the same place, with nothing in it.
pub fn Region.blank(self) -> Region { Region { backing: @backing, offset: @offset } }

// Adds another process's view of the same object. Only lone pages and shares add up, since the
// other amounts count the same pages again.
pub fn Region.merge(edit self, other: Region) {
  if other.backing is :segment { @backing = :segment }
  if other.writes_through { @writes_through = true }
  @lone += other.lone
  @share += other.share
  @size = max(@size, other.size)
  @seen = max(@seen, other.seen)
  @swapped = max(@swapped, other.swapped)
}

// No page is lost or counted twice, and what a fork left shared is noted in full.
spec fn accounts_for(footprint: Footprint, mappings: [Mapping], page_tables: Kib) -> Bool {
  heaps = mappings.filter(mapping => mapping.backing is :anonymous)
  tally.fair_share(footprint)
      == page_tables + mappings.sum(
        mapping => mapping.private + mapping.private_huge + mapping.share + mapping.swap_share
      )
    and footprint.own == page_tables + mappings.sum(mapping => own_part(mapping))
    and footprint.swapped == mappings.sum(mapping => mapping.swap_share)
    and footprint.inherited_share == heaps.sum(heap => heap.share)
    and footprint.inherited_seen == heaps.sum(heap => heap.shared + heap.shared_huge)
    and footprint.others_swap == heaps.sum(heap => heap.swap - heap.swap_share)
}

spec fn mappings_of(mappings: [Mapping], object: Text) -> [Mapping] {
  mappings.filter(mapping => mapping.backing is not :anonymous and mapping.object == object)
}

// A region has all that its mappings hold, apart from what's the process's own.
spec fn is_made_of(region: Region?, mappings: [Mapping]) -> Bool {
  found = region else return mappings.size == 0
  mappings.size > 0
    and found.offset == mappings[0].offset
    and (found.backing is :segment) == mappings.any(mapping => mapping.backing is :segment)
    and found.size == mappings.sum(mapping => mapping.size)
    and found.lone == mappings.sum(
      mapping => mapping.private + mapping.private_huge + mapping.swap_share - own_part(mapping)
    )
    and found.share == mappings.sum(mapping => mapping.share)
    and found.seen == mappings.sum(mapping => mapping.shared + mapping.shared_huge)
    and found.swapped == mappings.sum(mapping => mapping.swap - mapping.swap_share)
}
