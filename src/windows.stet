// A member may map one file or segment several times, and some of those maps may show the same
// pages. Every amount is in KiB.
import ./units { Total }

// One mapped stretch of an object. Its amounts are those of a footprint's Region.
pub data Window { offset: Size, size: Size, lone: Total, share: Total, seen: Total, swapped: Total }

pub fn Window.end(self) -> Int { @offset + @size }

// Returns how much of the object both windows show.
pub fn Window.overlap(self, other: Window) -> Int {
  max(min(@end(), other.end()) - max(@offset, other.offset), 0)
}

pub fn Window.meets_any(self, others: [Window]) -> Bool { others.any(other => @overlap(other) > 0) }

// Says whether it takes in the other only as part of something larger, as a map does that a worker
// has inherited. It has touched no page, or fewer in all than the other holds.
pub fn Window.looks_on(self, other: Window) -> Bool {
  is_around = @offset <= other.offset and other.end() <= @end() and @size > other.size
  is_around and @lone + @seen < max(other.lone + other.seen + other.swapped, 1)
}

// /proc doesn't say where in a window its pages are, so this returns as many as fit in `size`.
pub fn Window.trimmed_to(self, size: Size) -> Window {
  if size >= @size { return self }

  lone = min(@lone, size)
  swapped = min(@swapped, size - lone)
  seen = min(@seen, size - swapped - lone)
  Window { offset: @offset, size, lone, share: min(@share, seen), seen, swapped }
}

// Returns one window for each place, in order, with a wider one before those that lie inside it.
pub fn by_place(all: [Window]) -> List<Window> {
  var places = List<Window>()
  for window in all.sorted_by(window => (window.offset, -window.size)) {
    if places.last() is some(last) and (last.offset, last.size) == (window.offset, window.size) {
      places[places.size - 1].merge(window)
    } else {
      places.push(window)
    }
  }

  places
}

fn Window.merge(edit self, other: Window) {
  @lone += other.lone
  @share += other.share
  @seen = max(@seen, other.seen)
  @swapped = max(@swapped, other.swapped)
}

// Adds up an amount that each window reports in full. Those that lie inside another show its pages
// again. The windows have to be as `by_place` returns them.
pub fn count_once(places: [Window], amount: fn(Window) -> Total) -> Total {
  var total: Total = 0, outer: Total = 0, inner: Total = 0, end = 0
  for window in places {
    if window.end() <= end {
      inner += amount(window)
    } else {
      total += max(outer, inner)
      (outer, inner, end) = (amount(window), 0, window.end())
    }
  }

  total + max(outer, inner)
}
