// Decides whether a run of private memory readings is still climbing.

// With fewer than this, a process's memory isn't judged either way.
pub const min_readings = 5

// Growth up to this much is taken for an allocator's fidgeting: 0.2%, or at least 64 KiB.
pub fn tolerance(size: Int) -> Int { max(size / 500, 64) }

pub fn is_climbing(readings: [Int]) -> Bool {
  require readings.size >= min_readings

  claim if comes_and_goes(readings) { not result }

  // Whatever it holds now and then, memory is climbing if it keeps leaving its old sizes behind.
  claim if leaves_sizes_behind(readings) and not comes_and_goes(readings) { result }

  // That's so even if it rests at each of them for a while.
  claim if climbs_in_steps(readings) { result }

  // Other memory that hasn't fallen since the middle reading is climbing just if it has grown since
  // then by more than 0.2% and more than 64 KiB.
  spec middle = (readings.size - 1) / 2
  spec has_not_fallen = every at in middle + 1..readings.size { readings[at - 1] <= readings[at] }
  claim if has_not_fallen and not comes_and_goes(readings) {
    result == (readings[readings.size - 1] - readings[middle] > max(readings[middle] / 500, 64))
  }

  if returns_to_rest(readings) { return false }
  if has_rising_floor(readings) or has_stepping_floor(readings) { return true }

  later = readings[(readings.size - 1) / 2..]
  slack = tolerance(later[0])
  if highest(later) - lowest(later) <= slack { return false }

  // It has lately gone up far more than it has come down.
  if later[later.size - 1] - later[0] > slack + 2 * total_falls(later) { return true }

  // It goes up and down, as under a garbage collector, so a rise has to stand out from that. Noise
  // is measured by the falls alone, so that a leak can't raise the bar that it has to clear.
  allowance = slack + 4 * total_falls(readings) / (readings.size - 1)
  third = readings.size / 3
  (opening, closing) = (readings[..third], readings[readings.size - third..])
  middle_rise = median(closing) - median(opening)
  floor_rise = lowest(closing) - lowest(opening)
  new_high = readings[readings.size - 1] - highest(readings[..readings.size - third])
  middle_rise > allowance or floor_rise > allowance or new_high > allowance
}

// Says whether memory only leaves its resting size for a while, as it does to serve a request.
pub fn returns_to_rest(readings: [Int]) -> Bool {
  require readings.size > 0

  claim result == comes_and_goes(readings)

  floor = lowest(readings)
  ceiling = floor + tolerance(floor)
  first_rest =
    readings.find_where(reading => reading <= ceiling) else panic("the lowest is at rest")
  last_rest =
    readings.find_last_where(reading => reading <= ceiling) else panic("the lowest is at rest")
  if readings.size - last_rest > 5 { return false }
  if readings[first_rest..last_rest].all(reading => reading <= ceiling) { return false }

  // Three rises in a row may be the start of a leak.
  for at in max(readings.size - 3, 1)..readings.size {
    if readings[at] <= readings[at - 1] { return true }
  }

  false
}

// Requests add to a reading and never take from it. So however large they are, a leak shows as
// sizes that the memory never comes back down to. Noise alone leaves few of those.
fn has_rising_floor(readings: [Int]) -> Bool {
  require readings.size >= min_readings

  claim result == leaves_sizes_behind(readings)

  low = lowest(readings[(readings.size - 1) / 2..])
  if lowest(readings[readings.size - 5..]) <= low + tolerance(low) { return false }

  var floor = readings[readings.size - 1], count = 0
  for at in reverse 0..readings.size - 1 {
    invariant count == left_behind(readings[at..])
    invariant readings[at..].has(floor) and every later in readings[at..] { floor <= later }

    if readings[at] < floor { (floor, count) = (readings[at], count + 1) }
  }

  2 * count > readings.size
}

// A leak in steps rests at each size for several readings, so ties have to count. Flat memory has
// those too, so the floor must also have risen both before the later half and within it.
fn has_stepping_floor(readings: [Int]) -> Bool {
  require readings.size >= min_readings

  claim result == climbs_in_steps(readings)

  low = lowest(readings)
  later_low = lowest(readings[(readings.size - 1) / 2..])
  if later_low <= low + tolerance(low) { return false }
  if lowest(readings[readings.size - 5..]) <= later_low + tolerance(later_low) { return false }

  var floor = readings[readings.size - 1], count = 1
  for at in reverse 0..readings.size - 1 {
    invariant count == never_undercut(readings[at..])
    invariant readings[at..].has(floor) and every later in readings[at..] { floor <= later }

    if readings[at] <= floor + tolerance(floor) { count += 1 }
    floor = min(floor, readings[at])
  }

  2 * count > readings.size
}

// Returns where the largest rise from one reading to a later one starts and ends.
pub fn largest_rise(readings: [Int]) -> (Size, Size) {
  require readings.size >= 2

  claim result.0 < result.1 < readings.size

  // No rise is larger, and none that ends sooner is as large.
  claim every end in 0..readings.size {
    every start in 0..end {
      readings[end] - readings[start] + (if end < result.1 { 1 } else { 0 })
        <= readings[result.1] - readings[result.0]
    }
  }

  var from: Size = 0, to: Size = 1, lowest_at: Size = 0
  for at in 1..readings.size {
    if readings[at] - readings[lowest_at] > readings[to] - readings[from] {
      (from, to) = (lowest_at, at)
    }

    if readings[at] < readings[lowest_at] { lowest_at = at }
  }

  (from, to)
}

fn total_falls(readings: [Int]) -> Int {
  claim if every at in 1..readings.size { readings[at - 1] <= readings[at] } { result == 0 }

  var total = 0
  for at in 1..readings.size { total += max(readings[at - 1] - readings[at], 0) }
  total
}

fn highest(readings: [Int]) -> Int { readings.max() else panic("there are readings") }

fn lowest(readings: [Int]) -> Int { readings.min() else panic("there are readings") }

fn median(readings: [Int]) -> Int { readings.sorted()[readings.size / 2] }

// It has been at rest, left and come back. One of its last five readings is at rest, and one of its
// last three is no higher than the one before.
pub spec fn comes_and_goes(readings: [Int]) -> Bool {
  size = readings.size
  has_come_back = any away in 0..size {
    not is_at_rest(readings, away)
      and (any before in 0..away { is_at_rest(readings, before) })
      and (any after in away + 1..size { is_at_rest(readings, after) })
  }

  has_come_back
    and (any at in max(size - 5, 0)..size { is_at_rest(readings, at) })
    and (any at in max(size - 3, 1)..size { readings[at] <= readings[at - 1] })
}

spec fn is_at_rest(readings: [Int], at: Int) -> Bool {
  floor = readings.min() else 0
  (readings.get(at) else 0) <= floor + max(floor / 500, 64)
}

// More than half of its readings are lower than all that follow them, and its last five are all
// more than 0.2% and 64 KiB above one of the later half.
spec fn leaves_sizes_behind(readings: [Int]) -> Bool {
  size = readings.size
  2 * left_behind(readings) > size and any low in readings[(size - 1) / 2..] {
    every late in readings[max(size - 5, 0)..] { late > low + max(low / 500, 64) }
  }
}

spec fn left_behind(readings: [Int]) -> Int {
  if readings.size < 2 { return 0 }
  Int(every later in readings[1..] { readings[0] < later }) + left_behind(readings[1..])
}

// More than half of its readings are no higher than any that follows. The later half are all above
// some reading, and the last five are all above one of the later half.
spec fn climbs_in_steps(readings: [Int]) -> Bool {
  later = readings[max(readings.size - 1, 0) / 2..]
  2 * never_undercut(readings) > readings.size
    and are_above_one_of(later, readings)
    and are_above_one_of(readings[max(readings.size - 5, 0)..], later)
}

spec fn never_undercut(readings: [Int]) -> Int {
  first = readings.first() else return 0
  Int(every later in readings[1..] { first <= later + max(later / 500, 64) })
    + never_undercut(readings[1..])
}

spec fn are_above_one_of(readings: [Int], others: [Int]) -> Bool {
  any low in others {
    every reading in readings { reading > low + max(low / 500, 64) }
  }
}
