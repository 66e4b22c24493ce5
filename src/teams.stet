// A team is a child, which is its leader, and all the helpers that it has started. This keeps what
// was read of each of those processes, and finds which of them hold the team's memory.
import ./ages { Holding }
import ./heaps { Copies, Heaps }
import ./process { Stat }
import ./units { Pid, Total }

// A process that was read.
pub data Teammate {
  listed: Stat,
  image: Text,  // As of the read.
  age: Duration,
  own: Int,
  swapped: Int,            // The part of `own` that's in swap.
  inherited_share: Total,  // These two are as in its Footprint.
  inherited_seen: Total,
  // What it uses of each file or segment, if it isn't the only one listed.
  objects: Map<Text, Int>,
  heaps: Heaps,
  copies: Map<Text, Copies>,
  children: List<Pid>,  // Those that it had just before the read, or just after.
  has_fork: Bool,       // One of those was seen to have a copy of its memory.
}

pub data Team {
  leader: Stat,
  listed: List<Stat>,     // The leader and its helpers.
  mates: List<Teammate>,  // Those that were read, oldest first.
}

pub fn Team.is_led_by(self, mate: Teammate) -> Bool { mate.listed.pid == @leader.pid }

// Returns none if the leader couldn't be read.
pub fn Team.leaders_reading(self) -> read Teammate? { @mates.first_where(mate => @is_led_by(mate)) }

pub fn Team.mates_by_image(self) -> Map<Text, List<read Teammate>> {
  var groups = Map<Text, List<read Teammate>>()
  for mate in @mates { groups.get_or_insert(mate.image, []).push(mate) }
  groups
}

pub fn Team.has_unlisted(self) -> Bool {
  pids = Set.of(@listed.map(stat => stat.pid))
  @mates.any(mate => mate.children.any(pid => not pids.has(pid)))
}

// Returns the age of the team's reading, given what each process has `filled` for itself. /proc
// doesn't say which has the pages that are `in_objects`, that is in files and segments, so the
// youngest are taken to have all that they could.
pub fn Team.age(self, filled: [Int], reading: Total, in_objects: Int) -> Duration? {
  if @mates.is_empty() { return none }

  var held = Map<Text, Int>()
  touched =
    @mates.map(mate => mate.objects.map((name, pages) => hold(edit held, name, pages)).sum())
  var holdings = List<Holding>(), left = in_objects
  for at, mate in reverse @mates {
    pages = min(touched[at], left)
    left -= pages
    holdings.push(Holding { age: mate.age, size: filled[at] + pages })
  }

  ages.of_reading(holdings, reading)
}

// Returns how many more pages that is than any earlier process had.
pub fn hold(edit held: Map<Text, Int>, name: Text, pages: Int) -> Int {
  edit most = held.get_or_insert(name, 0)
  more = max(pages - most, 0)
  most += more
  more
}
