// Ways to lay out buffers and slices for the small family.
import ./fake_proc { Run, Segment, Window }
import ./small_family { everyone }

// Which of the other workers map a worker's buffer, which they never touch. As `slices`, none do,
// and the buffers lie end to end in one segment.
pub type Layout = unseen | seen_by_later_workers | seen_by_all | slices

// Who has touched one part of a worker's buffer.
pub type Touch = worker_alone | parent_alone | both | with_stranger
pub data Part { touch: Touch, is_swapped: Bool }
pub data Buffer { parts: [Part; 2], is_used_by_helper: Bool }

pub const part_size = 600

// A buffer for each of the three workers, and perhaps a table that they all read.
pub data Plan { layout: Layout, buffers: [Buffer; 3], has_table: Bool, latecomer: Latecomer }
pub type Latecomer = absent | newborn | newborn_after_exec | denied

pub fn Plan.buffer_of(self, worker: Int) -> Segment {
  buffer = @buffers[worker - 101]
  team: List<Int> = if worker == 103 and buffer.is_used_by_helper { [103, 201] } else { [worker] }
  others: List<Int> = match @layout {
    :unseen | :slices => []
    :seen_by_later_workers => everyone.filter(pid => pid > worker)
    :seen_by_all => everyone
  }

  runs = buffer.parts.map(part => Run {
    size: part_size,
    is_swapped: part.is_swapped,
    users: match part.touch {
      :worker_alone => team
      :parent_alone => [100]
      :both => team + [100]
      :with_stranger => team + [300]
    },
  })

  Segment { mappers: [100] + team + others, runs }
}

pub fn end_to_end(buffers: [Segment]) -> Segment {
  var whole = Segment { mappers: [100], runs: [] }
  for buffer in buffers {
    from = whole.runs.size
    whole.runs += buffer.runs
    for pid in buffer.mappers.filter(pid => pid != 100) {
      whole.windows.push(Window { pid, from, until: whole.runs.size })
    }
  }

  whole
}

// The parent maps and fills a table. Beyond that, each worker has filled an eighth of its slice.
pub fn table_and_slices() -> Segment {
  Segment {
    mappers: [],
    runs: [Run { size: 6400, users: [100] }]
      + [101, 102, 103].flat_map(pid => [Run { size: 400, users: [pid] }, Run { size: 2800 }]),
    windows: [Window { pid: 100, from: 0, until: 1 }]
      + List.filled_by(3, at => Window { pid: 101 + at, from: 2 * at + 1, until: 2 * at + 3 }),
  }
}

// Who has touched one half of a slice. If no host has, its worker has.
pub data Half { by_worker: Bool, by_parent: Bool, by_logger: Bool, is_swapped: Bool }

// Both hosts map a header and then the three slices. Each slice has 900 KiB left to fill.
pub fn hosted_slices(header: Run, halves: [[Half; 2]]) -> Segment {
  var segment = Segment { mappers: [100, 110], runs: [header] }
  for at, pair in halves {
    segment.windows.push(Window { pid: 101 + at, from: 3 * at + 1, until: 3 * at + 4 })
    for half in pair {
      var users = [100][..Int(half.by_parent)] + [110][..Int(half.by_logger)]
      if half.by_worker or users.is_empty() { users.push(101 + at) }
      segment.runs.push(Run { size: 600, users, is_swapped: half.is_swapped })
    }

    segment.runs.push(Run { size: 900 })
  }

  segment
}

pub type Place = Int where 0 <= it < 5
