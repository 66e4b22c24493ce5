// Finds the files that serve as segments, such as a worker's buffer in /run or /tmp.
part of owners

// A file that several members write is a segment if any of it is in swap. So is one that just one
// worker uses, if other workers have theirs. Otherwise that worker may only have been the first.
pub fn mark_buffer_files(edit family: [Holder]) {
  count_hosts_as_writers(edit family)
  var files = written_files(family)
  files.retain((_, file) => file.mappers.size + Int(file.is_mapped_by_host) > 1)
  files.retain((_, file) => file.has_swap or file.sole_worker() is not none)

  // Swap may hide whose a file is, and then that counts as one more worker.
  users = Set.of(files.map((_, file) => file.sole_worker()))
  if users.size < 2 { files.retain((_, file) => file.has_swap) }

  for edit holder in family {
    for object, edit region in holder.footprint.regions {
      if files.has(object) { region.backing = :segment }
    }
  }
}

// A file that a worker writes is no less its buffer if the parent or a service only reads it.
fn count_hosts_as_writers(edit family: [Holder]) {
  files = written_files(family)
  for edit holder in family {
    if not holder.role.is_host() { continue }
    for object, edit region in holder.footprint.regions {
      if files.get(object) is some(file) and not file.mappers.is_empty() {
        region.writes_through = true
        region.order_windows()
      }
    }
  }
}

fn written_files(family: [Holder]) -> Map<Text, Usage> {
  var files = Map<Text, Usage>()
  for at, holder in family {
    for object, region in holder.footprint.regions {
      if region.backing is :file and region.writes_through {
        files.get_or_insert(object, Usage {}).add(region, holder.role, at)
      }
    }
  }

  files
}
