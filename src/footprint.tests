test "a process's own memory is its private pages, its swap and its page tables" {
  heap = Mapping { private: 100, shared: 900, share: 300, swap: 50, swap_share: 50 }
  expect of_process([heap], page_tables: 8) == Footprint {
    resident: 1000,
    own: 158,
    swapped: 50,
    inherited_share: 300,
    inherited_seen: 900,
  }
}

test "pages written in a private copy of a file are the process's own, and the rest the file's" {
  data_section = Mapping { backing: :file, object: "lib", size: 64, private: 40, anonymous: 12 }
  footprint = of_process([data_section], page_tables: 0)
  expect footprint.own == 12
  expect footprint.regions.get("lib")?.lone == 28
}

// A page of a private copy of a file. A written one that's shared was written before a fork.
data CopiedPage { is_written: Bool, is_shared: Bool, is_swapped: Bool }

test "a process pays for each page that it alone has written in a copy" (pages: List<CopiedPage>) {
  var mapping = Mapping { backing: :file, object: "lib" }
  for page in pages {
    share = if page.is_shared { 2 } else { 4 }
    if page.is_written and page.is_swapped {
      mapping.swap += 4
      mapping.swap_share += share
      continue
    }

    if page.is_written { mapping.anonymous += 4 }
    if page.is_shared { mapping.shared += 4 } else { mapping.private += 4 }
    if page.is_shared { mapping.share += share }
  }

  own = of_process([mapping], page_tables: 0).own
  written = 4 * pages.count(page => page.is_written and not page.is_shared)
  inherited = 4 * pages.count(page => page.is_written and page.is_shared)
  expect written <= own <= written + inherited
}

test "huge pages count, though they aren't in the resident size" {
  huge_heap = Mapping { backing: :file, object: "heap", private_huge: 4096 }
  buffers = Mapping { backing: :segment, object: "buffers", is_shared: true, shared_huge: 2048 }
  footprint = of_process([huge_heap, buffers], page_tables: 0)
  expect footprint.own == 4096
  expect footprint.regions.get("buffers")?.seen == 2048
}
