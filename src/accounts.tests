import ./smaps { Backing, Mapping }

// The first member is the parent.
fn accounts_of(members: [List<Mapping>]) -> Accounts {
  divide(List.filled_by(members.size, at => Holder {
    role: if at == 0 { :parent } else { :worker },
    footprint: footprint.of_process(members[at], page_tables: 0),
  }))
}

fn privates(accounts: Accounts) -> List<Int> { accounts.charges.map(charge => charge.private) }

const model = Mapping { backing: :file, object: "model", size: 5000 }
const buffers = Mapping { backing: :segment, object: "buffers", is_shared: true, size: 5000 }

test "a file that the family maps is paid once, even if only one worker has read it" {
  accounts = accounts_of([[model], [Mapping { ..model, private: 4000 }]])
  expect accounts == Accounts { charges: accounts.charges, rooms: [0, 0], files: 4000 }
  expect privates(accounts) == [0, 0]
}

test "a library that strangers use too is paid in full, once" {
  library = Mapping { ..model, shared: 2000, share: 20 }
  expect accounts_of([[library], [library], [library]]).files == 2000
}

test "a segment that only one worker maps is its own, in memory or in swap" {
  accounts = accounts_of([[], [Mapping { ..buffers, private: 300, swap: 700 }]])
  expect accounts == Accounts {
    charges: [Charge { private: 0, swapped: 0 }, Charge { private: 1000, swapped: 700 }],
    rooms: [0, 0],
  }
}

test "workers that each map their own slice of a segment each pay for it" {
  slice = Mapping { ..buffers, private: 300 }
  accounts =
    accounts_of([[], [Mapping { ..slice, offset: 0 }], [Mapping { ..slice, offset: 5000 }]])
  expect privates(accounts) == [0, 300, 300]
  expect accounts.segments == 0
}

test "workers whose views of a segment overlap don't each pay for it in full" {
  view = Mapping { ..buffers, shared: 900, share: 450 }
  accounts = accounts_of([[], [Mapping { ..view, offset: 0 }], [Mapping { ..view, offset: 4 }]])
  expect privates(accounts) == [0, 450, 450]
}

test "a shared segment's swap is paid once, and its untouched part is noted" {
  view = Mapping { ..buffers, shared: 900, share: 300, swap: 600 }
  accounts = accounts_of([[view], [view], [view]])
  expect privates(accounts) == [0, 0, 0]
  expect (accounts.segments, accounts.unfilled) == (1500, 3500)
}

test "a segment that one worker writes and another reads through a private copy is paid once" {
  writer = Mapping { ..buffers, shared: 900, share: 450 }
  reader = Mapping { ..writer, backing: :file, is_shared: false }
  accounts = accounts_of([[], [reader], [writer]])
  expect privates(accounts) == [0, 0, 0]
  expect accounts.segments == 900
}

// A model of the kernel: a page, which of three members have touched it, and where it is. It's
// 12 KiB, so that every share is a whole number.
data Page { backing: Backing, users: [Bool; 3], is_swapped: Bool }

const page_size = 12

fn Page.user_count(self) -> Int { @users.count(is_user => is_user) }

// Returns what smaps would say of one member's mapping of these pages.
fn kernel_view(pages: [Page], backing: Backing, member: Size) -> Mapping {
  var mapping = Mapping { backing, object: backing.name, is_shared: backing is :segment }
  for page in pages.filter(page => page.backing == backing) {
    mapping.size += page_size
    if page.is_swapped and backing is :segment {
      mapping.swap += page_size
    } else if not page.users[member] {
      continue
    } else if page.is_swapped and backing is :anonymous {
      mapping.swap += page_size
      mapping.swap_share += page_size / page.user_count()
    } else if page.user_count() == 1 {
      mapping.private += page_size
    } else {
      mapping.shared += page_size
      mapping.share += page_size / page.user_count()
    }
  }

  mapping
}

fn accounts_of_pages(pages: [Page]) -> Accounts {
  views = List.filled_by(3, at => Backing.all.map(backing => kernel_view(pages, backing, at)))
  accounts_of(views)
}

test "every page is paid for exactly once, in memory or in swap" (all_pages: List<Page>) {
  pages = all_pages.filter(page => page.user_count() > 0)
  accounts = accounts_of_pages(pages)
  once = accounts.inherited + accounts.files + accounts.segments
  expect once + privates(accounts).sum() == page_size * pages.size
}

test "a member pays for its private pages, and no resident shared one" (all_pages: List<Page>) {
  pages = all_pages.filter(page => page.user_count() == 1 or not page.is_swapped)
  for member, charge in accounts_of_pages(pages).charges {
    own = pages.count(
      page => page.backing is :anonymous and page.users[member] and page.user_count() == 1
    )
    expect charge.private == page_size * own
  }
}

test "swapping pages out lowers nobody's charge" (pages: List<Page>) {
  resident = accounts_of_pages(pages.map(page => Page { ..page, is_swapped: false }))
  for member, charge in accounts_of_pages(pages).charges {
    expect charge.private >= resident.charges[member].private
  }
}
