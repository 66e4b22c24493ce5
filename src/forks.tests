import ./tests/fake_proc { Fake }
import ./smaps { Mapping }

// Returns a worker's footprint with those of its forks, as far as their shares show it.
fn with_helpers(worker: Footprint, helpers: [Footprint], most_users: Size) -> Footprint {
  views = [worker] + helpers
  listed = List.filled_by(views.size, at => process.parse_stat(Fake { pid: 101 + at }.stat()))
  mates = List.filled_by(views.size, at => Teammate {
    listed: listed[at],
    image: listed[at].image,
    age: 1h,
    own: views[at].own,
    swapped: views[at].swapped,
    inherited_share: views[at].inherited_share,
    inherited_seen: views[at].inherited_seen,
    objects: Map(),
    heaps: Map(),
    copies: Map(),
    children: [],
    has_fork: false,
  })

  var whole = footprint.of_member(worker, helpers, is_host: false)
  keep_by_shares(edit whole, Team { leader: listed[0], listed, mates }, most_users)
  whole
}

test "a worker can't hide its heap by forking a helper" {
  half = footprint.of_process([Mapping { private: 10, shared: 1000, share: 500 }], page_tables: 0)
  expect with_helpers(half, [half], most_users: 3) == Footprint { resident: 2020, own: 1020 }
}

test "a helper that shares nothing adds only its own memory" {
  worker = footprint.of_process([Mapping { private: 10, shared: 1000, share: 250 }], page_tables: 0)
  helper = footprint.of_process([Mapping { private: 30 }], page_tables: 0)
  expect with_helpers(worker, [helper], most_users: 5)
    == Footprint { ..worker, resident: 1040, own: 40 }
}

test "a worker and its helper aren't charged for what the whole family inherited" {
  // They keep 100 KiB between them, and all nine processes share 9,000.
  view = footprint.of_process([Mapping { shared: 9100, share: 1050 }], page_tables: 0)
  expect with_helpers(view, [view], most_users: 9)
    == Footprint { resident: 18_200, own: 100, inherited_share: 2000, inherited_seen: 9000 }
}

// Each page is 60 KiB, and lists which of five processes use it. The first three are a worker and
// its helpers.
test "a worker pays at least for the pages that only it and its helpers use" (pages: [[Bool; 5]]) {
  views = List.filled_by(3, at => {
    var heap = Mapping {}
    for users in pages.filter(users => users[at]) {
      count = users.count(is_user => is_user)
      if count == 1 { heap.private += 60 } else { heap.shared += 60 }
      if count > 1 { heap.share += 60 / count }
    }

    footprint.of_process([heap], page_tables: 0)
  })

  theirs = pages.count(users => users[..3].has(true) and not users[3..].has(true))
  expect with_helpers(views[0], views[1..], most_users: 5).own >= 60 * theirs
}
