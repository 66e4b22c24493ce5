// Works out what a team, which is a child and its helpers, keeps with its forks. Every amount is in
// KiB.
//
// A worker that forks makes its whole heap look shared, though each new worker will need such a
// heap. /proc says how many processes use a page, but not which. So there are two estimates of the
// most that a team could be sharing with nobody else, and it pays the larger:
// - By shares. The shares of the processes that were read add up to each page that only they use.
//   That finds such a page wherever it lies, even among inherited ones in the same map. But a fork
//   that has exited, detached or just been born takes its share out of the sum.
// - By maps. Each process's maps are set beside the parent's, which works though no fork was read.
//   But it has to guess how many forks there are, and it counts only the largest heap of each
//   program, so it misses what different helpers keep with different forks.
//
// A command, started by vfork and exec, has none of its worker's pages. Counting it as a fork would
// charge the worker for what it inherited, so the last section tells the two apart.
import ./families { Family }
import ./footprint { Footprint }
import ./heaps { Copies, Heap, Heaps }
import ./process { Stat }
import ./surveys { Survey }
import ./tally
import ./teams { Team, Teammate }
import ./units { Pid, Total }

// Makes what the team keeps with its forks a part of what's its own. Returns what each of its
// processes has filled for itself, which is needed to date its reading.
pub fn keep(edit whole: Footprint, team: Team, kin: Kin) -> List<Int> {
  claim whole.own >= old whole.own and tally.fair_share(whole) >= tally.fair_share(old whole)

  keep_by_shares(edit whole, team, kin.most_users(team))
  filled = filled_by_maps(team, kin)
  keep_by_maps(edit whole, filled.sum())
  filled
}

// Returns the most that a team of processes could share with nobody else, from the sums of their
// shares and of what they see. It's exact if each of the other pages has `most_users` users.
fn most_kept(share: Int, seen: Int, team_size: Size, most_users: Size) -> Int {
  require most_users > team_size

  // No page has more than `most_users` users, so none lowers `excess`. A page that they keep among
  // themselves raises it by at least the number of the other processes.
  excess = max(share * most_users - seen, 0)
  excess.ceil_div(most_users - team_size)
}

// ---- Who could be sharing ----

// What the whole sample says of who could share a team's pages. A fork keeps its image.
pub type Kin {
  parents_heaps: Heaps,
  team_count: Size,
  others_by_leader: Map<Pid, Size>,  // How many processes outside each team could.
  by_image: Map<Text, Int>,
  detached_by_image: Map<Text, Int>,
}

pub fn Kin.new(family: Family, parent: Survey, children: [Survey]) -> Kin {
  // Any of the family could share a team's pages. So could an outsider with its leader's image, as
  // the process that forked the parent does.
  outsiders = family.outsiders()
  (family_size, relatives) = (family.size(), count_images(outsiders))
  others_by_leader = Map.of(
    family.branches,
    branch => (
      branch.leader.pid,
      Size(family_size - branch.size() + (relatives.get(branch.leader.image) else 0)),
    ),
  )

  var by_image = count_images(family.processes)
  recount(edit by_image, parent.team)
  for child in children { recount(edit by_image, child.team) }

  Kin {
    parents_heaps: parent.team.leaders_reading()?.heaps else Map(),
    team_count: children.size,
    others_by_leader,
    by_image,
    detached_by_image: count_images(detached(outsiders, family.parent)),
  }
}

// Counts a team's processes by the images that they were read with. A command that was listed just
// before its exec is no fork.
fn recount(edit by_image: Map<Text, Int>, team: Team) {
  for mate in team.mates {
    by_image.get_or_insert(mate.listed.image, 0) -= 1
    by_image.increment(mate.image)
  }
}

// Counts every process that could share the team's anonymous pages, including its own.
fn Kin.most_users(self, team: Team) -> Size {
  others = @others_by_leader.get(team.leader.pid) else panic("each team is one of the family's")
  others + team.listed.size
}

fn count_images(processes: [Stat]) -> Map<Text, Int> {
  var counts = Map<Text, Int>()
  for listed in processes { counts.increment(listed.image) }
  counts
}

// Returns the outsiders that may have left the family: those that are younger than the parent, and
// aren't just forks of an older one.
fn detached(outsiders: [Stat], parent: Stat) -> List<Stat> {
  var unrelated = Map<Int, Text>(), found = List<Stat>()
  for other in outsiders.sorted_by(other => (other.started, other.pid)) {
    is_older = (other.started, other.pid) < (parent.started, parent.pid)
    if is_older or unrelated.get(other.parent) == other.image {
      unrelated[other.pid] = other.image
    } else {
      found.push(other)
    }
  }

  found
}

// ---- By shares ----

fn keep_by_shares(edit whole: Footprint, team: Team, most_users: Size) {
  // The team has paid for these pages by its shares, so none is lost or counted twice.
  claim tally.fair_share(whole) == tally.fair_share(old whole) and whole.own >= old whole.own

  helper_count = team.mates.count(mate => not team.is_led_by(mate))
  if helper_count == 0 { return }

  team_size = Size(helper_count + 1)
  forks_shares = leaders_forks_shares(team)
  keep_heap(edit whole, kept_in_heap(team, forks_shares.sum(), team_size, most_users))
  copies = add_up_copies(team, has_leader_forked: not forks_shares.is_empty())
  keep_copies(edit whole, copies, team_size, most_users)
}

fn kept_in_heap(team: Team, forks_share: Int, team_size: Size, most_users: Size) -> Total {
  leaders_share = team.leaders_reading()?.inherited_share else 0
  share = team.mates.sum(mate => mate.inherited_share)
  seen = team.mates.sum(mate => mate.inherited_seen)

  // Some helper uses each such page. If the leader does too, that helper is its fork, and has as
  // large a share of the page as the leader has.
  by_helpers = share - leaders_share + min(leaders_share, forks_share)
  min(by_helpers, most_kept(share, seen, team_size, most_users))
}

fn keep_heap(edit whole: Footprint, kept: Total) {
  claim tally.fair_share(whole) == tally.fair_share(old whole) and whole.own == old whole.own + kept
  claim whole.swapped == old whole.swapped and whole.others_swap == old whole.others_swap
  claim whole.regions == old whole.regions

  whole.own += kept
  whole.inherited_share -= kept
  whole.inherited_seen = max(whole.inherited_seen - kept, 0)
}

// A fork makes what a process has written in its copy of a file look shared, just as it does its
// heap. Only a fork can, so the leader's copies don't count if all of its helpers are commands.
fn add_up_copies(team: Team, has_leader_forked: Bool) -> Map<Text, Copies> {
  var total = Map<Text, Copies>()
  for mate in team.mates {
    if team.is_led_by(mate) and not has_leader_forked { continue }
    for file, copies in mate.copies { total.get_or_insert(file, Copies {}).add(copies) }
  }

  total
}

fn keep_copies(
  edit whole: Footprint,
  copies: Map<Text, Copies>,
  team_size: Size,
  most_users: Size,
) {
  require most_users > team_size

  claim tally.fair_share(whole) == tally.fair_share(old whole) and whole.own >= old whole.own

  for file, edit region in whole.regions {
    Copies { pages, share, seen } = copies.get(file) else continue
    kept = min(min(pages, share), most_kept(share, seen, team_size, most_users))
    whole.own += kept
    region.share -= kept
    region.seen = max(region.seen - kept, 0)
  }
}

// ---- By maps ----

// Raises what's the team's own to all that it has `filled`, out of the pages that passed for
// inherited. That can be more than its shares, since it takes in those of forks that weren't read.
fn keep_by_maps(edit whole: Footprint, filled: Int) {
  claim whole.own == max(old whole.own, filled)
  claim tally.fair_share(whole) >= tally.fair_share(old whole)

  pages = max(filled - whole.own, 0)
  whole.own += pages
  whole.inherited_share = max(whole.inherited_share - pages, 0)
  whole.inherited_seen = max(whole.inherited_seen - pages, 0)
}

// How many processes could be using a page of one of a team's programs.
data Sharers {
  likely: Size,           // The process and the forks that it's thought to have.
  most: Size,             // The same, if every fork that could be its own is.
  program: Size,          // Every process with its image, in the family or not.
  may_lack_a_fork: Bool,  // One of its forks may not have been read.
}

// Returns what each of the team's processes has filled for itself, as far as its own maps show.
// Forks show the same pages again, so each is credited only with what no older one has.
fn filled_by_maps(team: Team, kin: Kin) -> List<Int> {
  var by_image = Map<Text, Sharers>(), held = Map<Text, Int>()
  for image, mates in team.mates_by_image() {
    if mates.any(mate => not mate.heaps.is_empty()) {
      by_image[image] = sharers_of(image, mates, team.listed, kin)
    }
  }

  team.mates.map(mate => {
    sharers = by_image.get(mate.image) else return mate.own
    kept = kept_in_maps(mate.heaps, kin.parents_heaps, sharers)
    mate.own + teams.hold(edit held, mate.image, kept)
  })
}

// `mates` are the team's processes that were read with this image, and `listed` are all that it
// had, with any image.
fn sharers_of(image: Text, mates: [read Teammate], listed: [Stat], kin: Kin) -> Sharers {
  listed_count = listed.count(stat => may_be_fork(stat, image))

  // Those that were there during the reads may not be the ones that were listed.
  var present = Set.of(mates.flat_map(mate => mate.children + [mate.listed.pid]))
  for stat in listed {
    if not may_be_fork(stat, image) { _ = present.swap_remove(stat.pid) }
  }

  // Nothing says whose a detached fork is. So each team is likely to have its part of them, and may
  // have them all.
  detached_count = kin.detached_by_image.get(image) else 0
  most = max(listed_count, present.size) + detached_count
  has_missed_some = most != mates.count(mate => mate.listed.image == image)
  Sharers {
    likely: Size(max(listed_count + detached_count.ceil_div(kin.team_count), 2)),
    most: Size(most),
    program: Size(kin.by_image.get(image) else 0),
    may_lack_a_fork: has_missed_some and has_sign_of_fork(mates, detached_count, kin.parents_heaps),
  }
}

// A process that's exiting shows no image, but has its pages until it's a zombie.
fn may_be_fork(stat: Stat, image: Text) -> Bool {
  not stat.is_zombie and (stat.has_exited or stat.image == image)
}

// Returns the most that a process could be sharing with nobody but its forks.
fn kept_in_maps(its_heaps: Heaps, parents: Heaps, sharers: Sharers) -> Int {
  var total = 0
  for address, heap in its_heaps {
    total += kept_in_map(heap, parents.get(address) else Heap {}, sharers)
  }

  total
}

fn kept_in_map(heap: Heap, parents: Heap, sharers: Sharers) -> Int {
  claim 0 <= result <= heap.unpaid

  // A process with no forks keeps nothing. One with forks keeps all of a map that the parent lacks
  // and that has no more users than they could be.
  claim if sharers.most < 2 { result == 0 }
  claim if sharers.most >= 2 and parents == Heap {} and heap.seen <= heap.share * sharers.most {
    result >= min(heap.seen, heap.unpaid)
  }

  // Nothing is kept of a map that the parent has too, if the whole program uses it or no fork was
  // missed.
  claim if parents.seen >= heap.seen and heap.share * sharers.program <= heap.seen { result == 0 }
  claim if parents.seen >= heap.seen and not sharers.may_lack_a_fork { result == 0 }

  if sharers.most < 2 { return 0 }

  // If all of its forks were read, their shares have already shown what it rewrote.
  rewritten = if sharers.may_lack_a_fork { rewritten_pages(heap, parents, sharers) } else { 0 }
  min(max(added_pages(heap, parents, sharers.most), rewritten), heap.unpaid)
}

// Returns the pages that the parent lacks, unless they have more users than the forks explain. Then
// the parent has only released them, and other workers have them too.
fn added_pages(heap: Heap, parents: Heap, most_sharers: Size) -> Int {
  (pages, share) = (heap.seen - parents.seen, heap.share - parents.share)

  // The kernel rounds a share down, so this allows a KiB and half a user more.
  if 2 * pages <= (share + 1) * (2 * most_sharers + 1) { max(pages, 0) } else { 0 }
}

// A process's own pages may also lie among inherited ones, where only its larger share gives them
// away. Each of its forks is taken to have the same share.
fn rewritten_pages(heap: Heap, parents: Heap, sharers: Sharers) -> Int {
  everyone = sharers.program - Int(parents.seen == 0)
  team = min(sharers.likely, everyone - 1)
  if team < 2 { return 0 }
  most_kept(team * heap.share, team * heap.seen, Size(team), Size(everyone))
}

// ---- Forks and commands ----

// A helper that was read is a command if it runs another program than its leader. This returns the
// inherited share of each of the rest. If the leader wasn't read, any helper may be its fork.
fn leaders_forks_shares(team: Team) -> List<Int> {
  leader = team.leaders_reading()
  team.mates.filter_map(mate => {
    is_command = leader is some(found) and mate.image != found.image
    if is_command or team.is_led_by(mate) { none } else { Int(mate.inherited_share) }
  })
}

// A child that wasn't read shows nothing of how it was started. It's taken for a command unless
// the processes of its worker's program show some sign of a fork.
fn has_sign_of_fork(mates: [read Teammate], detached_count: Int, parents: Heaps) -> Bool {
  [only] = mates else return true
  detached_count > 0 or only.has_fork or looks_just_forked(only, parents)
}

// A new fork takes away nearly all of a process's private pages, and they then make its share of
// their maps larger than the parent's.
fn looks_just_forked(mate: Teammate, parents: Heaps) -> Bool {
  var excess = 0
  for address, heap in mate.heaps {
    parents_share = parents.get(address)?.share else 0
    excess += min(max(heap.share - parents_share, 0), heap.unpaid)
  }

  excess > mate.own - mate.swapped
}
