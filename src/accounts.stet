// Divides a family's memory into what it pays for once and what each member adds. Every amount is
// in KiB.
part division, fairness, proofs/accounts, proofs/fairness

import ./filling
import ./footprint { Footprint, Region }
import ./owners { Holder }
import ./slices
import ./tally
import ./units { Total }

// What one member adds to the family.
pub data Charge { private: Int, swapped: Int }

pub data Accounts {
  charges: List<Charge> = [],  // One for each member, in order.
  rooms: List<Total> = [],     // What each would add if its buffers filled.
  inherited: Int = 0,
  files: Int = 0,
  segments: Int = 0,
  unfilled: Int = 0,  // The part of the shared segments that nobody has touched yet.

  // Room for inherited pages that are in swap. The members' shares of those are in their charges
  // too, but the forecast rounds a small worker up to a grown one, which would lose its share.
  inherited_swap: Int = 0,
}

// How many members map each object from each offset.
type Users = Map<(Text, Size), Int>

// The workers have to be in order of age, oldest first.
pub fn divide(take family: List<Holder>) -> Accounts {
  spec separated = slices.separate(old family)

  // It's just as division.stet says.
  claim is_division_of(result, separated, owners.of_segments(separated))
  claim covers_inherited(result, separated)

  // It does none of the harms in fairness.stet.
  claim pays_each_page_once(result, separated)
  claim every at, charge in result.charges { charges_nothing_shared(charge, separated, at) }
  claim every at, charge in result.charges { charges_own_buffers(charge, separated, at) }
  claim if slices.has_plain_names(family) {
    every at, charge in result.charges { charges_slices(charge, family, at) }
  }

  spec whole = family
  members = slices.separate(family)
  segment_owners = owners.of_segments(members)
  accounts = share_out(members, segment_owners)
  proof totals_agree(accounts, members, segment_owners)
  proof charges_are_fair(accounts, members, segment_owners)
  prove if slices.has_plain_names(whole) {
    every at, charge in accounts.charges { charges_slices(charge, whole, at) }
  } by {
    slices_are_charged(accounts, members, whole)
  }

  accounts
}

fn share_out(members: [Holder], segment_owners: Map<Text, Size>) -> Accounts {
  claim is_division_of(result, members, segment_owners) and covers_inherited(result, members)

  users = count_users(members)
  var charges = List<Charge>(), pool = Map<Text, Region>()
  for at, member in members {
    invariant charges.size == at

    spec before = pool
    charges.push(keep_or_pool(member.footprint, users, segment_owners, edit pool))
    proof one_more_member(before, pool, members[..at], member, users, segment_owners)
  }

  spec kept = charges
  var accounts = pay_for_pool(pool, segment_owners, charges)
  accounts.inherited = cost_of_shared(
    members.sum(member => member.footprint.inherited_share),
    members.map(member => member.footprint.inherited_seen).max() else 0,
  )
  accounts.inherited_swap = members.map(member => member.footprint.most_shared_swap()).max() else 0
  accounts.rooms = filling.rooms(members, segment_owners, pool)
  proof pool_is_paid(accounts, kept, pool, members, users, segment_owners)
  accounts
}

// Charges a member for its own pages and for the objects that only it maps, and pools the rest.
fn keep_or_pool(
  member: Footprint,
  users: Users,
  segment_owners: Map<Text, Size>,
  edit pool: Map<Text, Region>,
) -> Charge {
  claim is_kept_by(result, member, users, segment_owners)
  claim has_pooled(pool, old pool, member, users, segment_owners)

  var charge = Charge { private: member.own, swapped: member.swapped }
  for object, region in member.regions {
    invariant every name: Text {
      if not _rest.has(name) and member.regions.get(name) is some(view) {
        pool.get(name) is some(merged)
          and tally.is_merge_of(
            merged,
            (old pool).get(name),
            pooled_part(name, view, users, segment_owners),
          )
      } else {
        pool.get(name) == (old pool).get(name)
      }
    }

    blank = region.blank()
    edit pooled = pool.get_or_insert(object, blank)
    if users.get((object, region.offset)) == 1 and not segment_owners.has(object) {
      // Nobody else in the family maps this, so a new worker may well need one of its own. What is
      // left for the pool is the part that strangers pay for today.
      others_swap = min(region.others_swap, region.swapped)
      charge.private += region.lone + region.share + region.swapped - others_swap
      charge.swapped += region.swapped - others_swap
      pooled.merge(Region {
        ..blank,
        seen: max(region.seen - region.share, 0),
        swapped: others_swap,
      })
    } else {
      pooled.merge(region)
    }
  }

  charge
}

// Adds each pooled object to its owner's charge, or else to what's paid once.
fn pay_for_pool(
  pool: Map<Text, Region>,
  segment_owners: Map<Text, Size>,
  take charges: List<Charge>,
) -> Accounts {
  claim has_paid_for(result, charges, pool.entry_list(), segment_owners)

  spec kept = charges
  spec var done = 0
  var accounts = Accounts { charges }
  for object, region in pool {
    invariant done == pool.size - _rest.size()
    invariant has_paid_for(accounts, kept, pool.entry_list()[..done], segment_owners)

    cost = region.lone + region.swapped + cost_of_shared(region.share, region.seen)
    if segment_owners.get(object) is some(worker) {
      accounts.charges[worker].private += cost
      accounts.charges[worker].swapped += region.swapped
    } else if region.backing is :segment {
      accounts.segments += cost
      accounts.unfilled += max(region.size - cost, 0)
    } else {
      accounts.files += cost
    }

    spec done += 1
  }

  accounts
}

// Counts the members that map each object from each offset. Workers that each map a slice of their
// own don't share it, though it's one file.
fn count_users(members: [Holder]) -> Users {
  claim are_users_of(result, members)

  var users = Users()
  for at, member in members {
    invariant are_users_of(users, members[..at])

    spec before = users
    for object, region in member.footprint.regions {
      invariant every key: (Text, Size) {
        (users.get(key) else 0)
          == (before.get(key) else 0)
            + Int(not _rest.has(key.0) and member.footprint.regions.get(key.0)?.offset == key.1)
      }

      users.increment((object, region.offset))
    }
  }

  users
}

// The members' shares add up to the shared pages exactly, if nobody else uses them. A stranger or
// an unreadable worker takes a share away, but the family still needs all that one member sees.
fn cost_of_shared(sum_of_shares: Int, most_seen: Int) -> Int { max(sum_of_shares, most_seen) }
