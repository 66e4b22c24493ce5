// Divides a family's memory into what it pays for once and what each member adds. Every amount is
// in KiB.
import ./footprint { Region }
import ./owners { Holder }
import ./slices

// What one member adds to the family.
pub data Charge { private: Int, swapped: Int }

pub data Accounts {
  charges: List<Charge> = [],  // One for each member, in order.
  inherited: Int = 0,
  files: Int = 0,
  segments: Int = 0,
  unfilled: Int = 0,  // The part of the shared segments that nobody has touched yet.

  // Room for inherited pages that are in swap. The members' shares of those are in their charges
  // too, but the forecast rounds a small worker up to a grown one, which would lose its share.
  inherited_swap: Int = 0,
}

// The workers have to be in order of age, oldest first.
pub fn divide(take family: List<Holder>) -> Accounts {
  members = slices.separate(family)
  users = count_users(members)
  segment_owners = owners.of_segments(members)
  var accounts = Accounts {}, pool = Map<Text, Region>()
  for Holder { footprint: member, .. } in members {
    var charge = Charge { private: member.own, swapped: member.swapped }
    for object, region in member.regions {
      blank = Region { backing: region.backing, offset: region.offset }
      edit pooled = pool.get_or_insert(object, blank)
      if users.get((object, region.offset)) == 1 and not segment_owners.has(object) {
        // Nobody else in the family maps this, so a new worker may well need one of its own. What
        // is left for the pool is the part that strangers pay for today.
        charge.private += region.lone + region.share + region.swapped
        charge.swapped += region.swapped
        pooled.seen = max(pooled.seen, region.seen - region.share)
      } else {
        pooled.merge(region)
      }
    }

    accounts.charges.push(charge)
  }

  for object, region in pool {
    cost = region.lone + region.swapped + cost_of_shared(region.share, region.seen)
    if segment_owners.get(object) is some(worker) {
      accounts.charges[worker].private += cost
      accounts.charges[worker].swapped += region.swapped
    } else if region.backing is :segment {
      accounts.segments += cost
      accounts.unfilled += max(region.size - cost, 0)
    } else {
      accounts.files += cost
    }
  }

  accounts.inherited = cost_of_shared(
    members.sum(member => member.footprint.inherited_share),
    members.map(member => member.footprint.inherited_seen).max() else 0,
  )
  accounts.inherited_swap = members.map(member => member.footprint.most_shared_swap()).max() else 0
  accounts
}

// Counts the members that map each object from each offset. Workers that each map a slice of their
// own don't share it, though it's one file.
fn count_users(members: [Holder]) -> Map<(Text, Size), Int> {
  var users = Map<(Text, Size), Int>()
  for member in members {
    for object, region in member.footprint.regions { users.increment((object, region.offset)) }
  }

  users
}

// The members' shares add up to the shared pages exactly, if nobody else uses them. A stranger or
// an unreadable worker takes a share away, but the family still needs all that one member sees.
fn cost_of_shared(sum_of_shares: Int, most_seen: Int) -> Int { max(sum_of_shares, most_seen) }
