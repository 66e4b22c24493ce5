// What footprints add up to, in plain terms. Only claims use these, and they share no helper with
// the code that they check. A view is one process's region of a file or a segment.
import ./footprint { Footprint, Region }

// Its private pages and page tables, and its share of every other page, as the kernel divides them.
// Among all who use a page, the shares add up to that page. It leaves out an object's own swap.
pub spec fn fair_share(member: Footprint) -> Int {
  member.own + member.inherited_share + shares_in(member.regions)
}

pub spec fn shares_in(regions: Map<Text, Region>) -> Int {
  regions.entry_list().sum(entry => entry.value.lone + entry.value.share)
}

pub spec fn views_of(members: [Footprint], object: Text) -> [Region] {
  members.flat_map(member => if member.regions.get(object) is some(view) { [view] } else { [] })
}

pub spec fn most(amounts: [Int]) -> Int {
  claim result >= 0 and every amount in amounts { amount <= result }
  claim result == 0 or amounts.has(result)

  last = amounts.last() else return 0
  max(most(amounts[..amounts.size - 1]), last)
}

// Lone pages and shares add up. The other amounts count the same pages again in each view.
pub spec fn stands_for(region: Region, views: [Region]) -> Bool {
  region.lone == views.sum(view => view.lone)
    and region.share == views.sum(view => view.share)
    and region.seen == most(views.map(view => Int(view.seen)))
    and region.swapped == most(views.map(view => Int(view.swapped)))
    and region.size == most(views.map(view => Int(view.size)))
    and (region.backing is :segment) == views.any(view => view.backing is :segment)
}

// It has a region for the object just if there's a view of it, and that stands for them all.
pub spec fn sums_up(region: Region?, views: [Region]) -> Bool {
  if region is some(found) { views.size > 0 and stands_for(found, views) } else { views.size == 0 }
}

// It's the earlier region, if there was one, with one more view added.
pub spec fn is_merge_of(merged: Region, earlier: Region?, view: Region) -> Bool {
  was = earlier else Region { backing: view.backing, offset: view.offset }
  merged.lone == was.lone + view.lone
    and merged.share == was.share + view.share
    and merged.seen == max(was.seen, view.seen)
    and merged.swapped == max(was.swapped, view.swapped)
    and merged.size == max(was.size, view.size)
    and (merged.backing is :segment) == (was.backing is :segment or view.backing is :segment)
}
