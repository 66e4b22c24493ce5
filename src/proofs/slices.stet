// Ties the cuts to the family that they were found in, and follows them as they're made.
part of slices

// They're the views of a segment that the first `count` members have.
spec fn are_views_of(views: [View], family: [Holder], count: Int, object: Text) -> Bool {
  views.all_distinct(view => view.at)
    and (every view in views {
      view.at < count and segment_view(family, view.at, object) == view.region
    })
    and every at in 0..count {
      segment_view(family, at, object) is none or any view in views { view.at == at }
    }
}

spec fn is_clear_of(window: Window, at: Int, views: [View], family: [Holder]) -> Bool {
  window.size > 0 and every other in views {
    if other.at != at and family.get(other.at)?.role.is_host() != true {
      every rival in other.region.windows { leaves_alone(rival, window) }
    }
  }
}

spec fn has_twin_in(window: Window, at: Int, views: [View], family: [Holder]) -> Bool {
  any other in views {
    other.at != at
      and family.get(other.at)?.role.is_host() != true
      and any twin in other.region.windows {
        twin.offset == window.offset and twin.size == window.size
      }
  }
}

proof fn rivals_tell(window: Window, at: Int, object: Text, views: [View], family: [Holder]) {
  require are_views_of(views, family, family.size, object)

  claim if is_apart(window, family, at, object) { is_clear_of(window, at, views, family) }
  claim if has_twin(window, family, at, object) { has_twin_in(window, at, views, family) }
}

spec fn is_cut_of(cut: Cut, family: [Holder]) -> Bool {
  is_well_named(cut.name, cut.worker, cut.object)
    and not is_common(family, cut.object)
    and segment_view(family, cut.worker, cut.object) is some(view)
    and is_slice_of(cut.slice, view.windows, family, cut.worker, cut.object)
}

spec fn has_cut(cuts: [Cut], worker: Int, object: Text) -> Bool {
  any cut in cuts { cut.worker == worker and cut.object == object }
}

spec fn are_cuts_of(cuts: [Cut], family: [Holder]) -> Bool {
  (every cut in cuts { is_cut_of(cut, family) })
    and cuts.all_distinct(cut => (cut.worker, cut.object))
    and every object: Text {
      every at in 0..family.size {
        if is_sliced(family, at, object) { has_cut(cuts, at, object) }
      }
    }
}

spec fn is_cut_from(after: [Holder], before: [Holder], cut: Cut) -> Bool {
  after.size == before.size and every at in 0..before.size {
    every name: Text {
      (now, was) = (after[at].footprint.regions, before[at].footprint.regions)
      if at == cut.worker and name == cut.name {
        now.get(name) is some(slice) and is_filled_from(slice, cut.slice)
      } else {
        name == cut.object or now.get(name) == was.get(name)
      }
    }
  }
}

spec fn has_made(members: [Holder], family: [Holder], cuts: [Cut]) -> Bool {
  members.size == family.size
    and (every cut in cuts {
      has_own_slice(members, family, cut.worker, cut.object, cut.name)
    })
    and (every at, holder in family {
      every object, view in holder.footprint.regions {
        not is_common(family, object) or members[at].footprint.regions.get(object) == view
      }
    })
    and every at, member in members {
      every name, _ in member.footprint.regions {
        not name.has('\n') or any cut in cuts { cut.worker == at and name == cut.name }
      }
    }
}

spec fn is_well_named(name: Text, worker: Size, object: Text) -> Bool {
  opaque

  name.bytes == signed_decimal(worker) + ['\n'] + object.bytes
}

proof fn names_differ(cut: Cut, other: Cut) {
  require is_well_named(cut.name, cut.worker, cut.object),
    is_well_named(other.name, other.worker, other.object)

  claim cut.name.has('\n')
  claim if cut.name == other.name { cut.worker == other.worker and cut.object == other.object }
}

proof fn one_more_cut(
  before: [Holder],
  after: [Holder],
  family: [Holder],
  cuts: [Cut],
  index: Size,
) {
  require index < cuts.size, has_plain_names(family), are_cuts_of(cuts, family)
  require has_made(before, family, cuts[..index]), is_cut_from(after, before, cuts[index])

  spec cut = cuts[index]
  spec name = cut.name
  claim every member in before { not member.footprint.regions.has(name) }
  claim has_made(after, family, cuts[..index + 1])

  prove is_cut_of(cut, family) and not cut.object.has('\n')
  names_differ(cut, cut)
  prove every done in cuts[..index] {
    done.name != name and done.name.has('\n') and not done.object.has('\n')
  } by {
    names_differ(done, cut)
  }

  prove has_own_slice(after, family, cut.worker, cut.object, cut.name)
  prove every done in cuts[..index] {
    has_own_slice(after, family, done.worker, done.object, done.name)
  }
}

proof fn all_cuts(members: [Holder], family: [Holder], cuts: [Cut]) {
  require are_cuts_of(cuts, family), has_made(members, family, cuts)

  claim has_separated(members, family)
}
