import ./smaps { Mapping }

type Who = Int where 0 <= it < 5
type Place = Int where 0 <= it < 8
data Drawn { who: Who, place: Place, is_wide: Bool, lone: Place, seen: Place, swapped: Place }

fn Drawn.mapping(self) -> Mapping {
  Mapping {
    backing: :segment,
    object: "arena",
    is_shared: true,
    offset: 100 * @place,
    size: if @is_wide { 200 } else { 100 },
    private: @lone,
    shared: 2 * @seen,
    share: @seen,
    swap: @swapped,
  }
}

fn Drawn.shows(self, place: Int) -> Bool { place == @place or (@is_wide and place == @place + 1) }

test "a member whose maps meet no slice keeps its view just as it was" (maps: [Drawn; 6]) {
  family = List.filled_by(5, at => Holder {
    role: if at == 0 { :parent } else { :worker },
    footprint: footprint.of_process(
      maps.filter(map => map.who == at).map(map => map.mapping()),
      page_tables: 0,
    ),
  })

  members = separate(family)
  sliced = maps.filter(map => members[map.who].footprint.regions.any((name, _) => name != "arena"))
  for at, member in members {
    if maps.any(
      map => map.who == at and sliced.any(other => map.shows(other.place) or other.shows(map.place))
    ) {
      continue
    }

    expect member.footprint == family[at].footprint
  }
}
