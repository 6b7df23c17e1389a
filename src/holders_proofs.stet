// What the ranking should count, and why it still does when a worker comes or goes. None of this
// runs.
part of holders

// The ranking knows how many workers have each of a seat's abilities.
pub spec fn is_ranked(holders: Holders, ranking: Ranking) -> Bool {
  opaque
  every level: Size {
    every seat: Size {
      ranking.count_of(level, seat) == holders.abilities(level, seat)
    }
  }
}

// The feature is an ability that the seat has, and that just `level` seats have in all. A label is
// only an ability with its value.
spec fn is_counted(feature: Feature, seats: BitSet?, level: Int, seat: Size) -> Bool {
  feature is not :label(_) and seats is some(it) and counts_for(it, level, seat)
}

// How many features are like that.
spec fn Holders.abilities(self, level: Int, seat: Size) -> Int {
  opaque
  @abilities_apart_from([], level, seat)
}

spec fn Holders.abilities_among(self, features: [Feature], level: Int, seat: Size) -> Int {
  features.count(feature => is_counted(feature, @seats.get(feature), level, seat))
}

spec fn Holders.abilities_apart_from(self, features: [Feature], level: Int, seat: Size) -> Int {
  @seats.entry_list().count(entry => is_counted_apart_from(features, entry, level, seat))
}

spec fn is_counted_apart_from(
  features: [Feature],
  entry: MapEntry<Feature, BitSet>,
  level: Int,
  seat: Size,
) -> Bool {
  not features.has(entry.key) and is_counted(entry.key, entry.value, level, seat)
}

pub spec fn are_distinct(features: [Feature]) -> Bool {
  every j in 0..features.size {
    every i in 0..j { features[i] != features[j] }
  }
}

// All other features count as they did.
spec fn keeps_others(holders: Holders, was: Holders, features: [Feature]) -> Bool {
  every level: Size {
    every seat: Size {
      holders.abilities_apart_from(features, level, seat)
        == was.abilities_apart_from(features, level, seat)
    }
  }
}

// `more` is `fewer` and one more seat, which has just these features.
spec fn differ_by(more: Holders, fewer: Holders, features: [Feature], seat: Size) -> Bool {
  are_distinct(features) and keeps_others(more, fewer, features) and every feature: Feature {
    not fewer.has(feature, seat) and every it: Size {
      more.has(feature, it) == ((it == seat and features.has(feature)) or fewer.has(feature, it))
    }
  }
}

// The kinships count each ability among the features once, with its own holders.
spec fn lists_once(kinships: [Kinship], holders: Holders, features: [Feature]) -> Bool {
  every level: Int {
    every seat: Size {
      abilities_in(kinships, level, seat) == holders.abilities_among(features, level, seat)
    }
  }
}

// A seat's coming moves each of its abilities up a level, and leaves the others where they were.
proof fn moves_levels(
  more: Holders,
  fewer: Holders,
  features: [Feature],
  seat: Size,
  kinships: [Kinship],
) {
  require differ_by(more, fewer, features, seat) and lists_once(kinships, more, features)
  claim every level: Size {
    every it: Size {
      others = more.abilities(level, it) - abilities_in(kinships, level, it)
      others >= 0
        and fewer.abilities(level, it) == others + abilities_without(kinships, seat, level, it)
    }
  } by {
    // On both sides the count splits in two, and only the part for these features differs.
    splits(more, features, level, it)
    splits(fewer, features, level, it)
    moves_up(more, fewer, features, seat, level, it)
  }
}

proof fn splits(holders: Holders, features: [Feature], level: Int, seat: Size) {
  require are_distinct(features)
  claim holders.abilities(level, seat)
    == holders.abilities_among(features, level, seat)
      + holders.abilities_apart_from(features, level, seat)

  last = features.last() else return
  rest = features[..features.size - 1]
  splits(holders, rest, level, seat)
  prove every feature: Feature {
    features.has(feature) == (feature == last or rest.has(feature))
  }

  entries = holders.seats.entry_list()
  if entries.find_where(entry => entry.key == last) is some(at) {
    count_differs_at(
      entries,
      at,
      entry => is_counted_apart_from(rest, entry, level, seat),
      entry => is_counted_apart_from(features, entry, level, seat),
    )
  }
}

proof fn moves_up(
  more: Holders,
  fewer: Holders,
  features: [Feature],
  seat: Size,
  level: Int,
  it: Size,
) {
  require differ_by(more, fewer, features, seat)
  claim fewer.abilities_among(features, level, it)
    == if it == seat { 0 } else { more.abilities_among(features, level + 1, it) }

  prove every feature in features {
    is_counted(feature, fewer.seats.get(feature), level, it)
      == (it != seat and is_counted(feature, more.seats.get(feature), level + 1, it))
  } by {
    if more.seats.get(feature) is some(set) and fewer.seats.get(feature) is some(was) {
      grows_by_one(set, was, seat)
    }
  }
}
