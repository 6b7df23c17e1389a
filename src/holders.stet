// Lists the roster's seats by what their workers offer.
import bitset { BitSet }
import ./matching { Choice, Name, Offer }
import ./ranking { Kinship }

// Something about a worker that a need can ask for, or rule out.
pub type Feature = function(Name) | label(Name) | value(label: Name, value: Name)

pub spec fn has_feature(offer: Offer, feature: Feature) -> Bool {
  match feature {
    :function(name) => offer.functions.has(name)
    :label(label) => offer.labels.has(label)
    :value(label, value) => offer.labels.get(label) == value
  }
}

pub fn features_of(offer: Offer) -> List<Feature> {
  claim every feature: Feature { result.has(feature) == has_feature(offer, feature) }

  offer.functions.map(name => Feature.function(name))
    + offer.labels.map((label, _) => Feature.label(label))
    + offer.labels.map((label, value) => Feature.value(label, value))
}

// The seats that have each feature.
pub type Holders { pub readonly seats: Map<Feature, BitSet> = Map() }

pub spec fn Holders.has(self, feature: Feature, seat: Size) -> Bool {
  @seats.get(feature) is some(seats) and seats.has(seat)
}

pub fn Holders.new() -> Holders { Holders {} }

pub fn Holders.add(edit self, features: [Feature], seat: Size) {
  claim every feature: Feature {
    every it: Size {
      @has(feature, it) == ((it == seat and features.has(feature)) or (old self).has(feature, it))
    }
  }

  for added in features { @seats.get_or_insert(added, BitSet.new()).add(seat) }
}

pub fn Holders.remove(edit self, features: [Feature], seat: Size) {
  claim every feature: Feature {
    every it: Size {
      @has(feature, it)
        == (not (it == seat and features.has(feature)) and (old self).has(feature, it))
    }
  }

  for at, removed in features {
    invariant every feature: Feature {
      every it: Size {
        @has(feature, it)
          == (not (it == seat and features[..at].has(feature)) and (old self).has(feature, it))
      }
    }

    edit seats = @seats.get(removed) else continue
    seats.remove(seat)
    if seats.is_empty() { @seats.swap_remove(removed) }
  }
}

pub fn Holders.of_feature(self, feature: Feature) -> BitSet {
  claim every seat: Size { result.has(seat) == @has(feature, seat) }

  @seats.get(feature) else BitSet.new()
}

// Finds who has each ability among these features. A pool tends to share many, so neighbors that
// have the same holders are listed together.
pub fn Holders.kinships(self, features: [Feature]) -> List<Kinship> {
  proved require every feature in features { @seats.has(feature) }

  var kinships = List<Kinship>()
  for feature in features {
    if feature is :label(_) { continue }
    holders = @seats[feature]
    if edit kinships.last() is some(last) and last.holders.key() == holders.key() {
      last.abilities += 1
    } else {
      kinships.push(Kinship { holders, abilities: 1 })
    }
  }

  kinships
}

pub fn Holders.of_any(self, choice: Choice) -> BitSet {
  claim every seat: Size {
    result.has(seat) == any value in choice.values { @has(:value(choice.label, value), seat) }
  }

  var seats = BitSet.new()
  for value in choice.values {
    if @seats.get(:value(choice.label, value)) is some(it) { seats.add_all(it) }
  }

  seats
}
