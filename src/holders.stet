// Lists the roster's seats by what their workers offer.
part holders_proofs

import bitset { BitSet }
import ./census { grows_by_one }
import ./matching { Choice, Name, Offer }
import ./ranking { Kinship, Ranking, abilities_in, abilities_without, counts_for }

// Something about a worker that a need can ask for, or rule out.
pub type Feature = function(Name) | label(Name) | value(label: Name, value: Name)

pub spec fn has_feature(offer: Offer, feature: Feature) -> Bool {
  match feature {
    :function(name) => offer.functions.has(name)
    :label(label) => offer.labels.has(label)
    :value(label, value) => offer.labels.get(label) == value
  }
}

pub fn features_of(offer: Offer) -> List<Feature> {
  claim every feature: Feature { result.has(feature) == has_feature(offer, feature) }
  claim are_distinct(result)

  offer.functions.map(name => Feature.function(name))
    + offer.labels.map((label, _) => Feature.label(label))
    + offer.labels.map((label, value) => Feature.value(label, value))
}

// The seats that have each feature.
pub type Holders { pub readonly seats: Map<Feature, BitSet> = Map() }

pub spec fn Holders.has(self, feature: Feature, seat: Size) -> Bool {
  @seats.get(feature) is some(seats) and seats.has(seat)
}

pub fn Holders.new() -> Holders { Holders {} }

// Gives a seat its features, and brings the ranking up to date.
pub fn Holders.add(edit self, features: [Feature], seat: Size, edit ranking: Ranking) {
  proved require is_ranked(self, ranking) and are_distinct(features)
  proved require every feature: Feature { not @has(feature, seat) }
  claim is_ranked(self, ranking) and differ_by(self, old self, features, seat)

  @put_seat(features, seat)
  kinships = @kinships(features)
  proof moves_levels(self, old self, features, seat, kinships)
  ranking.add(seat, kinships)
}

pub fn Holders.remove(edit self, features: [Feature], seat: Size, edit ranking: Ranking) {
  proved require is_ranked(self, ranking) and are_distinct(features)
  proved require every feature: Feature { @has(feature, seat) == features.has(feature) }
  claim is_ranked(self, ranking) and differ_by(old self, self, features, seat)

  kinships = @kinships(features)
  @take_seat(features, seat)
  proof moves_levels(old self, self, features, seat, kinships)
  ranking.remove(seat, kinships)
}

fn Holders.put_seat(edit self, features: [Feature], seat: Size) {
  claim every feature: Feature {
    every it: Size {
      @has(feature, it) == ((it == seat and features.has(feature)) or (old self).has(feature, it))
    }
  }

  claim keeps_others(self, old self, features)

  for added in features {
    invariant keeps_others(self, old self, features)

    @seats.get_or_insert(added, BitSet.new()).add(seat)
  }
}

fn Holders.take_seat(edit self, features: [Feature], seat: Size) {
  claim every feature: Feature {
    every it: Size {
      @has(feature, it)
        == (not (it == seat and features.has(feature)) and (old self).has(feature, it))
    }
  }

  claim keeps_others(self, old self, features)

  for at, removed in features {
    invariant keeps_others(self, old self, features)
    invariant every feature: Feature {
      every it: Size {
        @has(feature, it)
          == (not (it == seat and features[..at].has(feature)) and (old self).has(feature, it))
      }
    }

    edit seats = @seats.get(removed) else continue
    seats.remove(seat)
    if seats.is_empty() { @seats.swap_remove(removed) }
  }
}

pub fn Holders.of_feature(self, feature: Feature) -> BitSet {
  claim every seat: Size { result.has(seat) == @has(feature, seat) }

  @seats.get(feature) else BitSet.new()
}

// Finds who has each ability among these features. A pool tends to share many, so neighbors that
// have the same holders are listed together.
fn Holders.kinships(self, features: [Feature]) -> List<Kinship> {
  proved require every feature in features { @seats.has(feature) }
  claim lists_once(result, self, features)
  claim every kinship in result {
    any feature in features { identical(kinship.holders, @seats[feature]) }
  }

  var kinships = List<Kinship>()
  for at, feature in features {
    invariant lists_once(kinships, self, features[..at])
    invariant every kinship in kinships {
      any it in features { identical(kinship.holders, @seats[it]) }
    }

    if feature is :label(_) { continue }
    holders = @seats[feature]
    if edit kinships.last() is some(last) and last.holders.key() == holders.key() {
      last.abilities += 1
    } else {
      kinships.push(Kinship { holders, abilities: 1 })
    }
  }

  kinships
}

pub fn Holders.of_any(self, choice: Choice) -> BitSet {
  claim every seat: Size {
    result.has(seat) == any value in choice.values { @has(:value(choice.label, value), seat) }
  }

  var seats = BitSet.new()
  for value in choice.values {
    if @seats.get(:value(choice.label, value)) is some(it) { seats.add_all(it) }
  }

  seats
}
