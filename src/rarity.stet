// Ranks workers by how rare their abilities are, so that a call goes to the one that's easiest to
// spare. An ability is a function, or a label with its value.
import ./ledger { WorkerId }
import ./matching { Name, Offer }

type Ability = function(Name) | label(Name, Name)

pub type Tiers = Frozen<List<List<WorkerId>>>

pub type Ranking {
  abilities: Map<WorkerId, List<Ability>> = Map(),
  holders: Map<Ability, Int> = Map(),

  // This is none after a worker joins or leaves, so that a burst of those costs one ranking.
  cached_tiers: Tiers? = none,
}
  // The counts and the cache are never out of date.
  claim every ability: Ability {
    (@holders.get(ability) else 0) == times_listed(ability, @abilities)
  }
  claim if @cached_tiers is some(tiers) { lists_each(tiers, @abilities) }

spec fn times_listed(ability: Ability, abilities: Map<WorkerId, List<Ability>>) -> Int {
  abilities.values().sum(list => list.count_of(ability))
}

spec fn lists_each(tiers: [List<WorkerId>], abilities: Map<WorkerId, List<Ability>>) -> Bool {
  every worker: WorkerId {
    abilities.has(worker) == any tier in tiers { tier.has(worker) }
  }
}

pub spec fn Ranking.has(self, worker: WorkerId) -> Bool { @abilities.has(worker) }

pub fn Ranking.new() -> Ranking {
  claim every worker: WorkerId { not result.has(worker) }

  Ranking {}
}

pub fn Ranking.add(edit self, worker: WorkerId, offer: Offer) {
  proved require not @has(worker)
  claim every other: WorkerId { @has(other) == (other == worker or (old self).has(other)) }

  abilities = offer.functions.map(name => Ability.function(name))
    + offer.labels.map((name, value) => Ability.label(name, value))
  for at, ability in abilities {
    invariant every it: Ability {
      (@holders.get(it) else 0) == times_listed(it, @abilities) + abilities[..at].count_of(it)
    }

    @holders.get_or_insert(ability, 0) += 1
  }

  @abilities[worker] = abilities
  @cached_tiers = none
}

pub fn Ranking.remove(edit self, worker: WorkerId) {
  proved require @has(worker)
  claim every other: WorkerId { @has(other) == (other != worker and (old self).has(other)) }

  abilities = @abilities.swap_remove(worker) else never
  for at, ability in abilities {
    invariant every it: Ability {
      (@holders.get(it) else 0) == times_listed(it, @abilities) + abilities[at..].count_of(it)
    }

    edit count = @holders[ability]
    count -= 1
    if count == 0 { @holders.swap_remove(ability) }
  }

  @cached_tiers = none
}

// Groups the workers that are equally rare, commonest first.
pub fn Ranking.tiers(edit self) -> Tiers {
  claim every worker: WorkerId {
    @has(worker) == (old self).has(worker)
      and @has(worker) == any tier in result { tier.has(worker) }
  }

  if @cached_tiers is none { @cached_tiers = Frozen.of(@rank()) }
  @cached_tiers else never
}

fn Ranking.rank(self) -> List<List<WorkerId>> {
  claim lists_each(result, @abilities)

  var tiers = Map<List<Int>, List<WorkerId>>()
  for worker, abilities in @abilities {
    invariant every done, its in @abilities {
      _rest.has(done) or (tiers.get(@rarity(its)) is some(tier) and tier.has(done))
    }

    invariant every _, tier in tiers {
      every it in tier { @abilities.has(it) }
    }

    tiers.get_or_insert(@rarity(abilities), []).push(worker)
  }

  tiers.into_list().sorted_by(tier => tier.0).map(tier => tier.1)
}

// Lists how rare each ability is, rarest first, where a higher number is rarer. So workers compare
// by their rarest abilities, then by their next rarest, and one that has no more is the commoner.
fn Ranking.rarity(self, abilities: [Ability]) -> List<Int> {
  proved require every ability in abilities { (@holders.get(ability) else 0) > 0 }

  abilities.map(ability => -@holders[ability]).sorted().reversed()
}
