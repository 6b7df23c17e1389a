// Ranks workers by how rare their abilities are, so that a call goes to the one that's easiest to
// spare. An ability is a function, or a label with its value.
import ./ledger { WorkerId }
import ./matching { Name, Offer }

type Ability = function(Name) | label(Name, Name)

pub type Ranking {
  abilities: Map<WorkerId, List<Ability>> = Map(),
  holders: Map<Ability, Int> = Map(),

  // This is none after a worker joins or leaves, so that a burst of those costs one ranking.
  cached_tiers: List<List<WorkerId>>? = none,
}

pub fn Ranking.new() -> Ranking { Ranking {} }

pub fn Ranking.add(edit self, worker: WorkerId, offer: Offer) {
  abilities = offer.functions.map(name => Ability.function(name))
    + offer.labels.map((name, value) => Ability.label(name, value))
  for ability in abilities { @holders.increment(ability) }
  @abilities[worker] = abilities
  @cached_tiers = none
}

pub fn Ranking.remove(edit self, worker: WorkerId) {
  for ability in @abilities.swap_remove(worker) else panic("every worker is ranked") {
    edit count = @holders.get(ability) else panic("every ability is counted")
    count -= 1
    if count == 0 { @holders.swap_remove(ability) }
  }

  @cached_tiers = none
}

// Offers `choose` each group of equally rare workers, commonest first, until it picks one.
pub fn Ranking.find_commonest(edit self, choose: fn([WorkerId]) -> WorkerId?) -> WorkerId? {
  if @cached_tiers is none { @cached_tiers = @rank() }
  for tier in @cached_tiers else panic("the workers have just been ranked") {
    if choose(tier) is some(worker) { return worker }
  }

  none
}

fn Ranking.rank(self) -> List<List<WorkerId>> {
  var tiers = Map<List<Int>, List<WorkerId>>()
  for worker, abilities in @abilities { tiers.get_or_insert(@rarity(abilities), []).push(worker) }

  tiers.into_list().sorted_by(tier => tier.0).map(tier => tier.1)
}

// Lists how rare each ability is, rarest first, where a higher number is rarer. So workers compare
// by their rarest abilities, then by their next rarest, and one that has no more is the commoner.
fn Ranking.rarity(self, abilities: [Ability]) -> List<Int> {
  abilities
    .map(ability => -(@holders.get(ability) else panic("every ability is counted")))
    .sorted()
    .reversed()
}
