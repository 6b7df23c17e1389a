// Random needs and offers, for the tests of the sieve, the backlog and the roster.
import random
import ./matching { Choice, Condition, Label, Name, Need, Offer }

// There are only four, so needs and offers often match.
fn some_name(edit rng: random.Rng) -> Name { "{rng.below(4)}" }

pub fn some_need(edit rng: random.Rng) -> Need {
  conditions = List.filled_by(rng.below(4), _ => {
    label = some_name(edit rng)
    choice = Choice { label, values: List.filled_by(1 + rng.below(3), _ => some_name(edit rng)) }
    match rng.below(6) {
      0 => Condition.present(Label { label })
      1 => Condition.absent(Label { label })
      2 => Condition.one_of(choice)
      else => Condition.none_of(choice)
    }
  })

  Need { function: some_name(edit rng), conditions }
}

pub fn some_offer(edit rng: random.Rng) -> Offer {
  functions = List.filled_by(1 + rng.below(5), _ => some_name(edit rng))
  labels = List.filled_by(rng.below(4), _ => (some_name(edit rng), some_name(edit rng)))
  Offer { functions: Set.of(functions), labels: Map.of_pairs(labels), slots: 1 }
}

// Its functions and labels run from ones that most workers have to ones that hardly any do.
pub fn some_offer_with_rare_abilities(edit rng: random.Rng) -> Offer {
  functions: List<Name> = List.filled_by(1 + rng.below(6), _ => "f{rng.below(1 + rng.below(9))}")
  labels: List<(Name, Name)> =
    List.filled_by(rng.below(3), n => ("l{n}", "{rng.below(4 + 40 * n)}"))
  Offer { functions: Set.of(functions), labels: Map.of_pairs(labels), slots: 3 }
}
