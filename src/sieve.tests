// The proofs don't cover what keeps the sieve small.
import random
import ./matching { Label }

fn some_name(edit rng: random.Rng) -> Name { "{rng.below(4)}" }

pub fn some_need(edit rng: random.Rng) -> Need {
  conditions = List.filled_by(rng.below(4), _ => {
    label = some_name(edit rng)
    choice = Choice { label, values: List.filled_by(1 + rng.below(3), _ => some_name(edit rng)) }
    match rng.below(6) {
      0 => Condition.present(Label { label })
      1 => Condition.absent(Label { label })
      2 => Condition.one_of(choice)
      else => Condition.none_of(choice)
    }
  })

  Need { function: some_name(edit rng), conditions }
}

pub fn some_offer(edit rng: random.Rng) -> Offer {
  functions = List.filled_by(1 + rng.below(5), _ => some_name(edit rng))
  labels = List.filled_by(rng.below(4), _ => (some_name(edit rng), some_name(edit rng)))
  Offer { functions: Set.of(functions), labels: Map.of_pairs(labels), slots: 1 }
}

test "a sieve finds the needs that an offer suits, and keeps nothing of those that go" (seed: u32) {
  var rng = random.new(seed), sieve = Sieve.new(), plain = Map<Size, Need>()
  for _ in 0..300 {
    number = rng.below(100) + 1000 * rng.below(3)
    if plain.swap_remove(number) is some(need) {
      sieve.remove(number, need)
    } else {
      plain[number] = some_need(edit rng)
      sieve.add(number, plain[number])
    }

    offer = some_offer(edit rng)
    suited = plain.filter((_, need) => offer.suits(need))
    expect sieve.suited_by(offer).list() == suited.keys().sorted()
  }

  for number, need in plain { sieve.remove(number, need) }
  expect sieve.functions.is_empty()
  expect sieve.columns.all(
    it => it.labels.is_empty() and it.values.pages.all(page => page.is_empty())
  )
}
