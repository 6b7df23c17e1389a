// The proofs don't cover what keeps the sieve small.
import random
import ./samples { some_need, some_offer }

test "a sieve finds the needs that an offer suits, and keeps nothing of those that go" (seed: u32) {
  var rng = random.new(seed), sieve = Sieve.new(), plain = Map<Size, Need>()
  for _ in 0..300 {
    number = rng.below(100) + 1000 * rng.below(3)
    if plain.swap_remove(number) is some(need) {
      sieve.remove(number, need)
    } else {
      plain[number] = some_need(edit rng)
      sieve.add(number, plain[number])
    }

    offer = some_offer(edit rng)
    suited = plain.filter((_, need) => offer.suits(need))
    expect sieve.suited_by(offer).list() == suited.keys().sorted()
  }

  for number, need in plain { sieve.remove(number, need) }
  expect sieve.functions.is_empty()
  expect sieve.columns.all(
    it => it.labels.is_empty() and it.values.pages.all(page => page.is_empty())
  )
}
