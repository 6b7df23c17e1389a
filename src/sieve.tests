// The proofs don't cover what keeps the sieve small.
import random
import ./samples { some_need, some_offer }

test "a sieve finds the needs that an offer suits, and keeps nothing of those that go" (seed: u32) {
  var rng = random.new(seed), sieve = Sieve.new(), plain = Map<Size, Need>()
  for _ in 0..300 {
    lane = rng.below(100) + 1000 * rng.below(3)
    if plain.swap_remove(lane) is some(need) {
      sieve.remove(lane, need)
    } else {
      plain[lane] = some_need(edit rng)
      sieve.add(lane, plain[lane])
    }

    offer = some_offer(edit rng)
    suited = plain.filter((_, need) => offer.suits(need))
    expect sieve.suited_by(offer).list() == suited.keys().sorted()
  }

  for lane, need in plain { sieve.remove(lane, need) }
  expect sieve.functions.is_empty()
  expect sieve.columns.all(
    it => it.labels.is_empty() and it.values.pages.all(page => page.is_empty())
  )
}
