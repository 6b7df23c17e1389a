// The model's tests have too few workers to fill a row.
import random

test "the best seat is the one that a look at every seat finds" (seed: u32) {
  var rng = random.new(seed), vacancies = Vacancies.new(), plain = Map<Size, Vacancy>()
  for _ in 0..300 {
    seat = rng.below(200)
    worker = WorkerId(seat * 7 % 200)
    vacancy = Vacancy { worker, tier: rng.below(3), free_slots: rng.below(4) }
    vacancies.set(seat, vacancy)
    plain[seat] = vacancy

    seats: List<Size> = List.filled_by(rng.below(200), _ => rng.below(250))
    able = seats.filter(it => (plain.get(it)?.free_slots else 0) > 0)
    expect vacancies.best_for(Audience.of(BitSet.of(seats)))
      == able.min_by(it => (plain[it].tier, -plain[it].free_slots, plain[it].worker))
  }
}
