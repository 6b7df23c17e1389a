import random

const member_count = 200

fn some_members(edit rng: random.Rng) -> List<Size> {
  BitSet.of(List.filled_by(rng.below(member_count), _ => rng.below(member_count))).list()
}

test "a tally compares its members as their plain counts do" (seed: u32) {
  var rng = random.new(seed), tally = Tally.new(), plain = List.filled(member_count, 0)
  for _ in 0..100 {
    member = rng.below(member_count)
    plain[member] = rng.below(1 << rng.below(40))
    tally.set(member, plain[member])

    amount = rng.below(19) - 9
    changed = some_members(edit rng).filter(it => plain[it] + amount >= 0)
    for it in changed { plain[it] += amount }
    tally.add(BitSet.of(changed), amount)

    members = some_members(edit rng)
    counts = members.map(it => plain[it])
    expect members.map(it => tally.get(it)) == counts

    var lowest = BitSet.of(members), highest = BitSet.of(members)
    tally.keep_lowest(edit lowest)
    tally.keep_highest(edit highest)
    expect lowest.list() == members.filter(it => plain[it] == counts.min())
    expect highest.list() == members.filter(it => plain[it] == counts.max())

    how_many = 1 + rng.below(80)
    var first = BitSet.of(members)
    tally.keep_first(edit first, how_many)
    expect first.list() == members.filter(it => counts.count(other => other < plain[it]) < how_many)
  }

  for member, count in plain { tally.add(BitSet.of([member]), -count) }
  expect tally.is_all_zero()
}
