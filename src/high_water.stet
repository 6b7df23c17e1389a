// Says when collections should give back their spare room, which they never do by themselves.

const few_items = 16  // Room for this many isn't worth giving back.

// The most items that they've held since they last did.
pub type HighWater { most: Int = 0 }

pub fn HighWater.new() -> HighWater { HighWater {} }

pub fn HighWater.note(edit self, items: Int) { @most = max(@most, items) }

// This waits until three quarters of the items have gone, so shrinking costs little for each one.
pub fn HighWater.should_shrink(edit self, items: Int) -> Bool {
  if @most <= few_items or items > @most / 4 { return false }
  @most = items
  true
}

test "room is given back a few times on the way down, and not for a small ebb" {
  var mark = HighWater.new(), shrunk_at = List<Int>()
  mark.note(1000)
  for items in reverse 0..1000 {
    if mark.should_shrink(items) { shrunk_at.push(items) }
    mark.note(items)
  }

  expect shrunk_at == [250, 62, 15]
}
