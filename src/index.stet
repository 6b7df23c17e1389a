// Lists numbers under names. Its memory goes by how many are listed, however high they are, yet a
// name's numbers can be marked in a set of bits 64 at a time.
import bitset { BitSet }
import ./matching { Name }

// A set of numbers that's being gathered.
pub type Marks { words: List<u64> = [] }

spec fn has_bit(word: u64, number: Size) -> Bool { ((word >> (number % 64)) & 1) == 1 }

fn bit_of(number: Size) -> u64 { u64(1) << (number % 64) }

pub spec fn Marks.has(self, number: Size) -> Bool {
  opaque
  number / 64 < @words.size and has_bit(@words[number / 64], number)
}

pub fn Marks.new() -> Marks {
  claim every number: Size { not result.has(number) }

  Marks {}
}

fn Marks.add_word(edit self, at: Size, word: u64) {
  claim every it: Size {
    @has(it) == ((it / 64 == at and has_bit(word, it)) or (old self).has(it))
  }

  @words.grow_to(at + 1, 0)
  @words[at] |= word
}

pub fn Marks.into_set(take self) -> BitSet {
  claim every number: Size { result.has(number) == (old self).has(number) }

  BitSet.of_words(@words)
}

// The words of a set of bits, apart from those that are 0.
type Words { words: Map<Size, u64> = Map() }

spec fn Words.has(self, number: Size) -> Bool {
  @words.get(number / 64) is some(word) and has_bit(word, number)
}

fn Words.add(edit self, number: Size) {
  claim every it: Size { @has(it) == (it == number or (old self).has(it)) }

  @words.get_or_insert(number / 64, 0) |= bit_of(number)
}

fn Words.remove(edit self, number: Size) {
  claim every it: Size { @has(it) == (it != number and (old self).has(it)) }

  edit word = @words.get(number / 64) else return
  word &= ~bit_of(number)
  if word == 0 { @words.swap_remove(number / 64) }
}

fn Words.mark(self, edit marks: Marks) {
  claim every it: Size { marks.has(it) == (@has(it) or (old marks).has(it)) }

  for at, word in @words {
    invariant every it: Size {
      marks.has(it) == ((@has(it) and not _rest.has(it / 64)) or (old marks).has(it))
    }

    marks.add_word(at, word)
  }
}

// A client may name millions of values once each, so one number gets no Map of its own.
type Entry = one(Size) | many(Box<Words>)

spec fn Entry.has(self, number: Size) -> Bool {
  match self {
    :one(only) => number == only
    :many(words) => words.has(number)
  }
}

fn Entry.add(edit self, number: Size) {
  claim every it: Size { @has(it) == (it == number or (old self).has(it)) }

  if self is :one(only) and only != number {
    var words = Words {}
    words.add(only)
    self = :many(Box.of(words))
  }

  if edit self is :many(words) { words.add(number) }
}

// Returns whether anything is left. If not, the entry is to be dropped.
fn Entry.remove(edit self, number: Size) -> Bool {
  claim every it: Size {
    (result and @has(it)) == (it != number and (old self).has(it))
  }

  match edit self {
    :one(only) => only != number
    :many(words) => {
      words.remove(number)
      not words.words.is_empty()
    }
  }
}

fn Entry.mark(self, edit marks: Marks) {
  claim every it: Size { marks.has(it) == (@has(it) or (old marks).has(it)) }

  match self {
    :one(only) => marks.add_word(only / 64, bit_of(only))
    :many(words) => words.mark(edit marks)
  }
}

pub type Index { entries: Map<Name, Entry> = Map() }

pub spec fn Index.has(self, name: Name, number: Size) -> Bool {
  opaque
  @entries.get(name) is some(entry) and entry.has(number)
}

pub fn Index.new() -> Index {
  claim every name: Name {
    every number: Size { not result.has(name, number) }
  }

  Index {}
}

pub fn Index.is_empty(self) -> Bool {
  claim every name: Name {
    every number: Size { not (result and @has(name, number)) }
  }

  @entries.is_empty()
}

pub fn Index.add(edit self, name: Name, number: Size) {
  claim every key: Name {
    every it: Size {
      @has(key, it) == ((key == name and it == number) or (old self).has(key, it))
    }
  }

  @entries.get_or_insert(name, :one(number)).add(number)
}

pub fn Index.remove(edit self, name: Name, number: Size) {
  claim every key: Name {
    every it: Size {
      @has(key, it) == ((key != name or it != number) and (old self).has(key, it))
    }
  }

  edit entry = @entries.get(name) else return
  if not entry.remove(number) { @entries.swap_remove(name) }
}

pub fn Index.add_all(edit self, names: [Name], number: Size) {
  claim every key: Name {
    every it: Size {
      @has(key, it) == ((names.has(key) and it == number) or (old self).has(key, it))
    }
  }

  for name in names { @add(name, number) }
}

pub fn Index.remove_all(edit self, names: [Name], number: Size) {
  claim every key: Name {
    every it: Size {
      @has(key, it) == (not (names.has(key) and it == number) and (old self).has(key, it))
    }
  }

  for name in names { @remove(name, number) }
}

pub fn Index.mark(self, name: Name, edit marks: Marks) {
  claim every it: Size { marks.has(it) == (@has(name, it) or (old marks).has(it)) }

  if @entries.get(name) is some(entry) { entry.mark(edit marks) }
}

// Finds the numbers that are under any of the names, by going through the shorter side.
pub fn Index.under_any(self, names: Set<Name>) -> BitSet {
  claim every it: Size {
    result.has(it) == any name in names { @has(name, it) }
  }

  var marks = Marks.new()
  if names.size <= @entries.size {
    for name in names {
      invariant every it: Size {
        marks.has(it) == any done in names { not _rest.has(done) and @has(done, it) }
      }

      @mark(name, edit marks)
    }
  } else {
    for name, entry in @entries {
      invariant every it: Size {
        marks.has(it) == any done in names { not _rest.has(done) and @has(done, it) }
      }

      if names.has(name) { entry.mark(edit marks) }
    }
  }

  marks.into_set()
}
