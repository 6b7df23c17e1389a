// Lists numbered needs by what they ask for. So finding those that a worker suits takes a few
// operations on sets of bits, and not a question to each need.
import bitset { BitSet }
import ./index { Index, Marks }
import ./matching { Choice, Condition, Name, Need, Offer, meets, satisfies }

const page_size = 1024

// The values that needs name, for each label. A lost worker's calls may bring millions at once, and
// they're listed much faster in tables that fit in the processor's cache, so each run of needs has
// a page of its own.
type Values { pages: List<Map<Name, Index>> = [] }
  claim every at, page in @pages {
    every _, index in page {
      every value: Name {
        every number: Size { number / page_size == at or not index.has(value, number) }
      }
    }
  }

spec fn Values.has(self, label: Name, value: Name, number: Size) -> Bool {
  number / page_size < @pages.size
    and @pages[number / page_size].get(label) is some(index)
    and index.has(value, number)
}

// The choice is that need's, and names the label's value.
spec fn is_named(choice: Choice, need: Size, label: Name, value: Name, number: Size) -> Bool {
  number == need and choice.label == label and choice.values.has(value)
}

fn Values.add(edit self, need: Size, choice: Choice) {
  claim every label: Name {
    every value: Name {
      every number: Size {
        @has(label, value, number)
          == (is_named(choice, need, label, value, number) or (old self).has(label, value, number))
      }
    }
  }

  @pages.grow_to(need / page_size + 1, Map())
  @pages[need / page_size].get_or_insert(choice.label, Index.new()).add_all(choice.values, need)
}

fn Values.remove(edit self, need: Size, choice: Choice) {
  claim every label: Name {
    every value: Name {
      every number: Size {
        @has(label, value, number)
          == (not is_named(choice, need, label, value, number)
            and (old self).has(label, value, number))
      }
    }
  }

  edit page = @pages.get(need / page_size) else return
  edit index = page.get(choice.label) else return
  index.remove_all(choice.values, need)
  if index.is_empty() { page.swap_remove(choice.label) }
}

fn Values.mark(self, label: Name, value: Name, edit marks: Marks) {
  claim every it: Size {
    marks.has(it) == (@has(label, value, it) or (old marks).has(it))
  }

  for page in @pages {
    if page.get(label) is some(index) { index.mark(value, edit marks) }
  }
}

// At most one condition of each need. A worker meets `one_of` or `present` if it has something that
// the condition names, and meets the other two if it doesn't.
type Column {
  demanding: BitSet = BitSet.new(),  // the needs whose condition is one of the first two
  labels: Index = Index.new(),       // what `present` and `absent` name
  values: Values = Values {},        // what `one_of` and `none_of` name
  conditions: ProofOnly<SpecMap<Size, Condition>> = proof_only(SpecMap()),
}
  claim every number: Size {
    @demanding.has(number) == (@conditions.get(number) is some(:one_of(_) | :present(_)))
  }
  claim every label: Name {
    every number: Size {
      @labels.has(label, number)
        == (@conditions.get(number) is some(:present(it) | :absent(it)) and it.label == label)
    }
  }
  claim every label: Name {
    every value: Name {
      every number: Size {
        @values.has(label, value, number)
          == (@conditions.get(number) is some(:one_of(it) | :none_of(it))
            and it.label == label
            and it.values.has(value))
      }
    }
  }

spec fn label_of(condition: Condition) -> Name {
  match condition {
    :present(it) | :absent(it) => it.label
    :one_of(it) | :none_of(it) => it.label
  }
}

spec fn names_one_of(condition: Condition, labels: Map<Name, Name>) -> Bool {
  match condition {
    :present(it) | :absent(it) => labels.has(it.label)
    :one_of(it) | :none_of(it) => labels.get(it.label) is some(value) and it.values.has(value)
  }
}

fn Column.add(edit self, number: Size, condition: Condition) {
  proved require not @conditions.has(number)
  claim identical(@conditions, (old @conditions).with_entry(number, condition))

  if condition is :one_of(_) | :present(_) { @demanding.add(number) }
  match condition {
    :present(it) | :absent(it) => @labels.add(it.label, number)
    :one_of(it) | :none_of(it) => @values.add(number, it)
  }

  @conditions = proof_only(@conditions.with_entry(number, condition))
}

fn Column.remove(edit self, number: Size, condition: Condition) {
  proved require @conditions.get(number) == condition
  claim identical(@conditions, (old @conditions).without(number))

  @demanding.remove(number)
  match condition {
    :present(it) | :absent(it) => @labels.remove(it.label, number)
    :one_of(it) | :none_of(it) => @values.remove(number, it)
  }

  @conditions = proof_only(@conditions.without(number))
}

fn Column.failed_by(self, labels: Map<Name, Name>) -> BitSet {
  claim every number: Size {
    result.has(number) == (@conditions.get(number) is some(it) and not meets(labels, it))
  }

  var named = Marks.new()
  for label, value in labels {
    invariant every number: Size {
      named.has(number)
        == (@conditions.get(number) is some(it)
          and names_one_of(it, labels)
          and not _rest.has(label_of(it)))
    }

    @labels.mark(label, edit named)
    @values.mark(label, value, edit named)
  }

  var failed = named.into_set()
  failed.toggle_all(@demanding)
  failed
}

pub type Sieve {
  functions: Index = Index.new(),
  columns: List<Column> = [],  // The first has each need's first condition, and so on.
  pub readonly needs: ProofOnly<SpecMap<Size, Need>> = proof_only(SpecMap()),
}
  claim every name: Name {
    every number: Size {
      @functions.has(name, number) == (@needs.get(number)?.function == name)
    }
  }
  claim every _, need in @needs { need.conditions.size <= @columns.size }
  claim every at, column in @columns {
    every number: Size {
      column.conditions.get(number) == condition_at(@needs, number, at)
    }
  }

spec fn condition_at(needs: SpecMap<Size, Need>, number: Size, at: Int) -> Condition? {
  if needs.get(number) is some(need) and 0 <= at < need.conditions.size {
    need.conditions[at]
  } else {
    none
  }
}

pub fn Sieve.new() -> Sieve {
  claim result.needs.is_empty()

  Sieve {}
}

pub fn Sieve.add(edit self, number: Size, need: Need) {
  proved require not @needs.has(number)
  claim identical(@needs, (old @needs).with_entry(number, need))

  @functions.add(need.function, number)
  @columns.grow_to(need.conditions.size, Column {})
  for at, condition in need.conditions { @columns[at].add(number, condition) }
  @needs = proof_only(@needs.with_entry(number, need))
}

pub fn Sieve.remove(edit self, number: Size, need: Need) {
  proved require @needs.get(number) == need
  claim identical(@needs, (old @needs).without(number))

  @functions.remove(need.function, number)
  for at, condition in need.conditions { @columns[at].remove(number, condition) }
  @needs = proof_only(@needs.without(number))
}

pub fn Sieve.suited_by(self, offer: Offer) -> BitSet {
  claim every number: Size {
    result.has(number) == (@needs.get(number) is some(need) and satisfies(offer, need))
  }

  var suited = @functions.under_any(offer.functions)
  for at, column in @columns {
    invariant every number: Size {
      suited.has(number)
        == (@needs.get(number) is some(need)
          and offer.functions.has(need.function)
          and every i, it in need.conditions { i >= at or meets(offer.labels, it) })
    }

    if suited.is_empty() { break }
    suited.remove_all(column.failed_by(offer.labels))
  }

  suited
}
