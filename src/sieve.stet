// Lists the backlog's lanes by what their needs ask for. So finding those that a worker suits takes
// a few operations on sets of bits, and not a question to each. A lane is given by its number.
import bitset { BitSet }
import ./index { Index, Marks }
import ./matching { Choice, Condition, Name, Need, Offer, meets, satisfies }

const page_size = 1024

// The values that needs name, for each label. A lost worker's calls may bring millions at once, and
// they're listed much faster in tables that fit in the processor's cache, so each run of lanes has
// a page of its own.
type Values { pages: List<Map<Name, Index>> = [] }
  claim every at, page in @pages {
    every _, index in page {
      every value: Name {
        every lane: Size { lane / page_size == at or not index.has(value, lane) }
      }
    }
  }

spec fn Values.has(self, label: Name, value: Name, lane: Size) -> Bool {
  lane / page_size < @pages.size
    and @pages[lane / page_size].get(label) is some(index)
    and index.has(value, lane)
}

spec fn names(choice: Choice, label: Name, value: Name) -> Bool {
  choice.label == label and choice.values.has(value)
}

fn Values.add(edit self, lane: Size, choice: Choice) {
  claim every label: Name {
    every value: Name {
      every it: Size {
        @has(label, value, it)
          == ((it == lane and names(choice, label, value)) or (old self).has(label, value, it))
      }
    }
  }

  @pages.grow_to(lane / page_size + 1, Map())
  @pages[lane / page_size].get_or_insert(choice.label, Index.new()).add_all(choice.values, lane)
}

fn Values.remove(edit self, lane: Size, choice: Choice) {
  claim every label: Name {
    every value: Name {
      every it: Size {
        @has(label, value, it)
          == (not (it == lane and names(choice, label, value)) and (old self).has(label, value, it))
      }
    }
  }

  edit page = @pages.get(lane / page_size) else return
  edit index = page.get(choice.label) else return
  index.remove_all(choice.values, lane)
  if index.is_empty() { page.swap_remove(choice.label) }
}

fn Values.mark(self, label: Name, value: Name, edit marks: Marks) {
  claim every it: Size {
    marks.has(it) == (@has(label, value, it) or (old marks).has(it))
  }

  for page in @pages {
    if page.get(label) is some(index) { index.mark(value, edit marks) }
  }
}

// At most one condition of each need. A worker meets `one_of` or `present` if it has something that
// the condition names, and meets the other two if it doesn't.
type Column {
  demanding: BitSet = BitSet.new(),  // the lanes whose condition is one of the first two
  labels: Index = Index.new(),       // what `present` and `absent` name
  values: Values = Values {},        // what `one_of` and `none_of` name
  conditions: ProofOnly<SpecMap<Size, Condition>> = proof_only(SpecMap()),
}
  claim every lane: Size {
    @demanding.has(lane) == (@conditions.get(lane) is some(:one_of(_) | :present(_)))
  }
  claim every label: Name {
    every lane: Size {
      @labels.has(label, lane)
        == (@conditions.get(lane) is some(:present(it) | :absent(it)) and it.label == label)
    }
  }
  claim every label: Name {
    every value: Name {
      every lane: Size {
        @values.has(label, value, lane)
          == (@conditions.get(lane) is some(:one_of(it) | :none_of(it))
            and it.label == label
            and it.values.has(value))
      }
    }
  }

spec fn label_of(condition: Condition) -> Name {
  match condition {
    :present(it) | :absent(it) => it.label
    :one_of(it) | :none_of(it) => it.label
  }
}

spec fn names_one_of(condition: Condition, labels: Map<Name, Name>) -> Bool {
  match condition {
    :present(it) | :absent(it) => labels.has(it.label)
    :one_of(it) | :none_of(it) => labels.get(it.label) is some(value) and it.values.has(value)
  }
}

fn Column.add(edit self, lane: Size, condition: Condition) {
  proved require not @conditions.has(lane)
  claim identical(@conditions, (old @conditions).with_entry(lane, condition))

  if condition is :one_of(_) | :present(_) { @demanding.add(lane) }
  match condition {
    :present(it) | :absent(it) => @labels.add(it.label, lane)
    :one_of(it) | :none_of(it) => @values.add(lane, it)
  }

  @conditions = proof_only(@conditions.with_entry(lane, condition))
}

fn Column.remove(edit self, lane: Size, condition: Condition) {
  proved require @conditions.get(lane) == condition
  claim identical(@conditions, (old @conditions).without(lane))

  @demanding.remove(lane)
  match condition {
    :present(it) | :absent(it) => @labels.remove(it.label, lane)
    :one_of(it) | :none_of(it) => @values.remove(lane, it)
  }

  @conditions = proof_only(@conditions.without(lane))
}

fn Column.failed_by(self, labels: Map<Name, Name>) -> BitSet {
  claim every lane: Size {
    result.has(lane) == (@conditions.get(lane) is some(it) and not meets(labels, it))
  }

  var named = Marks.new()
  for label, value in labels {
    invariant every lane: Size {
      named.has(lane)
        == (@conditions.get(lane) is some(it)
          and names_one_of(it, labels)
          and not _rest.has(label_of(it)))
    }

    @labels.mark(label, edit named)
    @values.mark(label, value, edit named)
  }

  var failed = named.into_set()
  failed.toggle_all(@demanding)
  failed
}

pub type Sieve {
  functions: Index = Index.new(),
  columns: List<Column> = [],  // The first has each need's first condition, and so on.
  pub readonly needs: ProofOnly<SpecMap<Size, Need>> = proof_only(SpecMap()),
}
  claim every name: Name {
    every lane: Size {
      @functions.has(name, lane) == (@needs.get(lane)?.function == name)
    }
  }
  claim every _, need in @needs { need.conditions.size <= @columns.size }
  claim every at, column in @columns {
    every lane: Size {
      column.conditions.get(lane) == condition_at(@needs, lane, at)
    }
  }

spec fn condition_at(needs: SpecMap<Size, Need>, lane: Size, at: Int) -> Condition? {
  if needs.get(lane) is some(need) and 0 <= at < need.conditions.size {
    need.conditions[at]
  } else {
    none
  }
}

pub fn Sieve.new() -> Sieve {
  claim result.needs.is_empty()

  Sieve {}
}

pub fn Sieve.add(edit self, lane: Size, need: Need) {
  proved require not @needs.has(lane)
  claim identical(@needs, (old @needs).with_entry(lane, need))

  @functions.add(need.function, lane)
  @columns.grow_to(need.conditions.size, Column {})
  for at, condition in need.conditions { @columns[at].add(lane, condition) }
  @needs = proof_only(@needs.with_entry(lane, need))
}

pub fn Sieve.remove(edit self, lane: Size, need: Need) {
  proved require @needs.get(lane) == need
  claim identical(@needs, (old @needs).without(lane))

  @functions.remove(need.function, lane)
  for at, condition in need.conditions { @columns[at].remove(lane, condition) }
  @needs = proof_only(@needs.without(lane))
}

pub fn Sieve.suited_by(self, offer: Offer) -> BitSet {
  claim every lane: Size {
    result.has(lane) == (@needs.get(lane) is some(need) and satisfies(offer, need))
  }

  var suited = @functions.under_any(offer.functions)
  for at, column in @columns {
    invariant every lane: Size {
      suited.has(lane)
        == (@needs.get(lane) is some(need)
          and offer.functions.has(need.function)
          and every i, it in need.conditions { i >= at or meets(offer.labels, it) })
    }

    if suited.is_empty() { break }
    suited.remove_all(column.failed_by(offer.labels))
  }

  suited
}
