// What a worker offers, and whether that's what a call needs.
import json { Json }
import ./worker { WorkerId }

// The name of a function or a label, or a label's value.
pub type Name = Text where 1 <= it.size <= 256

pub type Slots = Int where 1 <= it <= 100_000
pub data Offer { functions: Set<Name>, labels: Map<Name, Name>, slots: Slots }

pub data Need { function: Name, conditions: List<Condition> }

pub type Condition = one_of(Choice) | none_of(Choice) | present(Label) | absent(Label)
pub Condition is Json { tag = :member("test") }

pub data Choice { label: Name, values: List<Name> where 1 <= it.size <= 100 }
pub data Label { label: Name }

pub spec fn meets(labels: Map<Name, Name>, condition: Condition) -> Bool {
  match condition {
    :one_of(choice) => any value in choice.values { labels.get(choice.label) == value }
    :none_of(choice) => every value in choice.values { labels.get(choice.label) != value }
    :present(it) => labels.has(it.label)
    :absent(it) => not labels.has(it.label)
  }
}

pub spec fn satisfies(offer: Offer, need: Need) -> Bool {
  offer.functions.has(need.function)
    and every condition in need.conditions { meets(offer.labels, condition) }
}

// How many of the workers suit the need.
pub spec fn count_takers(offers: SpecMap<WorkerId, Offer>, need: Need) -> Int {
  offers.entry_list().count(entry => satisfies(entry.value, need))
}

pub fn Offer.suits(self, need: Need) -> Bool {
  claim result == satisfies(self, need)

  @functions.has(need.function) and need.conditions.all(condition => @passes(condition))
}

fn Offer.passes(self, condition: Condition) -> Bool {
  match condition {
    :one_of(choice) => @has_one_of(choice)
    :none_of(choice) => not @has_one_of(choice)
    :present(Label { label }) => @labels.has(label)
    :absent(Label { label }) => not @labels.has(label)
  }
}

fn Offer.has_one_of(self, choice: Choice) -> Bool {
  @labels.get(choice.label) is some(value) and choice.values.has(value)
}
