// What a worker offers, and whether that's what a call needs.

// The name of a function or a label, or a label's value.
pub type Name = Text where 1 <= it.size <= 256

pub type Slots = Int where 1 <= it <= 100_000
pub data Offer { functions: Set<Name>, labels: Map<Name, Name>, slots: Slots }
