// The sizes of deck that tests generate.

pub type DeckSize = Int where 0 <= it <= 120

// An audit needs at least one item.
pub type AuditedSize = DeckSize where it >= 1

// This is few enough items for a model to list every order.
pub type CountableSize = Int where 1 <= it <= 5
