// What a returned core earns.

pub type Percent = Int where 0 <= it <= 100

// Up to ten billion in whole units, which JavaScript clients still read exactly.
pub type Cents = Int where 0 <= it <= 1_000_000_000_000
