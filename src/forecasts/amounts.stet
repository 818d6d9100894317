// The numbers that a forecast is made of. Most are whole, so that claims about them are exact.

pub type Count = Int where 0 <= it <= 1_000_000_000

// An expected number of parts, in hundredths of a part.
pub type Hundredths = Int where 0 <= it <= 1_000_000_000_000

// A number of cores on order. It can pass a Count, since a demand may take more cores than parts.
pub type OnOrder = Int where 0 <= it <= 10_000_000_000

// A probability, in millionths.
pub const certain = 1_000_000
pub type Chance = Int where 0 <= it <= certain

// A proportion that only goes into an estimate, and so isn't rounded.
pub type Share = F64 where 0.0 <= it <= 1.0
