// What a returned core earns.

pub type Percent = Int where 0 <= it <= 100
