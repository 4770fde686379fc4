// Coins and notes.

// The value of a coin or a note in the currency's smallest unit, such as cents.
pub type Denomination = Int where 1 <= it <= 100_000
