// The shops in a market are known by their numbers.
must only panic explicitly

pub const max_shops = 6

// A seller's position in the market, which is also their turn in the day.
pub type Shop = Int where 0 <= it < max_shops
