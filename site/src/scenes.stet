// The markets that the essay tells its story with.
import ./market { Market }
import ./seller { Seller, Shop }

pub const ayla: Shop = 0
pub const burak: Shop = 1

pub const spiral = Market {
  sellers: [
    Seller { watch: :shop(burak), markup: -20 },
    Seller { watch: :shop(ayla), markup: 150 },
  ],
}
