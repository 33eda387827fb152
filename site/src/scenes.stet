// The markets that the essay tells its story with.
import ./market { Market }
import ./money { Markup }
import ./seller { Seller, Shop }

pub const ayla: Shop = 0
pub const burak: Shop = 1

pub const spiral = pair(-20, 150)
pub const race = pair(-100, -100)
pub const slow_leak = pair(-100, 100)
pub const balance = pair(-200, 250)

fn pair(aylas: Markup, buraks: Markup) -> Market {
  Market {
    sellers: [
      Seller { watch: :shop(burak), markup: aylas },
      Seller { watch: :shop(ayla), markup: buraks },
    ],
  }
}
