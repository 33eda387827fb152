// The markets that the essay tells its story with.
import ./market { Market }
import ./money { Markup }
import ./seller { AtFloor, Seller, Shop }

pub const ayla: Shop = 0
pub const burak: Shop = 1

pub const spiral = pair(-20, 150)
pub const race = pair(-100, -100)
pub const slow_leak = pair(-100, 100)
pub const balance = pair(-200, 250)

fn pair(aylas: Markup, buraks: Markup) -> Market {
  Market {
    sellers: [
      Seller { watch: :shop(burak), markup: aylas },
      Seller { watch: :shop(ayla), markup: buraks },
    ],
  }
}

pub const floored_race = limited_pair(-100, -50, :hold)
pub const capped_spiral = limited_pair(-20, 150, :hold)
pub const price_war = limited_pair(-100, -50, :give_up)

fn limited_pair(aylas: Markup, buraks: Markup, at_floor: AtFloor) -> Market {
  Market {
    sellers: [
      Seller { watch: :shop(burak), markup: aylas, floor: 40_00, ceiling: 150_00, at_floor },
      Seller { watch: :shop(ayla), markup: buraks, floor: 30_00, ceiling: 200_00 },
    ],
  }
}
