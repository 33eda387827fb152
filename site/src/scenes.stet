// The markets that the essay tells its story with.
import ./history { History }
import ./market { Market }
import ./money { Markup }
import ./rewrite { Rewrite }
import ./rule { AtFloor, Rule }
import ./seller { Seller }
import ./shop { Shop }
import ./week { Weekday }

pub const ayla: Shop = 0
pub const burak: Shop = 1
pub const cem: Shop = 2
const defne: Shop = 3
const emre: Shop = 4

pub const spiral = pair(-20, 150)
pub const race = pair(-100, -100)
pub const slow_leak = pair(-100, 100)
pub const balance = pair(-200, 250)

// What becomes of the two shops that the essay opens with.
pub fn first_story() -> History { History(spiral) }

// A market with these rules, in which everyone opens at the usual price.
pub fn market_of(rules: [Rule]) -> Market { Market { sellers: rules.map(it => Seller(it)) } }

// Two shops with no limits, each of which watches the other.
pub fn pair(aylas: Markup, buraks: Markup) -> Market {
  market_of([
    Rule { watch: :shop(burak), markup: aylas },
    Rule { watch: :shop(ayla), markup: buraks },
  ])
}

pub const floored_race = limited_pair(-100, -50, :hold)
pub const capped_spiral = limited_pair(-20, 150, :hold)
pub const price_war = limited_pair(-100, -50, :give_up)

fn limited_pair(aylas: Markup, buraks: Markup, at_floor: AtFloor) -> Market {
  market_of([
    Rule { watch: :shop(burak), markup: aylas, floor: 40_00, ceiling: 150_00, at_floor },
    Rule { watch: :shop(ayla), markup: buraks, floor: 30_00, ceiling: 200_00 },
  ])
}

const working_week: List<Weekday> = [:monday, :tuesday, :wednesday, :thursday, :friday]

pub const weekly_war = market_of([
  Rule {
    watch: :cheapest,
    markup: -100,
    floor: 60_00,
    ceiling: 150_00,
    at_floor: :give_up,
    days: working_week,
  },
  Rule { watch: :shop(ayla), markup: -50, days: [:monday, :wednesday, :friday] },
  Rule { watch: :dearest, markup: 100, days: [:saturday] },
])

pub const daily_war = market_of(weekly_war.sellers.map(it => Rule { ..it.rule, days: Weekday.all }))

// The two greediest sellers are only passengers.
pub const mystery = market_of([
  Rule { watch: :shop(defne), markup: -50 },
  Rule { watch: :shop(emre), markup: 400 },
  Rule { watch: :shop(ayla), markup: 140 },
  Rule { watch: :shop(cem), markup: -20 },
  Rule { watch: :cheapest, markup: 250 },
])

// Burak's cures for the first spiral.
const old_rule = spiral.sellers[burak].rule
pub const modest_burak = cured_by(Rule { ..old_rule, markup: 20 })
pub const silent_burak = cured_by(Rule { ..old_rule, days: [] })
pub const capped_burak = cured_by(Rule { ..old_rule, ceiling: 150_00 })

pub const relapsing_burak = Market {
  ..capped_burak,
  rewrites: capped_burak.rewrites + [Rewrite(burak, 90, old_rule)],
}

fn cured_by(rule: Rule) -> Market { Market { ..spiral, rewrites: [Rewrite(burak, 60, rule)] } }

pub const bazaar = market_of([
  Rule { watch: :cheapest, markup: -30, floor: 50_00, ceiling: 240_00, at_floor: :give_up },
  Rule { watch: :dearest, markup: 150, floor: 80_00, ceiling: 400_00, days: [:tuesday, :saturday] },
  Rule { watch: :shop(ayla), markup: -50, floor: 30_00, ceiling: 300_00, days: working_week },
])

// Nobody adds anything, but two prices chase each other round the ring.
pub const copycats = Market {
  sellers: [
    Seller(Rule { watch: :shop(burak), markup: 0, days: [:monday] }, opening: 60_00),
    Seller(Rule { watch: :shop(cem), markup: 0, days: [:wednesday] }, opening: 140_00),
    Seller(Rule { watch: :shop(ayla), markup: 0, days: [:friday] }, opening: 60_00),
  ],
}

pub const two_quarrels = Market {
  sellers: spiral.sellers + [
    Seller(Rule { watch: :shop(defne), markup: -50 }),
    Seller(Rule { watch: :shop(cem), markup: -20 }),
  ],
}
