// Markets for the tests to share.
import ./market { Market }
import ./money { Markup, Price }
import ./seller { AtFloor, Seller, Watch, max_shops }
import ./week { Weekday }

pub fn pair(first: Markup, second: Markup) -> Market {
  Market {
    sellers: [
      Seller { watch: :shop(1), markup: first },
      Seller { watch: :shop(0), markup: second },
    ],
  }
}

// Each of three sellers copies the next, so two prices chase each other round.
pub fn copycats(days: List<Weekday>) -> Market {
  Market {
    sellers: [
      Seller { watch: :shop(1), markup: 0, opening: 10_00, days },
      Seller { watch: :shop(2), markup: 0, opening: 20_00, days },
      Seller { watch: :shop(0), markup: 0, opening: 10_00, days },
    ],
  }
}

// A generated seller, which `market_from` makes fit its market.
pub data Sketch {
  watch: Watch,
  markup: Markup,
  opening: Price,
  limits: (Price, Price),
  at_floor: AtFloor,
  days: List<Weekday>?,
}

pub fn market_from(first: Sketch, second: Sketch, more: [Sketch]) -> Market {
  var sketches: List<Sketch> = [first, second]
  sketches.extend(more)
  sketches.truncate(max_shops)

  var sellers = List<Seller>()
  for shop, sketch in sketches {
    sellers.push(Seller {
      watch: match sketch.watch {
        :shop(n) => :shop((shop + 1 + n % (sketches.size - 1)) % sketches.size)
        else => sketch.watch
      },
      markup: sketch.markup,
      opening: sketch.opening,
      floor: min(sketch.limits.0, sketch.limits.1),
      ceiling: max(sketch.limits.0, sketch.limits.1),
      at_floor: sketch.at_floor,
      days: sketch.days else Weekday.all,
    })
  }

  Market { sellers }
}
