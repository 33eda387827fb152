import ./rule { Rule }
import ./samples { Sketch, lively_market, market_from }
import ./scenes { market_of, pair }

fn follower(rival: Shop, markup: Int) -> Rule { Rule { watch: :shop(rival), markup } }

test "a trail leads from a bystander into the loop, which leaves the bystander out" {
  history =
    History(market_of([follower(2, 400), follower(3, 100), follower(1, 0), follower(2, -50)]))

  expect trail(history, 0, 9).map(it => (it.day, it.shop)) == [(9, 0), (8, 2), (8, 1), (7, 3)]
  [only] = loops(history, 9) else panic("there should be one loop")
  expect only.shops == [1, 3, 2] and only.markups == [100, -50, 0]
  expect gain(only.markups) == (1_045_000_000, 1_000_000_000)
}

test "two quarrels are two loops, each with its own direction" {
  market = market_of([follower(1, -20), follower(0, 150), follower(3, -20), follower(2, 10)])

  found = loops(History(market), 5)
  expect found.map(it => it.shops) == [[0, 1], [2, 3]]
  expect found.map(it => it.direction()) == [:up, :down]
}

test "there's no loop before anyone moves, or through a seller who never does" {
  expect loops(History(pair(-20, 150)), 0).is_empty()
  history = History(market_of([follower(1, -20), Rule { ..follower(0, 150), days: [] }]))
  expect trail(history, 0, 9).size == 1 and loops(history, 9).is_empty()
}

test "a loop that its members have left isn't listed" {
  racer = Rule { watch: :cheapest, markup: -50 }
  history = History(market_of([Rule { ..racer, floor: 50_00 }, racer, racer]))
  expect loops(history, 3).map(it => it.shops) == [[0, 2, 1]]
  expect loops(history, 20).map(it => it.shops) == [[1, 2]]
}

test "the largest gain doesn't overflow" {
  market = market_of(List.filled_by(6, shop => follower((shop + 1) % 6, 500)))
  expect gain(loops(History(market), 9)[0].markups).0 == 11_390_625_000_000_000_000
}

test "each step of a trail set the very price that the one after it saw" (
  a: Sketch,
  b: Sketch,
  more: List<Sketch>,
  day: u8,
) {
  history = History(market_from(a, b, more))
  for shop, price in history.day(day).prices {
    var explained = price
    for step in trail(history, shop, day) {
      expect step.change.to == explained
      explained = step.change.rival_price
    }
  }
}

// Every move up to the end of that day, in the order that they were made.
fn all_moves(history: History, last_day: Size) -> List<Move> {
  var moves = List<Move>()
  for day in 1..=last_day {
    for shop, turn in history.day(day).changes {
      if turn is some(change) { moves.push(Move { day, shop, change }) }
    }
  }

  moves
}

// Reads the moves backward, asking "and who made you do it?" until a name comes up twice.
fn plain_loop(moves: [Move], shop: Shop) -> List<Shop>? {
  var asked: List<Shop> = [shop]
  for step in reverse moves {
    if step.shop != asked.last() { continue }
    if asked.find(step.change.rival) is some(at) {
      var ring: List<Shop> = asked[at..]
      while ring[0] != ring.min() { ring.push(ring.remove(0)) }
      return ring
    }

    asked.push(step.change.rival)
  }

  none
}

test "a price's loop is the one that reading the ledger backward finds" (seed: u32, day: u8) {
  history = History(lively_market(seed))
  moves = all_moves(history, day)
  for shop in 0..history.market.sellers.size {
    expect loop_behind(history, shop, day)?.shops == plain_loop(moves, shop)
  }
}
