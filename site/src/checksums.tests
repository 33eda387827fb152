// Two checksums that guard against changing any answer by accident. Each covers 1,000 generated
// markets: their links, captions and loops, and every price change with its cause. None of those
// markets rounds to 90 kuruş. They say that the answers are unchanged, and not that they're right.
//
// If one fails, then a link that someone has shared may now open to another story. Don't just copy
// in the new number. See which markets differ, and how:
//
//     stet eval site/src/checksums.tests --since HEAD 'all_told_of(lively_market(each(0..1000)))'
//
// Use `rewritten_market` for the second. If you didn't mean the difference, mend the code. If you
// did, take the new number, and say in the commit which answers changed. Changing how samples.tests
// draws these markets changes the numbers too, so do that in a commit of its own.
import crc
import ./caption { said_of }
import ./days_shown { final_loops, last_day_to_show }
import ./history { History }
import ./link
import ./market { Market }
import ./samples { lively_market, rewritten_market }
import ./verdict { loops_behind_verdict }
import ./wording { cause_text, name_of, product_text }

// Its link, verdict and loops, and every change with its cause.
fn all_told_of(market: Market) -> Text {
  history = History(market)
  var told = "{link.encode(market)} {said_of(market)}"
  for circle in loops_behind_verdict(history) + final_loops(history) {
    told.add(" {circle.shops.map(it => name_of(it)).join(" ")}")
    told.add(" {product_text(circle.markups)}")
  }

  for day in 1..=last_day_to_show(history) {
    for shop, turn in history.day(day).changes {
      change = turn else continue
      told.add(" {day} {shop} {change.to} {cause_text(change)}")
    }
  }

  told
}

fn checksum_of(market_for: fn(Int) -> Market) -> u32 {
  var checksum: u32 = 0
  for seed in 0..1000 {
    checksum = crc.crc32(checksum, all_told_of(market_for(seed)))
  }

  checksum
}

test "markets without rewrites keep their links, prices, causes and words" {
  set_time_limit(120s)
  expect checksum_of(seed => lively_market(seed)) == 416_724_835
}

test "markets with rewrites keep their links, prices, causes and words" {
  set_time_limit(120s)
  expect checksum_of(seed => rewritten_market(seed)) == 1_719_847_349
}
