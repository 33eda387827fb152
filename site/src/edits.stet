// The ways in which the reader changes a market as a whole: rewrites and shops come and go.
must only panic explicitly

import ./market { Market, min_shops }
import ./rewrite { Rewrite, RewriteDay, max_rewrites }
import ./rule { Rule }
import ./seller { Seller }
import ./shop { Shop, max_shops }

fn has_rewrite(market: Market, shop: Shop, day: RewriteDay) -> Bool {
  market.rewrites.any(it => it.shop == shop and it.day == day)
}

// Adds a copy of the rule then in force. It's none if the market is full, or the shop has a rewrite
// that day.
pub fn with_rewrite(market: Market, shop: Shop, day: RewriteDay) -> Market? {
  require shop < market.sellers.size
  claim (result is none)
    == (market.rewrites.size == max_rewrites
      or any it in market.rewrites { it.shop == shop and it.day == day })
  claim if result is some(edited) {
    edited.sellers == market.sellers
      and edited.rewrites
        == market.rewrites + [Rewrite { shop, day, rule: market.rule_on(shop, day) }]
  }

  if market.rewrites.size == max_rewrites or has_rewrite(market, shop, day) { return none }
  Market { ..market, rewrites: market.rewrites + [Rewrite(shop, day, market.rule_on(shop, day))] }
}

// It's none if the shop has another rewrite that day.
pub fn with_rewrite_moved(market: Market, index: Size, day: RewriteDay) -> Market? {
  require index < market.rewrites.size

  if day != market.rewrites[index].day and has_rewrite(market, market.rewrites[index].shop, day) {
    return none
  }

  var rewrites = market.rewrites
  rewrites[index].day = day
  Market { ..market, rewrites }
}

pub fn without_rewrite(market: Market, index: Size) -> Market {
  require index < market.rewrites.size

  Market { ..market, rewrites: market.rewrites[..index] + market.rewrites[index + 1..] }
}

pub proof fn earlier_rules_ignore_a_rewrite(market: Market, index: Size, shop: Shop, number: Size) {
  require index < market.rewrites.size and shop < market.sellers.size
  require number < market.rewrites[index].day
  claim market.rule_on(shop, number) == without_rewrite(market, index).rule_on(shop, number)
}

pub fn without_rewrites(market: Market) -> Market { Market { sellers: market.sellers } }

pub fn with_newcomer(market: Market) -> Market {
  require market.sellers.size < max_shops

  rule = Rule { watch: :cheapest, markup: -10, floor: 20_00, ceiling: 500_00 }
  Market { ..market, sellers: market.sellers + [Seller(rule)] }
}

// The shop's rewrites go with it, and any rule that watched it turns to the cheapest rival.
pub fn without_last_shop(market: Market) -> Market {
  require market.sellers.size > min_shops

  last = market.sellers.size - 1
  var rewrites = List<Rewrite>()
  for at, rewrite in market.rewrites {
    invariant every kept in rewrites {
      any earlier in market.rewrites[..at] { earlier.shop == kept.shop and earlier.day == kept.day }
    }

    if rewrite.shop != last {
      rewrites.push(Rewrite { ..rewrite, rule: turned_from(last, rewrite.rule) })
    }
  }

  sellers = market.sellers[..last].map(it => Seller { ..it, rule: turned_from(last, it.rule) })
  Market { sellers, rewrites }
}

fn turned_from(closed: Shop, rule: Rule) -> Rule {
  Rule { ..rule, watch: if rule.watch == :shop(closed) { :cheapest } else { rule.watch } }
}
