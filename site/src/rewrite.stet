// A shop's new rule, from a later day.
must only panic explicitly

import ./rule { Rule }
import ./shop { Shop }

pub const max_rewrites = 4
pub const latest_rewrite_day = 365

pub type RewriteDay = Int where 1 <= it <= latest_rewrite_day

pub data Rewrite { shop: Shop, day: RewriteDay, rule: Rule }

pub fn Rewrite.new(shop: Shop, day: RewriteDay, take rule: Rule) -> Rewrite {
  Rewrite { shop, day, rule }
}

// Whether a market with this many shops can have these rewrites.
pub fn are_possible(rewrites: [Rewrite], shops: Size) -> Bool {
  claim result
    == (rewrites.size <= max_rewrites and every i, rewrite in rewrites {
      rewrite.shop < shops
        and (if rewrite.rule.watch is :shop(rival) { rival != rewrite.shop and rival < shops })
        and every j in 0..i {
          rewrites[j].shop != rewrite.shop or rewrites[j].day != rewrite.day
        }
    })

  for i, rewrite in rewrites {
    if rewrite.shop >= shops or not rewrite.rule.has_a_rival(rewrite.shop, shops) { return false }
    if rewrites[..i].any(it => it.shop == rewrite.shop and it.day == rewrite.day) { return false }
  }

  rewrites.size <= max_rewrites
}
