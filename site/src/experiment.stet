// The state of one chapter's market, which the reader can change.
import ./history { History }
import ./market { Market }
import ./seller { Seller, Shop }

pub helper experiment(start: Market) {
  pub var market = start
  pub live history = History(@market)

  pub fn revise(shop: Shop, take seller: Seller) { @market.sellers[shop] = seller }
}
