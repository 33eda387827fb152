// The parts of a seller's rule, as controls that sit in a sentence.
import ./experiment { experiment }
import ./market { Market }
import ./money { max_markup }
import ./scrubber { Scrubber }
import ./seller { Seller, Shop }
import ./wording { name_of }

pub view Percentage(lab: experiment, shop: Shop) {
  live seller = lab.market.sellers[shop]

  <Scrubber
    label="{name_of(shop)}’s percentage"
    unit={:markup}
    amount={@seller.markup}
    low={-max_markup}
    high={max_markup}
    on.change={lab.revise(shop, Seller { ..@seller, markup: value })}
  />
}

// A button that sets up a ready-made market.
pub view Preset(lab: experiment, market: Market, label: Str) {
  <button type="button" aria-pressed={lab.market == market} on.click={lab.show(market)}>
    {label}
  </button>
}
