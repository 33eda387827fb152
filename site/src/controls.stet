// The parts of a seller's rule, as controls that sit in a sentence.
import ./experiment { experiment }
import ./market { Market }
import ./money { max_markup, site_limit }
import ./scrubber { Scrubber }
import ./seller { Seller, Shop, Watch }
import ./week { Weekday }
import ./wording { name_of, watch_text }

pub view Percentage(lab: experiment, shop: Shop) {
  live seller = lab.market.sellers[shop]

  <Scrubber
    label="{name_of(shop)}’s percentage"
    unit={:markup}
    amount={@seller.markup}
    low={-max_markup}
    high={max_markup}
    on.change={lab.revise(shop, Seller { ..@seller, markup: value })}
  />
}

// A button that sets up a ready-made market.
pub view Preset(lab: experiment, market: Market, label: Str) {
  <button type="button" aria-pressed={lab.market == market} on.click={lab.show(market)}>
    {label}
  </button>
}

pub view Floor(lab: experiment, shop: Shop) {
  live seller = lab.market.sellers[shop]

  <Scrubber
    label="{name_of(shop)}’s floor"
    unit={:price}
    amount={@seller.floor}
    low={1}
    high={@seller.ceiling}
    on.change={lab.revise(shop, Seller { ..@seller, floor: value })}
  />
}

pub view Ceiling(lab: experiment, shop: Shop) {
  live seller = lab.market.sellers[shop]

  <Scrubber
    label="{name_of(shop)}’s ceiling"
    unit={:price}
    amount={@seller.ceiling}
    low={@seller.floor}
    high={site_limit}
    on.change={lab.revise(shop, Seller { ..@seller, ceiling: value })}
  />
}

pub view FloorHabit(lab: experiment, shop: Shop) {
  live seller = lab.market.sellers[shop]

  <select
    aria-label="What {name_of(shop)} does at the floor"
    value={@seller.at_floor}
    on.change={lab.revise(shop, Seller { ..@seller, at_floor: value })}
  >
    <option value="hold">"stays on the floor"</option>
    <option value="give_up">"jumps to the ceiling"</option>
  </select>
}

pub view UpdateDays(lab: experiment, shop: Shop) {
  live seller = lab.market.sellers[shop]

  fn toggle(pressed: Weekday) {
    days = Weekday.all.filter(weekday => @seller.days.has(weekday) != (weekday == pressed))
    lab.revise(shop, Seller { ..@seller, days })
  }

  <span class="week">
    for weekday in Weekday.all {
      <button
        type="button"
        class="plain"
        aria-label="{name_of(shop)} updates on {weekday.label}"
        title={weekday.label}
        aria-pressed={@seller.days.has(weekday)}
        on.click={toggle(weekday)}
      >
        {weekday.label.first_bytes(2)}
      </button>
    }
  </span>
}

pub view Opening(lab: experiment, shop: Shop) {
  live seller = lab.market.sellers[shop]

  <Scrubber
    label="{name_of(shop)}’s opening price"
    unit={:price}
    amount={@seller.opening_price()}
    low={@seller.floor}
    high={@seller.ceiling}
    on.change={lab.revise(shop, Seller { ..@seller, opening: value })}
  />
}

pub view Rival(lab: experiment, shop: Shop) {
  live seller = lab.market.sellers[shop]
  live choices = watches_open_to(shop, lab.market)

  fn choose(words: Str) {
    watch = @choices.first_where(it => watch_text(it) == words) else return
    lab.revise(shop, Seller { ..@seller, watch })
  }

  <select
    aria-label="Whom {name_of(shop)} watches"
    value={watch_text(@seller.watch)}
    on.change={choose(value)}
  >
    for words in @choices.map(it => watch_text(it)) { <option value={words}>{words}</option> }
  </select>
}

fn watches_open_to(shop: Shop, market: Market) -> List<Watch> {
  var watches: List<Watch> = [:cheapest, :dearest]
  for rival in 0..market.sellers.size {
    if rival != shop { watches.push(:shop(rival)) }
  }

  watches
}
