// The parts of a seller's rule, as controls that sit in a sentence. Each changes the rule that its
// shop opens with, or if it's given `rewrite_index`, the rule of that one of the market's rewrites.
import widgets/toasts
import ./edits { with_rewrite_moved }
import ./experiment { experiment }
import ./market { Market }
import ./money { max_markup, site_limit }
import ./rewrite { RewriteDay, latest_rewrite_day }
import ./rule { Rule, Watch }
import ./scrubber { Scrubber }
import ./shop { Shop }
import ./week { Weekday }
import ./wording { name_of, watch_text }

helper rule_editor(lab: experiment, shop: Shop, rewrite_index: Size?) {
  live rewrite = rewrite_index.map(index => lab.market.rewrites[index])
  pub live rule = @rewrite?.rule else lab.market.sellers[shop].rule

  // It ends a control's label, to tell one of the shop's rules from another.
  pub live since: Text = if @rewrite is some(it) { " from day {it.day}" } else { "" }

  pub fn revise(take changed: Rule) {
    if rewrite_index is some(index) {
      lab.revise_rewrite(index, changed)
    } else {
      lab.revise(shop, changed)
    }
  }
}

pub view Percentage(lab: experiment, shop: Shop, rewrite_index: Size? = none) {
  live editor = rule_editor(lab, shop, rewrite_index)

  <Scrubber
    label="{name_of(shop)}’s percentage{@editor.since}"
    unit={:markup}
    amount={@editor.rule.markup}
    low={-max_markup}
    high={max_markup}
    on.change={@editor.revise(Rule { ..@editor.rule, markup: value })}
  />
}

// A button that sets up a ready-made market.
pub view Preset(lab: experiment, market: Market, label: Str) {
  <button type="button" aria-pressed={lab.market == market} on.click={lab.show(market)}>
    {label}
  </button>
}

pub view Floor(lab: experiment, shop: Shop, rewrite_index: Size? = none) {
  live editor = rule_editor(lab, shop, rewrite_index)

  <Scrubber
    label="{name_of(shop)}’s floor{@editor.since}"
    unit={:price}
    amount={@editor.rule.floor}
    low={1}
    high={@editor.rule.ceiling}
    on.change={@editor.revise(Rule { ..@editor.rule, floor: value })}
  />
}

pub view Ceiling(lab: experiment, shop: Shop, rewrite_index: Size? = none) {
  live editor = rule_editor(lab, shop, rewrite_index)

  <Scrubber
    label="{name_of(shop)}’s ceiling{@editor.since}"
    unit={:price}
    amount={@editor.rule.ceiling}
    low={@editor.rule.floor}
    high={site_limit}
    on.change={@editor.revise(Rule { ..@editor.rule, ceiling: value })}
  />
}

pub view FloorHabit(lab: experiment, shop: Shop, rewrite_index: Size? = none) {
  live editor = rule_editor(lab, shop, rewrite_index)

  <select
    aria-label="What {name_of(shop)} does at the floor{@editor.since}"
    value={@editor.rule.at_floor}
    on.change={@editor.revise(Rule { ..@editor.rule, at_floor: value })}
  >
    <option value="hold">"stays on the floor"</option>
    <option value="give_up">"jumps to the ceiling"</option>
  </select>
}

pub view RoundingHabit(lab: experiment, shop: Shop, rewrite_index: Size? = none) {
  live editor = rule_editor(lab, shop, rewrite_index)

  <select
    aria-label="How {name_of(shop)} rounds{@editor.since}"
    value={@editor.rule.rounding}
    on.change={@editor.revise(Rule { ..@editor.rule, rounding: value })}
  >
    <option value="to_kurus">"Rounds to the kuruş"</option>
    <option value="to_90">"Ends in 90 kuruş"</option>
  </select>
}

pub view UpdateDays(lab: experiment, shop: Shop, rewrite_index: Size? = none) {
  live editor = rule_editor(lab, shop, rewrite_index)

  fn toggle(pressed: Weekday) {
    days = Weekday.all.filter(weekday => @editor.rule.days.has(weekday) != (weekday == pressed))
    @editor.revise(Rule { ..@editor.rule, days })
  }

  <span class="week">
    for weekday in Weekday.all {
      <button
        type="button"
        class="plain"
        aria-label="{name_of(shop)} updates on {weekday.label}{@editor.since}"
        title={weekday.label}
        aria-pressed={@editor.rule.days.has(weekday)}
        on.click={toggle(weekday)}
      >
        {weekday.label.first_bytes(2)}
      </button>
    }
  </span>
}

pub view Opening(lab: experiment, shop: Shop) {
  live seller = lab.market.sellers[shop]

  <Scrubber
    label="{name_of(shop)}’s opening price"
    unit={:price}
    amount={@seller.opening_price()}
    low={@seller.rule.floor}
    high={@seller.rule.ceiling}
    on.change={lab.set_opening(shop, value)}
  />
}

pub view Rival(lab: experiment, shop: Shop, rewrite_index: Size? = none) {
  live editor = rule_editor(lab, shop, rewrite_index)
  live choices = watches_open_to(shop, lab.market)

  fn choose(words: Str) {
    watch = @choices.first_where(it => watch_text(it) == words) else return
    @editor.revise(Rule { ..@editor.rule, watch })
  }

  <select
    aria-label="Whom {name_of(shop)} watches{@editor.since}"
    value={watch_text(@editor.rule.watch)}
    on.change={choose(value)}
  >
    for words in @choices.map(it => watch_text(it)) { <option value={words}>{words}</option> }
  </select>
}

pub fn refuse_second_rewrite(shop: Shop, day: RewriteDay) {
  toasts.show("{name_of(shop)} already has a rewrite on day {day}.", kind: :warning)
}

pub view FirstDay(
  lab: experiment,
  rewrite_index: Size,
  low: RewriteDay = 1,
  high: RewriteDay = latest_rewrite_day,
) {
  live rewrite = lab.market.rewrites[rewrite_index]
  live others =
    lab.market.rewrites.filter(it => it.shop == @rewrite.shop and it.day != @rewrite.day)

  fn move_to(day: RewriteDay) {
    if with_rewrite_moved(lab.market, rewrite_index, day) is some(market) {
      lab.set_market(market)
    } else {
      refuse_second_rewrite(@rewrite.shop, day)
    }
  }

  <Scrubber
    label="The day of {name_of(@rewrite.shop)}’s rewrite"
    unit={:day}
    amount={@rewrite.day}
    low={low}
    high={high}
    skipped={@others.map(it => Int(it.day))}
    on.change={move_to(value)}
  />
}

fn watches_open_to(shop: Shop, market: Market) -> List<Watch> {
  var watches: List<Watch> = [:cheapest, :dearest]
  for rival in 0..market.sellers.size {
    if rival != shop { watches.push(:shop(rival)) }
  }

  watches
}
