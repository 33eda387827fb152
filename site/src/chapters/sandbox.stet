// A market in which the reader can change everything.
import icons { Icon }
import widgets/toasts
import ../controls {
  Ceiling, FirstDay, Floor, FloorHabit, Opening, Percentage, Rival, RoundingHabit, UpdateDays,
  refuse_second_rewrite,
}
import ../edits { with_newcomer, with_rewrite, without_last_shop, without_rewrite }
import ../experiment { experiment }
import ../history { horizon }
import ../market { Market, min_shops }
import ../plate { Plate }
import ../prose { Heading, Name }
import ../rewrite { RewriteDay, latest_rewrite_day, max_rewrites }
import ../scenes
import ../sharing { Sharing, market_in_address }
import ../shop { Shop, max_shops }
import ../wording { name_of }

const examples: List<(Text, Market)> = [
  ("The bazaar", scenes.bazaar),
  ("Copycats", scenes.copycats),
  ("Two quarrels", scenes.two_quarrels),
]

pub view SandboxChapter() {
  live lab =
    experiment("sandbox", market_in_address() else scenes.bazaar, horizon, [:timeline, :loop_map])
  live count = @lab.market.sellers.size

  // The examples, and then each of the reader's markets that another has replaced.
  var on_offer = examples

  fn keep_draft() {
    if @on_offer.any(((_, market)) => market == @lab.market) { return }

    label = "Draft {@on_offer.size - examples.size + 1}"
    toasts.show("The market that you had is kept as {label}.")
    @on_offer.push((label, @lab.market))
  }

  action replace_market(other: Market, notice: Text) {
    restart if running

    before = copy @lab.market
    keep_draft()
    @lab.set_market(other)
    if await toasts.show_with_button(notice, "Undo") {
      if @lab.market != other { keep_draft() }
      @lab.set_market(before)
    }
  }

  fn close_last_shop() {
    replace_market(without_last_shop(@lab.market), "{name_of(@count - 1)}’s shop has closed.")
    Window.focus("close-shop")
  }

  fn remove_rewrite(index: Size) {
    rewrite = copy @lab.market.rewrites[index]
    replace_market(
      without_rewrite(@lab.market, index),
      "{name_of(rewrite.shop)}’s rewrite on day {rewrite.day} was removed.",
    )

    Window.focus("rewrite-shop-{rewrite.shop}")
  }

  <section class="chapter" id="sandbox">
    <div class="lead">
      <Heading number={7} title="A market of your own"/>
      <p>
        "Now everything is loose. Can you reach a million with no markup over 3%? Build a cycle that takes a whole season? Tame a spiral with a single ceiling? You can have second thoughts, too: a market has room for four rewrites."
      </p>
      <div class="row">
        for (label, market) in @on_offer key label {
          <button
            type="button"
            aria-pressed={@lab.market == market}
            on.click={
              if @lab.market != market { replace_market(market, "Your market was replaced.") }
            }
          >
            {label}
          </button>
        }
      </div>
      for shop in 0..@count {
        <SellerSlip lab={@lab} shop={shop} on.remove_rewrite={remove_rewrite(value)}/>
      }
      <div class="row">
        <button
          type="button"
          disabled={@count == max_shops}
          on.click={@lab.set_market(with_newcomer(@lab.market))}
        >
          "Open another shop"
        </button>
        // With a new key it's another button, so the page drops the rest of a double click.
        <button
          key={@count}
          type="button"
          id="close-shop"
          disabled={@count == min_shops}
          on.click={close_last_shop()}
        >
          "Close {name_of(@count - 1)}’s shop"
        </button>
        <Sharing market={@lab.market} usual={scenes.bazaar}/>
      </div>
    </div>
    <Plate lab={@lab}/>
  </section>
}

view SellerSlip(lab: experiment, shop: Shop, on.remove_rewrite: Size) {
  live day: RewriteDay = lab.day.clamp(1, latest_rewrite_day)

  fn add_rewrite() {
    if with_rewrite(lab.market, shop, @day) is some(market) {
      lab.set_market(market)
    } else {
      refuse_second_rewrite(shop, @day)
    }
  }

  <div class="slip rules seller shop-{shop}">
    <p class="nameplate"><Name shop={shop}/> <UpdateDays lab={lab} shop={shop}/></p>
    <p>"Opens at " <Opening lab={lab} shop={shop}/></p>
    <Terms lab={lab} shop={shop}/>
    // They stay in the order that they were added, so that none moves while its day is dragged.
    for index, rewrite in lab.market.rewrites key index {
      if rewrite.shop != shop { continue }
      <div class="rewrite">
        <p class="nameplate">
          <span>"From " <FirstDay lab={lab} rewrite_index={index}/></span>
          <UpdateDays lab={lab} shop={shop} rewrite_index={index}/>
        </p>
        <Terms lab={lab} shop={shop} rewrite_index={index}/>
        // The next rewrite takes this one's place, but mustn't get the rest of a double click.
        <button
          key={lab.market.rewrites.size}
          type="button"
          class="ghost small"
          aria-label="Remove this rewrite, {name_of(shop)}’s on day {rewrite.day}"
          on.click={on.remove_rewrite(index)}
        >
          <Icon name={icons.x}/>"Remove this rewrite"
        </button>
      </div>
    }
    <button
      type="button"
      id="rewrite-shop-{shop}"
      class="ghost small"
      disabled={lab.market.rewrites.size == max_rewrites}
      on.click={add_rewrite()}
    >
      <Icon name={icons.flag_triangle_right}/>"Rewrite {name_of(shop)}’s rule on day {@day}"
    </button>
  </div>
}

view Terms(lab: experiment, shop: Shop, rewrite_index: Size? = none) {
  <p>
    "Asks "
    <Percentage lab={lab} shop={shop} rewrite_index={rewrite_index}/> " "
    <Rival lab={lab} shop={shop} rewrite_index={rewrite_index}/>
  </p>
  <p><RoundingHabit lab={lab} shop={shop} rewrite_index={rewrite_index}/></p>
  <p>
    "Ranges from "
    <Floor lab={lab} shop={shop} rewrite_index={rewrite_index}/>
    " to "
    <Ceiling lab={lab} shop={shop} rewrite_index={rewrite_index}/>
  </p>
  <p>"Pushed too low, " <FloorHabit lab={lab} shop={shop} rewrite_index={rewrite_index}/></p>
}
