// A market in which the reader can change everything.
import widgets/toasts
import ../controls { Ceiling, Floor, FloorHabit, Opening, Percentage, Rival, UpdateDays }
import ../experiment { experiment }
import ../history { horizon }
import ../market { Market, min_shops }
import ../plate { Plate }
import ../prose { Heading, Name }
import ../scenes
import ../seller { Shop, max_shops }
import ../sharing { Sharing, market_in_address }
import ../wording { name_of }

const examples: List<(Text, Market)> = [
  ("The bazaar", scenes.bazaar),
  ("Copycats", scenes.copycats),
  ("Two quarrels", scenes.two_quarrels),
]

pub view SandboxChapter() {
  live lab =
    experiment("sandbox", market_in_address() else scenes.bazaar, horizon, [:timeline, :loop_map])
  live count = @lab.market.sellers.size

  // The examples, and then each of the reader's markets that another has replaced.
  var on_offer = examples

  fn keep_draft() {
    if @on_offer.any(((_, market)) => market == @lab.market) { return }

    label = "Draft {@on_offer.size - examples.size + 1}"
    toasts.show("The market that you had is kept as {label}.")
    @on_offer.push((label, @lab.market))
  }

  action replace_market(other: Market, notice: Text) {
    restart if running

    before = copy @lab.market
    keep_draft()
    @lab.set_market(other)
    if await toasts.show_with_button(notice, "Undo") {
      if @lab.market != other { keep_draft() }
      @lab.set_market(before)
    }
  }

  <section class="chapter" id="sandbox">
    <div class="lead">
      <Heading number={6} title="A market of your own"/>
      <p>
        "Now everything is loose. Can you reach a million with no markup over 3%? Build a cycle that takes a whole season? Tame a spiral with a single ceiling?"
      </p>
      <div class="row">
        for (label, market) in @on_offer key label {
          <button
            type="button"
            aria-pressed={@lab.market == market}
            on.click={
              if @lab.market != market { replace_market(market, "Your market was replaced.") }
            }
          >
            {label}
          </button>
        }
      </div>
      for shop in 0..@count { <SellerSlip lab={@lab} shop={shop}/> }
      <div class="row">
        <button
          type="button"
          disabled={@count == max_shops}
          on.click={@lab.set_market(@lab.market.with_newcomer())}
        >
          "Open another shop"
        </button>
        <button
          type="button"
          disabled={@count == min_shops}
          on.click={replace_market(
            @lab.market.without_last_shop(),
            "{name_of(@count - 1)}’s shop has closed.",
          )}
        >
          "Close {name_of(@count - 1)}’s shop"
        </button>
        <Sharing market={@lab.market} usual={scenes.bazaar}/>
      </div>
    </div>
    <Plate lab={@lab}/>
  </section>
}

view SellerSlip(lab: experiment, shop: Shop) {
  <div class="slip rules seller shop-{shop}">
    <p class="nameplate"><Name shop={shop}/> <UpdateDays lab={lab} shop={shop}/></p>
    <p>"Opens at " <Opening lab={lab} shop={shop}/></p>
    <p>"Asks " <Percentage lab={lab} shop={shop}/> " " <Rival lab={lab} shop={shop}/></p>
    <p>"Ranges from " <Floor lab={lab} shop={shop}/> " to " <Ceiling lab={lab} shop={shop}/></p>
    <p>"Pushed too low, " <FloorHabit lab={lab} shop={shop}/></p>
  </div>
}
