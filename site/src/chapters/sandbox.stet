// A market in which the reader can change everything.
import widgets/toasts
import ../controls { Ceiling, Floor, FloorHabit, Opening, Percentage, Rival, UpdateDays }
import ../experiment { experiment }
import ../history { horizon }
import ../market { Market, min_shops }
import ../plate { Plate }
import ../prose { Heading, Name }
import ../scenes
import ../seller { Shop, max_shops }
import ../sharing { Sharing, market_in_address }
import ../wording { name_of }

const examples: List<(Text, Market)> = [
  ("The bazaar", scenes.bazaar),
  ("Copycats", scenes.copycats),
  ("Two quarrels", scenes.two_quarrels),
]

pub view SandboxChapter() {
  live lab =
    experiment("sandbox", market_in_address() else scenes.bazaar, horizon, [:timeline, :loop_map])
  live count = @lab.market.sellers.size

  // These changes throw some of the reader's work away, so each can be taken back.
  action replace_market(other: Market, notice: Text) {
    restart if running

    before = copy @lab.market
    @lab.set_market(other)
    if await toasts.show_with_button(notice, "Undo") { @lab.set_market(before) }
  }

  <section class="chapter" id="sandbox">
    <div class="lead">
      <Heading number={6} title="A market of your own"/>
      <p>
        "Now everything is loose. Can you reach a million with no markup over 3%? Build a cycle that takes a whole season? Tame a spiral with a single ceiling?"
      </p>
      <div class="row">
        for (label, example) in examples key label {
          <button
            type="button"
            aria-pressed={@lab.market == example}
            on.click={
              if @lab.market != example { replace_market(example, "Your market was replaced.") }
            }
          >
            {label}
          </button>
        }
      </div>
      for shop in 0..@count { <SellerSlip lab={@lab} shop={shop}/> }
      <div class="row">
        <button
          type="button"
          disabled={@count == max_shops}
          on.click={@lab.set_market(@lab.market.with_newcomer())}
        >
          "Open another shop"
        </button>
        <button
          type="button"
          disabled={@count == min_shops}
          on.click={replace_market(
            @lab.market.without_last_shop(),
            "{name_of(@count - 1)}’s shop has closed.",
          )}
        >
          "Close {name_of(@count - 1)}’s shop"
        </button>
        <Sharing market={@lab.market} usual={scenes.bazaar}/>
      </div>
    </div>
    <Plate lab={@lab}/>
  </section>
}

view SellerSlip(lab: experiment, shop: Shop) {
  <div class="slip rules seller shop-{shop}">
    <p class="nameplate"><Name shop={shop}/> <UpdateDays lab={lab} shop={shop}/></p>
    <p>"Opens at " <Opening lab={lab} shop={shop}/></p>
    <p>"Asks " <Percentage lab={lab} shop={shop}/> " " <Rival lab={lab} shop={shop}/></p>
    <p>"Ranges from " <Floor lab={lab} shop={shop}/> " to " <Ceiling lab={lab} shop={shop}/></p>
    <p>"Pushed too low, " <FloorHabit lab={lab} shop={shop}/></p>
  </div>
}
