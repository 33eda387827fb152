// The reader hunts for the loop that drives five shops' prices.
import ../blame { loop_behind, trail }
import ../controls { Percentage }
import ../days_shown { final_loops, last_day_to_show }
import ../experiment { experiment }
import ../history { History }
import ../market { Market }
import ../plate { Plate }
import ../prose { Heading, Name }
import ../shop { Shop }
import ../week { Weekday }
import ../wording { cause_text, name_of, watch_text }
import ../scenes

// Every robot runs daily, except for the one that's switched off.
fn with_robot_off(take market: Market, silenced: Shop?) -> Market {
  for shop in 0..market.sellers.size {
    market.sellers[shop].rule.days = if silenced == shop { [] } else { Weekday.all }
  }

  market
}

// A loop at rest makes no changes to follow, so the rules are asked too.
fn is_link(history: History, shop: Shop) -> Bool {
  day = last_day_to_show(history)
  final_loops(history).any(it => it.shops.has(shop))
    or history.market.leads_back_to(shop, day, history.day(day).prices)
}

fn remark_on(market: Market, suspect: Shop) -> Text {
  if is_link(History(with_robot_off(market, none)), suspect) {
    "Good call. {name_of(suspect)} was one link in a loop, and cutting any link breaks it."
  } else {
    "No use. {name_of(suspect)} is only a passenger. Try someone else."
  }
}

pub view CulpritChapter() {
  live lab = experiment("culprit", scenes.mystery, 150, [:timeline, :loop_map])
  live silenced: Shop? = @lab.market.sellers.find_where(seller => seller.rule.days.is_empty())
  var has_phoned = false

  fn phone(shop: Shop) {
    @lab.set_market(with_robot_off(@lab.market, if @silenced == shop { none } else { shop }))
    @has_phoned = true
  }

  <section class="chapter" id="culprit">
    <div class="lead">
      <Heading number={5} title="Whose fault is it?"/>
      <p>
        "By spring five shops have the novel, and its price is on the loose again. Over tea, everybody blames Burak."
      </p>
      <div class="slip rules">
        for shop, seller in @lab.market.sellers key shop {
          <p class="shop-{shop}">
            <Name shop={shop}/>
            " asks "
            <Percentage lab={@lab} shop={shop}/>
            " {watch_text(seller.rule.watch)}."
          </p>
        }
      </div>
      <p id="phone-question"><strong>"You can have one robot switched off. Whose?"</strong></p>
      <div class="row" role="group" aria-labelledby="phone-question">
        for shop in 0..@lab.market.sellers.size {
          <button
            type="button"
            class="shop-{shop}"
            aria-label="Switch off {name_of(shop)}’s robot"
            aria-pressed={@silenced == shop}
            on.click={phone(shop)}
          >
            "{name_of(shop)}’s"
          </button>
        }
      </div>
      <p class="remark" role="status">
        if @silenced is some(suspect) { {remark_on(@lab.market, suspect)} }
      </p>
    </div>
    <Plate lab={@lab}/>
    if @has_phoned { <Solution lab={@lab}/> }
  </section>
}

view Solution(lab: experiment) {
  fn draw_loop() {
    lab.set_market(with_robot_off(lab.market, none))
    lab.choose_chart(:loop_map)
    lab.bring_into_view()
  }

  <div class="afterword">
    <p>
      "There’s no need to guess. Every change was an answer to one rival’s price, so start with the dearest shop and keep asking “and who made you do it?” until a name comes up twice."
    </p>
    <Trail lab={lab}/>
    <p>
      "Only the percentages on that loop compound. A passenger’s markup, however greedy, is applied once and goes no further."
    </p>
    <div class="row">
      <button type="button" on.click={draw_loop()}>"Switch everyone on, and draw the loop"</button>
    </div>
  </div>
}

// It explains the highest price of the day.
view Trail(lab: experiment) {
  live prices = lab.history.day(lab.day).prices
  live dearest: Shop = @prices.find_where(it => it == @prices.max()) else panic("no shops")
  live moves = trail(lab.history, @dearest, lab.day)
  live is_closed = loop_behind(lab.history, @dearest, lab.day) is not none

  <div class="slip trail">
    <ol>
      for step in @moves key step.shop {
        <li class="shop-{step.shop}">
          "On day {step.day}, "
          <Name shop={step.shop}/>
          " {cause_text(step.change)}."
        </li>
      }
    </ol>
    <p>
      match @moves.last() {
        none => "{name_of(@dearest)} hasn’t moved yet."
        some(oldest) if @is_closed => "{name_of(oldest.change.rival)} again. That’s the loop."
        some(
          oldest
        ) => "That was {name_of(oldest.change.rival)}’s opening price, so the trail ends."
      }
    </p>
  </div>
}
