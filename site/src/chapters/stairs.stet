// The reader takes over the two percentages.
import ../controls { Percentage, Preset }
import ../experiment { experiment }
import ../plate { Plate }
import ../prose { Heading, Name, Product }
import ../scenes { ayla, burak }

pub view StairsChapter() {
  live lab = experiment("stairs", scenes.spiral, 12, [:staircase, :timeline])

  <section class="chapter" id="stairs">
    <div class="lead">
      <Heading number={2} title="The staircase"/>
      <p>
        "Neither robot knows what the book is worth. Each knows only what the other said last. Here are their two rules again, and this time the numbers are yours."
      </p>
      <div class="slip rules">
        <p class="shop-0">
          <Name shop={ayla}/> " asks " <Percentage lab={@lab} shop={ayla}/> " Burak’s price."
        </p>
        <p class="shop-1">
          <Name shop={burak}/> " asks " <Percentage lab={@lab} shop={burak}/> " Ayla’s price."
        </p>
        <p class="hint">
          "Drag a number left or right, or click it to type. A plain number keeps its “below” or “above”, and a minus or a plus chooses the side. Then press Play, and the stairs unfold."
        </p>
      </div>
    </div>
    <Plate lab={@lab}/>
    <div class="afterword">
      <p>
        "Each pale line is one shop’s rule. In the morning Ayla steps up or down onto her line. "
        "In the afternoon Burak steps sideways onto his, which knocks her off hers. "
        "A whole day multiplies the price by"
      </p>
      <p class="formula">
        <Product shops={[ayla, burak]} markups={@lab.market.sellers.map(it => it.rule.markup)}/>
      </p>
      <p>
        "That one number decides everything. Above 1, the stairs climb, each step taller than "
        "the last. Below 1, they lead to the cellar. You might expect 10% below and 10% above "
        "to cancel out. Try it."
      </p>
      <div class="row">
        <Preset lab={@lab} market={scenes.slow_leak} label="10% below, 10% above"/>
        <Preset lab={@lab} market={scenes.balance} label="20% below, 25% above"/>
        <Preset lab={@lab} market={scenes.race} label="Both undercut"/>
        <Preset lab={@lab} market={scenes.spiral} label="The original spiral"/>
      </div>
    </div>
  </section>
}
