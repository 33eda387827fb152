// The reader takes over the two percentages.
import ../controls { Percentage }
import ../experiment { experiment }
import ../plate { Plate }
import ../prose { Heading, Name }
import ../scenes { ayla, burak }

pub view StairsChapter() {
  live lab = experiment(scenes.spiral, 12)

  <section class="chapter" id="stairs">
    <div class="lead">
      <Heading number={2} title="The staircase"/>
      <p>
        "Neither robot knows what the book is worth. Each knows only what the other said last. Here are their two rules again, and this time the numbers are yours."
      </p>
      <div class="slip rules">
        <p class="shop-0">
          <Name shop={ayla}/> " asks " <Percentage lab={@lab} shop={ayla}/> " Burak’s price."
        </p>
        <p class="shop-1">
          <Name shop={burak}/> " asks " <Percentage lab={@lab} shop={burak}/> " Ayla’s price."
        </p>
        <p class="hint">
          "Drag a number left or right, or click it to type. The arrow keys work too."
        </p>
      </div>
    </div>
    <Plate lab={@lab}/>
  </section>
}
