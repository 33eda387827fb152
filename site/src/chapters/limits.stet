// Floors and ceilings, and the first cycle.
import ../controls { Ceiling, Floor, FloorHabit, Percentage, Preset }
import ../experiment { experiment }
import ../plate { Plate }
import ../prose { Heading, Name }
import ../scenes { ayla, burak }
import ../wording { name_of }

pub view LimitsChapter() {
  live lab = experiment("limits", scenes.floored_race, 30, [:staircase, :timeline])

  <section class="chapter" id="limits">
    <div class="lead">
      <Heading number={3} title="Floors and ceilings"/>
      <p>
        "Embarrassed, Burak starts undercutting too, and both of them give their robots limits. "
        "A floor is the least that a shop will take. A ceiling is the most it can ask with a straight face."
      </p>
      <div class="slip rules">
        for shop in [ayla, burak] {
          <p class="shop-{shop}">
            <Name shop={shop}/> " asks " <Percentage lab={@lab} shop={shop}/>
            " {name_of(1 - shop)}, with a floor of " <Floor lab={@lab} shop={shop}/>
            " and a ceiling of " <Ceiling lab={@lab} shop={shop}/> "."
          </p>
        }
        <p class="shop-0">
          "Pushed too low, " <Name shop={ayla}/> " " <FloorHabit lab={@lab} shop={ayla}/> "."
        </p>
      </div>
    </div>
    <Plate lab={@lab}/>
    <div class="afterword">
      <p>
        "A limit puts a bend in a shop’s line. Where the two lines cross, both robots are content, "
        "and the stairs end. The price looks sane now, but all it tells you is who blinked first."
      </p>
      <p>
        "Sitting on the floor earns Ayla nothing, so her robot has one more trick: give up, jump to the "
        "ceiling, and let Burak follow. He does. Then the undercutting starts again, and the staircase "
        "bites its own tail."
      </p>
      <div class="row">
        <Preset lab={@lab} market={scenes.price_war} label="Let Ayla give up"/>
        <Preset lab={@lab} market={scenes.floored_race} label="A race with a floor"/>
        <Preset lab={@lab} market={scenes.capped_spiral} label="A spiral with a lid"/>
      </div>
    </div>
  </section>
}
