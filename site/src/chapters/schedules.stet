// Update days, and why the same prices aren't enough to make a cycle.
import ../amounts { lira_text }
import ../controls { Ceiling, Floor, Percentage, Preset, UpdateDays }
import ../experiment { experiment }
import ../history { horizon }
import ../plate { Plate }
import ../prose { Heading, Name }
import ../scenes { ayla, burak, cem }
import ../wording { day_text }

pub view SchedulesChapter() {
  live lab = experiment("schedules", scenes.weekly_war, horizon, [:timeline])

  <section class="chapter" id="schedules">
    <div class="lead">
      <Heading number={4} title="Never on a Sunday"/>
      <p>
        "Not every robot runs every day. And Cem, who has just found a third copy, only switches on his computer at the weekend. Press the days to change them."
      </p>
      <div class="slip rules">
        <p class="shop-0">
          <Name shop={ayla}/> " asks " <Percentage lab={@lab} shop={ayla}/>
          " her cheapest rival on " <UpdateDays lab={@lab} shop={ayla}/>
          ". Sooner than go under "
          <Floor lab={@lab} shop={ayla}/>
          ", she jumps to "
          <Ceiling lab={@lab} shop={ayla}/> "."
        </p>
        <p class="shop-1">
          <Name shop={burak}/> " asks " <Percentage lab={@lab} shop={burak}/>
          " Ayla on " <UpdateDays lab={@lab} shop={burak}/> "."
        </p>
        <p class="shop-2">
          <Name shop={cem}/> " asks " <Percentage lab={@lab} shop={cem}/>
          " his dearest rival on " <UpdateDays lab={@lab} shop={cem}/> "."
        </p>
      </div>
    </div>
    <Plate lab={@lab}/>
    <div class="afterword">
      <p>
        "Now it’s easy to see a cycle that isn’t there. The same prices on a Monday and on a Friday are different situations, because different robots are about to wake up. It only counts when the prices and the schedule come back together. The chart shades each lap."
      </p>
      <Evidence lab={@lab}/>
      <div class="row">
        <Preset lab={@lab} market={scenes.daily_war} label="Everyone, every day"/>
        <Preset lab={@lab} market={scenes.weekly_war} label="Their usual week"/>
      </div>
    </div>
  </section>
}

view Evidence(lab: experiment) {
  if lab.history.false_alarm() is some((earlier, later)) {
    <div class="pair false-alarm">
      <p>
        <strong>"A false alarm."</strong> " The prices match, but the next day goes differently."
      </p>
      <Snapshot lab={lab} number={earlier}/>
      <b aria-hidden="true">"≠"</b>
      <Snapshot lab={lab} number={later}/>
    </div>
  }
  <div class="pair true-cycle">
    if lab.history.cycle() is some(repeat) {
      <p><strong>"A true cycle."</strong> " The prices match, and so does the schedule."</p>
      <Snapshot lab={lab} number={repeat.first}/>
      <b aria-hidden="true">"="</b>
      <Snapshot lab={lab} number={repeat.again}/>
    } else {
      <p>"No cycle turns up with these rules."</p>
    }
  </div>
}

// One day's prices. Pressing it takes the chart to that day.
view Snapshot(lab: experiment, number: Size) {
  <button
    type="button"
    class="plain snapshot"
    aria-pressed={lab.day == number}
    on.click={lab.go_to(number)}
  >
    <strong>{day_text(number)}</strong>
    for shop, price in lab.history.day(number).prices key shop {
      " " <span><Name shop={shop}/> " {lira_text(price)}"</span>
    }
  </button>
}
