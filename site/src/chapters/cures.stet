// Burak rewrites his rule, two months into the first spiral.
import ../controls { Ceiling, FirstDay, Percentage }
import ../experiment { experiment }
import ../history { horizon }
import ../market { Market }
import ../plate { Plate }
import ../prose { Heading, Name }
import ../rewrite { latest_rewrite_day }
import ../scenes { burak }

table Cure      | label: Str {
  modesty       | "Only 2% above"
  switching_off | "Switch it off"
  ceiling       | "A ceiling of ₺150"
  brief_ceiling | "A ceiling for a month"
}

fn Cure.market(self) -> Market {
  match self {
    :modesty => scenes.modest_burak
    :switching_off => scenes.silent_burak
    :ceiling => scenes.capped_burak
    :brief_ceiling => scenes.relapsing_burak
  }
}

pub view CuresChapter() {
  var cure = Cure.modesty
  live lab = experiment("cures", Cure.modesty.market(), horizon, [:timeline, :loop_map])

  // It stays on the day that the reader chose, so that the cures can be compared.
  fn try_out(choice: Cure) {
    @cure = choice
    @lab.set_market(choice.market())
    @lab.bring_into_view()
  }

  <section class="chapter" id="cures">
    <div class="lead">
      <Heading number={6} title="Second thoughts"/>
      <p>
        "Go back to the first two shops. Had Burak asked just 2% above Ayla from the start, there would have been no spiral. But he asked 15%, and on day 60 he finally looks. His paperback costs ₺115,750.38. What does he do now?"
      </p>
      <div class="row" role="group" aria-label="Burak’s cures">
        for choice in Cure.all {
          <button
            type="button"
            aria-pressed={@lab.market == choice.market()}
            on.click={try_out(choice)}
          >
            {choice.label}
          </button>
        }
      </div>
      <Prescription key={@cure} lab={@lab} cure={@cure}/>
    </div>
    <Plate lab={@lab}/>
    <div class="afterword">
      <p>
        "Stopping the climb doesn’t bring the price down. A new rule can’t change the past, and it starts from whatever price the old one left. At 2% above, the loop does lead downward, but so gently that three years in he’s still asking over ₺76,000. Switching the robot off only freezes the mad price, and Ayla settles just under it."
      </p>
      <p>
        "The ceiling works in a day, because it’s the only cure that says what the book is worth. Even so, it only holds the loop still. After a quiet month Burak takes it away, and the same two percentages set off again."
      </p>
    </div>
  </section>
}

view Prescription(lab: experiment, cure: Cure) {
  live days = lab.market.rewrites.map(it => it.day)

  <div class="slip rules shop-{burak}">
    <p>
      // The old rule can only come back after the cure has begun.
      "From "
      <FirstDay
        lab={lab}
        rewrite_index={0}
        high={(@days.get(1) else latest_rewrite_day + 1) - 1}
      /> ", "
      <Name shop={burak}/>
      match cure {
        :modesty => {
          " asks " <Percentage lab={lab} shop={burak} rewrite_index={0}/> " Ayla’s price."
        }
        :switching_off => " leaves his robot switched off."
        :ceiling | :brief_ceiling => {
          " still asks 15% above Ayla’s price, but never more than "
          <Ceiling lab={lab} shop={burak} rewrite_index={0}/> "."
        }
      }
    </p>
    if cure == :brief_ceiling {
      <p>
        "On "
        <FirstDay lab={lab} rewrite_index={1} low={@days[0] + 1}/>
        ", he restores his old rule."
      </p>
    }
  </div>
}
