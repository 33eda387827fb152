// The figure beside a chapter, which shows what comes of its market.
import ./experiment { experiment }
import ./timeline { Timeline }
import ./verdict { last_day_to_show, summary, verdict_on }

pub view Plate(lab: experiment) {
  live last_day = last_day_to_show(lab.history)

  <figure class="plate">
    <figcaption class="verdict">
      <strong role="status">{verdict_on(lab.history).headline()}</strong>
      <span>{summary(lab.history)}</span>
    </figcaption>
    <Timeline history={lab.history} last_day={@last_day} day={@last_day}/>
  </figure>
}
