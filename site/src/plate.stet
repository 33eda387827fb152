// The figure beside a chapter, which shows what comes of its market.
import icons { Icon }
import widgets/tabs
import ./amounts { lira_text }
import ./blame { latest_move }
import ./caption { caption_of, comparison_with }
import ./experiment { experiment }
import ./history { History }
import ./ledger { Ledger }
import ./loop_map { LoopMap }
import ./prose { Name }
import ./staircase { Staircase }
import ./timeline { Timeline, day_under }
import ./wording { cause_text, day_text }

pub view Plate(lab: experiment) {
  var is_ledger_open = false
  live caption = caption_of(lab.history)

  <figure class="plate" class.rewritten={lab.unrewritten is not none} id={lab.plate_id}>
    <figcaption class="verdict">
      <strong role="status">{@caption.headline}</strong>
      <span>{@caption.words}</span>
      if lab.unrewritten is some(unrewritten) { <i>{comparison_with(unrewritten)}</i> }
    </figcaption>
    <div class="chart-bar">
      <tabs.Tabs
        id="{lab.plate_id}-chart"
        aria-label="Chart"
        items={lab.charts}
        selected={lab.chart}
        on.select={lab.choose_chart(value)}
      >
        view label(choice) { {choice.label} }
      </tabs.Tabs>
      <button type="button" class="ghost small" on.click={@is_ledger_open = true}>
        <Icon name={icons.scroll_text}/>"Ledger"
      </button>
    </div>
    <tabs.Panel id="{lab.plate_id}-chart">
      match lab.chart {
        :staircase => <Staircase history={lab.history} day={lab.day}/>
        :loop_map => <LoopMap history={lab.history} day={lab.day}/>
        :timeline => <DayPicker lab={lab}/>
      }
    </tabs.Panel>
    <Player lab={lab}/>
    <Shelf history={lab.history} number={lab.day}/>
  </figure>
  if @is_ledger_open {
    <Ledger history={lab.history} last_day={lab.last_day} on.close={@is_ledger_open = false}/>
  }
}

// A finger that has gone less far than this may yet turn out to be scrolling.
const wobble_pixels = 8.0

// The timeline, on which a press or a drag chooses the day.
view DayPicker(lab: experiment) {
  var press: PointerEvent? = none
  var is_dragging = false

  fn grab(event: PointerEvent) {
    if event.button != 0 { return }
    lab.begin_press()
    @press = event
    @is_dragging = not event.touch and not event.pen
  }

  fn follow(event: PointerEvent) {
    start = @press else return
    (across, down) = (event.client_x - start.client_x, event.client_y - start.client_y)
    if across.abs() > max(down.abs(), wobble_pixels) { @is_dragging = true }
    if @is_dragging { lab.go_to(day_under(event, lab.last_day)) }
  }

  <Timeline
    history={lab.history}
    last_day={lab.last_day}
    day={lab.day}
    unrewritten={if lab.is_comparing { lab.unrewritten } else { none }}
    class="picker"
    on.pointerdown={grab(event)}
    on.pointermove={follow(event)}
    on.pointerup={if @press.take() is not none { lab.go_to(day_under(event, lab.last_day)) }}
    on.pointercancel={if @press.take() is not none { lab.take_back_press() }}
  />
  if lab.unrewritten is not none {
    <label class="comparing">
      <input
        type="checkbox"
        role="switch"
        checked={lab.is_comparing}
        on.change={lab.set_comparing(checked)}
      />
      "Pale lines for the prices without rewrites"
    </label>
  }
}

view Player(lab: experiment) {
  <div class="player">
    <button class="primary" on.click={if lab.is_playing { lab.pause() } else { lab.play() }}>
      <Icon name={if lab.is_playing { icons.pause } else { icons.play }}/>
      if lab.is_playing { "Pause" } else { "Play" }
    </button>
    <input
      type="range"
      aria-label="Day"
      min="0"
      max={lab.last_day}
      value={lab.day}
      on.input={lab.go_to(value)}
      on.pointerdown={lab.begin_press()}
      on.pointercancel={lab.take_back_press()}
    />
    <span class="today">{day_text(lab.day)}</span>
  </div>
}

// What each shop is asking at the end of a day, and why.
view Shelf(history: History, number: Size) {
  live day = history.day(number)

  <ul class="shelf">
    for shop, price in @day.prices key shop {
      <li class="shop-{shop}">
        <Name shop={shop}/> " " <b class="asking">{lira_text(price)}</b> " "
        <span class="why" class.fresh={@day.changes[shop] is not none}>
          match latest_move(history, shop, number) {
            none => "opening price"
            some(latest) if latest.day == number => "{cause_text(latest.change)}"
            some(latest) => "on day {latest.day}, {cause_text(latest.change)}"
          }
        </span>
      </li>
    }
  </ul>
}
