// The figure beside a chapter, which shows what comes of its market.
import icons { Icon }
import widgets/tabs
import ./amounts { lira_text }
import ./blame { latest_move }
import ./caption { caption_of, comparison_with }
import ./experiment { Bookmark, experiment }
import ./history { History }
import ./ledger { Ledger }
import ./loop_map { LoopMap }
import ./press { Press }
import ./prose { Name }
import ./staircase { Staircase }
import ./timeline { Timeline, day_under }
import ./wording { cause_text, day_text }

pub view Plate(lab: experiment) {
  var is_ledger_open = false
  live caption = caption_of(lab.history)

  <figure class="plate" class.rewritten={lab.unrewritten is not none} id={lab.plate_id}>
    <figcaption class="verdict">
      <strong role="status">{@caption.headline}</strong>
      <span>{@caption.words}</span>
      if lab.unrewritten is some(unrewritten) { <i>{comparison_with(unrewritten)}</i> }
    </figcaption>
    <div class="chart-bar">
      <tabs.Tabs
        id="{lab.plate_id}-chart"
        aria-label="Chart"
        items={lab.charts}
        selected={lab.chart}
        on.select={lab.choose_chart(value)}
      >
        view label(choice) { {choice.label} }
      </tabs.Tabs>
      <button type="button" class="ghost small" on.click={@is_ledger_open = true}>
        <Icon name={icons.scroll_text}/>"Ledger"
      </button>
    </div>
    <tabs.Panel id="{lab.plate_id}-chart">
      match lab.chart {
        :staircase => <Staircase history={lab.history} day={lab.day}/>
        :loop_map => <LoopMap history={lab.history} day={lab.day}/>
        :timeline => <DayPicker lab={lab}/>
      }
    </tabs.Panel>
    <Player lab={lab}/>
    <Shelf history={lab.history} number={lab.day}/>
  </figure>
  if @is_ledger_open {
    <Ledger history={lab.history} last_day={lab.last_day} on.close={@is_ledger_open = false}/>
  }
}

// A press that chooses days, on the timeline or the slider.
helper day_chooser(lab: experiment) {
  pub var press = Press<Bookmark>()

  pub fn begin(event: PointerEvent) { @press.begin(event) }

  // The bookmark waits until now, since Play goes on under a finger that hasn't chosen a day.
  pub fn choose(day: Size) {
    @press.remember(lab.bookmark())
    lab.go_to(day)
  }

  pub fn end() { @press.end() }

  pub fn take_back() {
    if @press.take_back() is some(mark) { lab.return_to(mark) }
  }
}

// A finger that has gone sideways by no more than this may yet turn out to be scrolling.
const scroll_sway_pixels = 8.0

// A mouse can't scroll the page by dragging, but a finger or a pen can.
fn may_be_scrolling(start: PointerEvent, now: PointerEvent) -> Bool {
  (across, down) = (now.client_x - start.client_x, now.client_y - start.client_y)
  (start.touch or start.pen) and across.abs() <= max(down.abs(), scroll_sway_pixels)
}

// The timeline, on which a press or a drag chooses the day.
view DayPicker(lab: experiment) {
  live chooser = day_chooser(lab)

  fn follow(event: PointerEvent) {
    start = @chooser.press.start else return
    has_chosen = @chooser.press.before is not none
    if has_chosen or not may_be_scrolling(start, event) {
      @chooser.choose(day_under(event, lab.last_day))
    }
  }

  fn lift(event: PointerEvent) {
    if @chooser.press.is_under_way() { @chooser.choose(day_under(event, lab.last_day)) }
    @chooser.end()
  }

  <Timeline
    history={lab.history}
    last_day={lab.last_day}
    day={lab.day}
    unrewritten={if lab.is_comparing { lab.unrewritten } else { none }}
    class="picker"
    on.pointerdown={if event.button == 0 { @chooser.begin(event) }}
    on.pointermove={follow(event)}
    on.pointerup={lift(event)}
    on.pointercancel={@chooser.take_back()}
  />
  if lab.unrewritten is not none {
    <label class="comparing">
      <input
        type="checkbox"
        role="switch"
        checked={lab.is_comparing}
        on.change={lab.set_comparing(checked)}
      />
      "Pale lines for the prices without rewrites"
    </label>
  }
}

view Player(lab: experiment) {
  live chooser = day_chooser(lab)

  <div class="player">
    <button class="primary" on.click={if lab.is_playing { lab.pause() } else { lab.play() }}>
      <Icon name={if lab.is_playing { icons.pause } else { icons.play }}/>
      if lab.is_playing { "Pause" } else { "Play" }
    </button>
    <input
      type="range"
      aria-label="Day"
      min="0"
      max={lab.last_day}
      value={lab.day}
      on.pointerdown={@chooser.begin(event)}
      on.input={@chooser.choose(value)}
      on.pointerup={@chooser.end()}
      on.pointercancel={@chooser.take_back()}
    />
    <span class="today">{day_text(lab.day)}</span>
  </div>
}

// What each shop is asking at the end of a day, and why.
view Shelf(history: History, number: Size) {
  live day = history.day(number)

  <ul class="shelf">
    for shop, price in @day.prices key shop {
      <li class="shop-{shop}">
        <Name shop={shop}/> " " <b class="asking">{lira_text(price)}</b> " "
        <span class="why" class.fresh={@day.changes[shop] is not none}>
          match latest_move(history, shop, number) {
            none => "opening price"
            some(latest) if latest.day == number => "{cause_text(latest.change)}"
            some(latest) => "on day {latest.day}, {cause_text(latest.change)}"
          }
        </span>
      </li>
    }
  </ul>
}
