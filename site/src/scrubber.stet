// A number in a sentence, which can be dragged, stepped with the arrow keys, or clicked and typed.
import page
import widgets/toasts
import ./amounts {
  lira_text, markup_text, nudged_markup, nudged_price, read_day, read_markup, read_price,
}
import ./press { Press }

pub table Unit | pixels_per_step: F64 {
  markup       | 1.0
  price        | 4.0
  day          | 2.0
}

fn Unit.show(self, amount: Int) -> Text {
  match self {
    :markup => markup_text(amount)
    :price => lira_text(amount)
    :day => "day {amount}"
  }
}

fn Unit.parse(self, typed: Str, showing: Int) -> Int? {
  match self {
    :markup => Int(try read_markup(typed, showing))
    :price => Int(try read_price(typed))
    :day => read_day(typed)
  }
}

fn Unit.nudge(self, amount: Int, steps: Int) -> Int {
  match self {
    :markup => nudged_markup(amount, steps)
    :price => nudged_price(amount, steps)
    :day => amount + steps
  }
}

// A press that wobbles by less than this is still a click.
const click_wobble_pixels = 4.0

// A drag or an arrow key passes over the amounts in `skipped`.
pub view Scrubber(
  label: Str,
  unit: Unit,
  amount: Int,
  low: Int,
  high: Int,
  skipped: List<Int> = [],
  on.change: Int,
) {
  var id = page.uuid()
  var press = Press<Int>()
  var is_typing = false

  // This outlasts the press, so that the click which follows a drag doesn't start the typing.
  var has_dragged = false

  fn step_from(start: Int, steps: Int) {
    var wanted = unit.nudge(start, steps).clamp(low, high)
    while skipped.has(wanted) {
      wanted += if steps < 0 { -1 } else { 1 }
    }

    if low <= wanted <= high { on.change(wanted) }
  }

  fn grab(event: PointerEvent) {
    if event.button != 0 { return }
    @press.begin(event)
    @press.remember(amount)
    @has_dragged = false
  }

  fn drag(event: PointerEvent) {
    (some(start), some(before)) = (@press.start, @press.before) else return
    if start.id != event.id { return }

    distance = event.client_x - start.client_x
    if distance.abs() >= click_wobble_pixels { @has_dragged = true }
    if @has_dragged {
      step_from(before, (distance / unit.pixels_per_step).round().to_int_clamped(-9999, 9999))
    }
  }

  // The limits may have moved since the drag began.
  fn take_back() {
    if @press.take_back() is some(before) { on.change(before.clamp(low, high)) }
  }

  fn use_key(event: KeyEvent) {
    stride = if event.shift { 10 } else { 1 }
    match event.key {
      "ArrowRight" | "ArrowUp" => step_from(amount, stride)
      "ArrowLeft" | "ArrowDown" => step_from(amount, -stride)
      "Enter" if not @press.is_under_way() => @is_typing = true
      "Escape" => take_back()
      else => return
    }

    event.prevent_default()
  }

  fn accept(typed: Str) {
    if unit.parse(typed, amount) is some(wanted) and low <= wanted <= high {
      on.change(wanted)
    } else {
      toasts.show(
        "{label} wasn’t changed. It can be from {unit.show(low)} to {unit.show(high)}, with no more decimals than that.",
        kind: :warning,
      )
    }
  }

  fn stop_typing(keeps_focus: Bool) {
    @is_typing = false
    if keeps_focus { Window.focus("number-{@id}") }
  }

  if @is_typing {
    <Entry
      label={label}
      start={unit.show(amount)}
      on.accept={accept(value)}
      on.close={stop_typing(value)}
    />
  } else {
    <span
      id="number-{@id}"
      class="scrubber"
      class.dragging={@press.is_under_way() and @has_dragged}
      role="slider"
      tabindex="0"
      aria-label={label}
      aria-valuemin={low}
      aria-valuemax={high}
      aria-valuenow={amount}
      aria-valuetext={unit.show(amount)}
      on.pointerdown={grab(event)}
      on.pointermove={drag(event)}
      on.pointerup={@press.end()}
      on.pointercancel={take_back()}
      on.click={@is_typing = not @has_dragged}
      on.keydown={use_key(event)}
    >
      {unit.show(amount)}
    </span>
  }
}

// `on.close` is sent true if a key closed the field, and false if the focus went elsewhere.
view Entry(label: Str, start: Text, on.accept: Text, on.close: Bool) {
  var typed = ""

  fn finish(by_key: Bool) {
    if not @typed.is_blank() { on.accept(@typed) }
    on.close(by_key)
  }

  <input
    class="entry"
    aria-label={label}
    placeholder={start}
    autofocus
    autocomplete="off"
    value={edit @typed}
    on.keydown.enter.prevent={finish(true)}
    on.keydown.escape={on.close(true)}
    on.blur={finish(false)}
  />
}
