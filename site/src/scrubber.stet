// A number in a sentence, which can be dragged, stepped with the arrow keys, or clicked and typed.
import page
import widgets/toasts
import ./amounts {
  lira_text, markup_text, nudged_markup, nudged_price, read_day, read_markup, read_price,
}

pub table Unit | pixels_per_step: F64 {
  markup       | 1.0
  price        | 4.0
  day          | 2.0
}

fn Unit.show(self, amount: Int) -> Text {
  match self {
    :markup => markup_text(amount)
    :price => lira_text(amount)
    :day => "day {amount}"
  }
}

fn Unit.parse(self, typed: Str, showing: Int) -> Int? {
  match self {
    :markup => Int(try read_markup(typed, showing))
    :price => Int(try read_price(typed))
    :day => read_day(typed)
  }
}

fn Unit.nudge(self, amount: Int, steps: Int) -> Int {
  match self {
    :markup => nudged_markup(amount, steps)
    :price => nudged_price(amount, steps)
    :day => amount + steps
  }
}

// Where a drag began, and with what amount.
data Grip { pointer: Int, x: F64, amount: Int }

// A press that wobbles by less than this is still a click.
const wobble_pixels = 4.0

// A drag or an arrow key passes over the amounts in `skipped`.
pub view Scrubber(
  label: Str,
  unit: Unit,
  amount: Int,
  low: Int,
  high: Int,
  skipped: List<Int> = [],
  on.change: Int,
) {
  var id = page.uuid()
  var grip: Grip? = none
  var has_dragged = false
  var is_typing = false

  fn step_from(start: Int, steps: Int) {
    var wanted = unit.nudge(start, steps).clamp(low, high)
    while skipped.has(wanted) {
      wanted += if steps < 0 { -1 } else { 1 }
    }

    if low <= wanted <= high { on.change(wanted) }
  }

  fn grab(event: PointerEvent) {
    if event.button != 0 { return }
    @grip = Grip { pointer: event.id, x: event.client_x, amount }
    @has_dragged = false
  }

  fn drag(event: PointerEvent) {
    held = @grip else return
    if held.pointer != event.id { return }

    distance = event.client_x - held.x
    if distance.abs() >= wobble_pixels { @has_dragged = true }
    if @has_dragged {
      step_from(held.amount, (distance / unit.pixels_per_step).round().to_int_clamped(-9999, 9999))
    }
  }

  // The limits may have moved since the drag began.
  fn cancel_drag() {
    held = @grip.take() else return
    on.change(held.amount.clamp(low, high))
  }

  fn press(event: KeyEvent) {
    stride = if event.shift { 10 } else { 1 }
    match event.key {
      "ArrowRight" | "ArrowUp" => step_from(amount, stride)
      "ArrowLeft" | "ArrowDown" => step_from(amount, -stride)
      "Enter" if @grip is none => @is_typing = true
      "Escape" => cancel_drag()
      else => return
    }

    event.prevent_default()
  }

  fn accept(typed: Str) {
    if unit.parse(typed, amount) is some(wanted) and low <= wanted <= high {
      on.change(wanted)
    } else {
      toasts.show(
        "{label} wasn’t changed. It can be from {unit.show(low)} to {unit.show(high)}, with no more decimals than that.",
        kind: :warning,
      )
    }
  }

  fn stop_typing(keeps_focus: Bool) {
    @is_typing = false
    if keeps_focus { Window.focus("number-{@id}") }
  }

  if @is_typing {
    <Entry
      label={label}
      start={unit.show(amount)}
      on.accept={accept(value)}
      on.close={stop_typing(value)}
    />
  } else {
    <span
      id="number-{@id}"
      class="scrubber"
      class.dragging={@grip is not none and @has_dragged}
      role="slider"
      tabindex="0"
      aria-label={label}
      aria-valuemin={low}
      aria-valuemax={high}
      aria-valuenow={amount}
      aria-valuetext={unit.show(amount)}
      on.pointerdown={grab(event)}
      on.pointermove={drag(event)}
      on.pointerup={@grip = none}
      on.pointercancel={cancel_drag()}
      on.click={@is_typing = not @has_dragged}
      on.keydown={press(event)}
    >
      {unit.show(amount)}
    </span>
  }
}

// `on.close` is sent true if a key closed the field, and false if the focus went elsewhere.
view Entry(label: Str, start: Text, on.accept: Text, on.close: Bool) {
  var typed = ""

  fn finish(by_key: Bool) {
    if not @typed.is_blank() { on.accept(@typed) }
    on.close(by_key)
  }

  <input
    class="entry"
    aria-label={label}
    placeholder={start}
    autofocus
    autocomplete="off"
    value={edit @typed}
    on.keydown.enter.prevent={finish(true)}
    on.keydown.escape={on.close(true)}
    on.blur={finish(false)}
  />
}
