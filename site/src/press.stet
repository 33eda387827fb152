// A press on a control, and what it would take back. Each control that can be dragged has its own.
//
// A press begins when a pointer goes down. It ends when the pointer lifts, and then what it changed
// stays. It's taken back if the browser cancels it, since a finger can change a control before the
// browser decides that it's scrolling the page.
must only panic explicitly

// `start` is where the pointer went down, and `before` is what the press first changed. Between
// presses, both are none.
pub type Press<T> { pub readonly start: PointerEvent?, pub readonly before: T? }
  claim @start is not none or @before is none

pub fn Press.new<T>() -> Press<T> { Press { start: none, before: none } }

pub fn Press.is_under_way(self) -> Bool { @start is not none }

pub fn Press.begin(edit self, event: PointerEvent) { self = Press { start: event, before: none } }

// Call this before changing the value. Only a press's first is kept, and none outside a press.
pub fn Press.remember(edit self, take value: T) {
  if @is_under_way() and @before is none { @before = value }
}

pub fn Press.end(edit self) { self = Press { start: none, before: none } }

// Ends the press, and gives the value to put back. It's none if the press changed nothing.
pub fn Press.take_back(edit self) -> T? {
  value = @before.take()
  @end()
  value
}
