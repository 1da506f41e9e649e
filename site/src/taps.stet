// Decides when a visitor's touch of the picture takes effect. A mouse acts at once. On a touch
// screen it may be the start of a pinch or a drag, so it waits, and only acts if it ends as a tap.
import browser
import extra/gestures
import ./ride { Touch }

// `pending` is a touch of the picture that may yet be a tap. The page has to report pointers that
// go down and up anywhere, since a pinch may have only one of its two in the picture.
pub type Taps { pointers: gestures.Pointers, pending: Touch? = none }

pub fn Taps.new() -> Taps { Taps { pointers: gestures.Pointers() } }

// A pointer has gone down in the picture. Returns the touch if it takes effect at once.
pub fn Taps.begin(edit self, event: PointerEvent, take touch: Touch) -> Touch? {
  if not can_pan(event) { return touch }
  @pending = touch
  none
}

pub fn Taps.pointer_down(edit self, event: PointerEvent) {
  if not can_pan(event) { return }

  // A first pointer starts the count afresh, in case the last one's end was never reported.
  is_first = browser.event_of(event.handle)?.as<browser.PointerEvent>()?.is_primary == true
  if is_first { @pointers = gestures.Pointers() }
  @pointers.press(event)
}

pub fn Taps.pointer_move(edit self, event: PointerEvent) { _ = @pointers.move(event) }

// Returns the touch that was pending, if it has turned out to be a tap.
pub fn Taps.pointer_up(edit self, event: PointerEvent) -> Touch? {
  if not can_pan(event) { return none }
  (is_tap, touch) = (@pointers.lift(event), @pending.take())
  if is_tap { touch } else { none }
}

pub fn Taps.pointer_cancel(edit self, event: PointerEvent) {
  if not can_pan(event) { return }
  @pointers.cancel(event)
  @pending = none
}

// A pen pans the page too.
fn can_pan(event: PointerEvent) -> Bool { event.touch or event.pen }
