// Follows one pointer, from its press until it lets go. The table, the layout and the belly share
// this, so what's left in each of their views is meant to differ.
import extra/gestures

// `on.let_go` hears of every ending, whether by a lift, a cancel or leaving the window.
pub helper one_pointer(on.let_go) {
  var holder: Int? = none
  var pointers = gestures.Pointers.new()

  // Returns whether the press takes hold. Only the main button's does, and any other pointer is
  // ignored until the first has let go.
  pub fn take_hold(event: PointerEvent) -> Bool {
    if event.button != 0 or (@holder is some(id) and id != event.id) { return false }
    @holder = event.id
    @pointers.press(event)
    true
  }

  pub fn is_holding(event: PointerEvent) -> Bool { @holder == event.id }

  // Follows a motion, and returns whether it's the holder's, and has gone too far for a click.
  pub fn drags(event: PointerEvent) -> Bool {
    is_holding(event) and @pointers.move(event) is not none
  }

  // Follows a lift, and returns whether it's the holder's, and makes a click.
  pub fn clicks(event: PointerEvent) -> Bool { is_holding(event) and @pointers.lift(event) }

  // Call this at a cancel, and last of all at a lift.
  pub fn release(event: PointerEvent) {
    if is_holding(event) { let_go() }
  }

  fn let_go() {
    @holder = none
    @pointers = gestures.Pointers.new()
    on.let_go()
  }

  // A button that's let go in another window may never be reported.
  task let_go_on_leaving {
    loop {
      await Window.wait_for(["blur"])
      let_go()
    }
  }
}
