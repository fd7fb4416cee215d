// The layout that's being edited, on a still table.
import browser
import extra/gestures
import ./editor
import ./paint/plan_picture { paint_carried, paint_plan }
import ./paint/scenery { picture_height, picture_width }
import ./paint/shapes { Pen, keep_painting }
import ./rules/edits { carried, piece_near }
import ./rules/vector { Vector }
import ./table_view { Boards, table_spot }

// A press this many pixels from a piece is on it, since a phone's lettuce is smaller than a finger.
const reach_in_pixels = 14.0

// Nothing changes until a piece is put down, so it can be carried over the others.
data Carry { pointer: Int, from: Vector, to: Vector? = none }

pub view PlanView() {
  var carry: Carry? = none
  var pointers = gestures.Pointers.new()

  fn paint(pen: Pen) {
    work = editor.current else return
    paint_plan(pen, work.course.plan, work.chosen)
    if @carry is some(held) and held.to is some(to) and editor.dragged is some(piece) {
      paint_carried(pen, work.course.plan, piece, carried(piece, to - held.from))
    }
  }

  // Any other pointer is ignored until the first has let go.
  fn press(event: PointerEvent) {
    if event.button != 0 or (@carry is some(held) and held.pointer != event.id) { return }
    let_go()

    // Unlike a mouse's press, a finger's comes before the `change` of a field that's being typed
    // in.
    editor.finish_typing()
    work = editor.current else return
    spot = table_spot(event.x, event.y, event.width)
    piece =
      piece_near(work.course.plan, spot, reach_in_pixels * picture_width / event.width) else return
    editor.pick_up(piece)
    @pointers.press(event)
    @carry = Carry { pointer: event.id, from: spot }
  }

  fn move(event: PointerEvent) {
    if @carry?.pointer != event.id or @pointers.move(event) is none { return }
    if edit @carry is some(held) { held.to = table_spot(event.x, event.y, event.width) }
  }

  fn lift(event: PointerEvent) {
    held = copy @carry else return
    if held.pointer != event.id { return }
    if held.to is some(to) { editor.put_down(to - held.from) }
    let_go()
  }

  fn let_go() {
    @carry = none
    @pointers = gestures.Pointers.new()
    editor.let_go()
  }

  // A button that's let go in another window may never be reported.
  task let_go_on_leaving {
    loop {
      await Window.wait_for(["blur"])
      let_go()
    }
  }

  <div
    class="plan"
    class.carrying={@carry is not none and editor.dragged is not none}
    role="application"
    aria-label="The layout"
    tabindex="0"
    autofocus
    on.pointerdown={press(event)}
    on.pointermove={move(event)}
    on.pointerup={lift(event)}
    on.pointercancel={if @carry?.pointer == event.id { let_go() }}
  >
    <Boards>
      <canvas
        id="table"
        aria-hidden="true"
        on.mount={await keep_painting(element, picture_width, picture_height, paint)}
      ></canvas>
    </Boards>
  </div>
}
