// The layout that's being edited, on a still table.
import browser
import extra/gestures
import ./carry { Carry, pick_up }
import ./drafts
import ./editor
import ./paint/plan_picture { paint_carried, paint_plan }
import ./paint/scenery { picture_height, picture_width }
import ./paint/shapes { Pen, keep_painting }
import ./rules/edits { is_clear_for, piece_near }
import ./table_view { Boards, table_spot }

// A press this many pixels from a piece is on it, since a phone's lettuce is smaller than a finger.
const reach_in_pixels = 14.0

pub view PlanView() {
  var holder: Int? = none
  var pointers = gestures.Pointers.new()
  var held: Carry? = none
  live is_carrying = @held is some(it) and not it.is_called_off()

  fn paint(pen: Pen) {
    draft = drafts.current else return
    plan = draft.course.plan
    paint_plan(pen, plan, draft.chosen)
    if @is_carrying and @held is some(it) and it.landing() is some(landing) {
      paint_carried(pen, it.piece, landing, is_clear_for(plan, landing, lifted: it.piece))
    }
  }

  // Any other pointer is ignored until the first has let go.
  fn press(event: PointerEvent) {
    if event.button != 0 or (@holder is some(id) and id != event.id) { return }
    let_go()

    // Unlike a mouse's press, a finger's comes before the `change` of a field that's being typed
    // in.
    editor.finish_numbers()
    draft = drafts.current else return
    spot = table_spot(event.x, event.y, event.width)
    piece =
      piece_near(draft.course.plan, spot, reach_in_pixels * picture_width / event.width) else return
    @held = pick_up(piece, spot)
    @holder = event.id
    @pointers.press(event)
  }

  fn move(event: PointerEvent) {
    if @holder != event.id or @pointers.move(event) is none { return }
    if edit @held is some(it) { it.to = table_spot(event.x, event.y, event.width) }
  }

  fn lift(event: PointerEvent) {
    if @holder != event.id { return }
    if @held is some(it) { it.put_down() }
    let_go()
  }

  fn let_go() {
    (@holder, @held) = (none, none)
    @pointers = gestures.Pointers.new()
  }

  // A button that's let go in another window may never be reported.
  task let_go_on_leaving {
    loop {
      await Window.wait_for(["blur"])
      let_go()
    }
  }

  <div
    class="plan"
    class.carrying={@is_carrying}
    role="application"
    aria-label="The layout"
    tabindex="0"
    autofocus
    on.pointerdown={press(event)}
    on.pointermove={move(event)}
    on.pointerup={lift(event)}
    on.pointercancel={if @holder == event.id { let_go() }}
  >
    <Boards>
      <canvas
        id="table"
        aria-hidden="true"
        on.mount={await keep_painting(element, picture_width, picture_height, paint)}
      ></canvas>
    </Boards>
  </div>
}
