// The layout that's being edited, on a still table.
import browser
import ./carry { Carry, pick_up }
import ./drafts
import ./editor
import ./one_pointer { one_pointer }
import ./paint/plan_picture { paint_carried, paint_plan }
import ./paint/scenery { picture_height, picture_width }
import ./paint/shapes { Pen, keep_painting }
import ./rules/edits { is_clear_for, piece_near }
import ./table_view { Boards, table_spot }

// A press this many pixels from a piece is on it, since a phone's lettuce is smaller than a finger.
const reach_in_pixels = 14.0

pub view PlanView() {
  var held: Carry? = none
  live pointer = one_pointer(on.let_go: @held = none)
  live is_carrying = @held is some(it) and not it.is_called_off()

  fn paint(pen: Pen) {
    draft = drafts.current else return
    plan = draft.course.plan
    paint_plan(pen, plan, draft.chosen)
    if @is_carrying and @held is some(it) and it.landing() is some(landing) {
      paint_carried(pen, it.piece, landing, is_clear_for(plan, landing, lifted: it.piece))
    }
  }

  // A press that misses every piece lets go at once, so another finger can still pick one up.
  fn press(event: PointerEvent) {
    if not @pointer.take_hold(event) { return }

    // Unlike a mouse's press, a finger's comes before the `change` of a field that's being typed
    // in.
    editor.finish_numbers()
    spot = table_spot(event.x, event.y, event.width)
    reach = reach_in_pixels * picture_width / event.width
    if drafts.current is some(draft) and piece_near(draft.course.plan, spot, reach) is some(piece) {
      @held = pick_up(piece, spot)
    } else {
      @pointer.release(event)
    }
  }

  fn move(event: PointerEvent) {
    if not @pointer.drags(event) { return }
    if edit @held is some(it) { it.to = table_spot(event.x, event.y, event.width) }
  }

  // Only a lift puts the piece down. After any other ending, it stays where it was.
  fn lift(event: PointerEvent) {
    if @pointer.is_holding(event) and @held is some(it) { it.put_down() }
    @pointer.release(event)
  }

  <div
    class="plan"
    class.carrying={@is_carrying}
    role="application"
    aria-label="The layout"
    tabindex="0"
    autofocus
    on.pointerdown={press(event)}
    on.pointermove={move(event)}
    on.pointerup={lift(event)}
    on.pointercancel={@pointer.release(event)}
  >
    <Boards>
      <canvas
        id="table"
        aria-hidden="true"
        on.mount={await keep_painting(element, picture_width, picture_height, paint)}
      ></canvas>
    </Boards>
  </div>
}
