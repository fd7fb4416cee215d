// The table, as two canvases: the scenery, and all that moves over it.
import browser
import extra/gestures
import ./options
import ./paint/shapes { Pen, fresh_pen, keep_painting }
import ./paint/scenery { margin, paint_scenery, picture_height, picture_width }
import ./paint/table_picture { paint_table }
import ./play
import ./rules/vector { Vector }

fn keep_scenery_painted(canvas: HTMLCanvasElement) {
  ResizeObserver(_ => {
    if fresh_pen(canvas, picture_width, picture_height) is some(pen) { paint_scenery(pen) }
  }).observe(canvas)
}

fn paint(pen: Pen) {
  paint_table(pen, play.game, play.chosen, play.paces, options.is_see_through)
}

// Converts pixels in a picture that's `width` across to a spot on the table.
fn table_spot(x: F64, y: F64, width: F64) -> Vector {
  Vector { x, y } * (picture_width / width) - margin
}

pub view TableView() {
  // Only a pointer's own motion begins or steers a drag.
  claim never uses play.begin_drag except [move]
  claim never uses play.drag_to except [move]

  var pointers = gestures.Pointers.new()

  // Where the press began, for as long as it might still be a click.
  var pressed_at: Vector? = none
  var is_over_tortoise = false

  fn press(event: PointerEvent) {
    if event.button != 0 { return }
    @pointers.press(event)
    if @pointers.count() == 1 { @pressed_at = table_spot(event.x, event.y, event.width) }
  }

  fn move(event: PointerEvent) {
    spot = table_spot(event.x, event.y, event.width)
    @is_over_tortoise = play.game.top.tortoise_at(spot) is not none
    if @pointers.move(event) is none or @pointers.count() > 1 { return }
    if @pressed_at.take() is some(start) { play.begin_drag(start) }
    play.drag_to(spot)
  }

  fn lift(event: PointerEvent) {
    is_click = @pointers.lift(event)
    if is_click and @pressed_at is some(spot) and play.game.top.tortoise_at(spot) is some(index) {
      play.flip(index)
    }

    let_go()
  }

  fn cancel(event: PointerEvent) {
    @pointers.cancel(event)
    let_go()
  }

  fn let_go() {
    @pressed_at = none
    play.end_drag()
  }

  // A button that's let go in another window may never be reported.
  task let_go_on_leaving {
    loop {
      await Window.wait_for(["blur"])
      @pointers = gestures.Pointers.new()
      let_go()
    }
  }

  <div
    class="table"
    class.over-tortoise={@is_over_tortoise}
    class.dragging={play.game.touch is not :nothing}
    on.pointerdown={press(event)}
    on.pointermove={move(event)}
    on.pointerup={lift(event)}
    on.pointercancel={cancel(event)}
  >
    <div class="boards" style.translate="{(play.game.shake * 1.5).round_to(1)}px">
      <canvas aria-hidden="true" on.mount={keep_scenery_painted(element)}></canvas>
      <canvas
        id="table"
        role="img"
        aria-label="The table"
        on.mount={await keep_painting(element, picture_width, picture_height, paint)}
      ></canvas>
    </div>
  </div>
}
