// The table, as two canvases: the scenery, and all that moves over it.
import browser
import ./one_pointer { one_pointer }
import ./options
import ./paint/shapes { Pen, fresh_pen, keep_painting }
import ./paint/scenery { margin, paint_scenery, picture_height, picture_width }
import ./paint/table_picture { paint_table }
import ./play
import ./rules/vector { Vector }

fn keep_scenery_painted(canvas: HTMLCanvasElement) {
  ResizeObserver(_ => {
    if fresh_pen(canvas, picture_width, picture_height) is some(pen) { paint_scenery(pen) }
  }).observe(canvas)
}

fn paint(pen: Pen) {
  paint_table(pen, play.game, play.chosen, play.paces, options.is_see_through)
}

// Converts pixels in a picture that's `width` across to a spot on the table.
pub fn table_spot(x: F64, y: F64, width: F64) -> Vector {
  Vector { x, y } * (picture_width / width) - margin
}

pub view TableView() {
  // Only a pointer's own press and motion begin or steer a drag.
  claim never uses play.press except [press]
  claim never uses play.begin_drag except [move]
  claim never uses play.drag_to except [move]

  live pointer = one_pointer(on.let_go: play.end_drag())
  var is_over_tortoise = false

  // Any press takes hold, since the bare table can be scrubbed.
  fn press(event: PointerEvent) {
    if @pointer.take_hold(event) { play.press(table_spot(event.x, event.y, event.width)) }
  }

  fn move(event: PointerEvent) {
    spot = table_spot(event.x, event.y, event.width)
    @is_over_tortoise = play.game.top.tortoise_at(spot) is not none
    if not @pointer.drags(event) { return }
    play.begin_drag()
    play.drag_to(spot)
  }

  fn lift(event: PointerEvent) {
    if @pointer.clicks(event) and play.game.pressed_tortoise() is some(index) { play.flip(index) }
    @pointer.release(event)
  }

  <div
    class="table"
    class.over-tortoise={@is_over_tortoise}
    class.dragging={play.game.touch is :scrubbing(_) | :pushing(_)}
    on.pointerdown={press(event)}
    on.pointermove={move(event)}
    on.pointerup={lift(event)}
    on.pointercancel={@pointer.release(event)}
  >
    <Boards style.translate="{(play.game.shake * 1.5).round_to(1)}px">
      <canvas
        id="table"
        role="img"
        aria-label="The table"
        on.mount={await keep_painting(element, picture_width, picture_height, paint)}
      ></canvas>
    </Boards>
  </div>
}

// The scenery, with a canvas to go over it.
pub view Boards(children: view(), ...div) {
  <div class="boards" ...>
    <canvas aria-hidden="true" on.mount={keep_scenery_painted(element)}></canvas>
    children()
  </div>
}
