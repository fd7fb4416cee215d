// The table, as two canvases: the scenery, and all that moves over it.
import browser
import ./paint/shapes { fresh_pen }
import ./paint/scenery { paint_scenery, picture_height, picture_width }
import ./paint/table_picture { paint_table }
import ./play

fn keep_scenery_painted(canvas: HTMLCanvasElement) {
  ResizeObserver(_ => {
    if fresh_pen(canvas, picture_width, picture_height) is some(pen) { paint_scenery(pen) }
  }).observe(canvas)
}

fn keep_table_painted(canvas: HTMLCanvasElement) {
  loop {
    pen = fresh_pen(canvas, picture_width, picture_height) else return
    paint_table(pen, play.game)
    _ = await Window.next_frame()
  }
}

pub view TableView() {
  <div class="table">
    <div class="boards" style.translate="{(play.game.shake * 1.5).round_to(1)}px">
      <canvas aria-hidden="true" on.mount={keep_scenery_painted(element)}></canvas>
      <canvas
        id="table"
        role="img"
        aria-label="The table"
        on.mount={await keep_table_painted(element)}
      ></canvas>
    </div>
  </div>
}
