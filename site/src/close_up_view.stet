// The chosen tortoise's belly, close up.
import browser
import ./paint/bench_picture { close_up_height, close_up_width, paint_close_up }
import ./paint/shapes { fresh_pen }
import ./play

fn keep_painted(canvas: HTMLCanvasElement) {
  loop {
    pen = fresh_pen(canvas, close_up_width, close_up_height) else return
    paint_close_up(pen, play.tortoise, play.character)
    _ = await Window.next_frame()
  }
}

pub view CloseUp() {
  <div class="close-up" class.flipped={play.is_flipped}>
    <canvas
      id="belly"
      role="img"
      aria-label="{play.character.label}'s belly"
      on.mount={await keep_painted(element)}
    ></canvas>
  </div>
}
