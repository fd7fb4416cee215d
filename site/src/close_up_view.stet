// The chosen tortoise's belly, close up.
import browser
import ./bench
import ./one_pointer { one_pointer }
import ./paint/bench_picture {
  body_to_close_up, close_up_height, close_up_to_body, close_up_width, mirrored, paint_close_up,
}
import ./paint/shapes { Pen, keep_painting }
import ./play
import ./rules/cut { Cut, bearing_of }
import ./rules/grooming { Stroke, tool_reach }
import ./rules/tortoise { roots }
import ./rules/vector { Vector }
import ./saved_work
import ./wording

fn paint(pen: Pen) { paint_close_up(pen, play.tortoise, play.character) }

pub view CloseUp() {
  <div class="close-up" class.flipped={play.is_flipped}>
    <canvas
      id="belly"
      role="img"
      aria-label="{play.character.label}'s belly"
      on.mount={await keep_painting(element, close_up_width, close_up_height, paint)}
    ></canvas>
    if play.is_flipped {
      // Choosing another tortoise starts this afresh, so a stroke never carries over to it.
      <Grooming key={play.character}/>
    } else if play.role == :yours {
      <div class="cover" role="presentation" on.click={play.flip(play.chosen)}></div>
    }
  </div>
}

fn belly_spot(event: PointerEvent) -> Vector {
  close_up_to_body(Vector { x: event.x, y: event.y } * (close_up_width / event.width))
}

// A tool acts from the press itself, with no slack for a click, since the scissors snip just there.
// What it has done stays done, so a cancel is as good as a lift.
view Grooming() {
  var stroke: Stroke? = none
  var hover: Vector? = none
  live pointer = one_pointer(on.let_go: @stroke = none)

  fn press(event: PointerEvent) {
    if not @pointer.take_hold(event) { return }
    @stroke = Stroke(bench.tool, bench.slant, belly_spot(event))
    bench.begin_stroke()
    move(event)
  }

  fn move(event: PointerEvent) {
    @hover = belly_spot(event)
    if not @pointer.is_holding(event) { return }
    var next = @stroke else return
    saved_work.read_again()
    bench.continue_stroke(next.move_to(belly_spot(event), play.hairdo))
    @stroke = next
  }

  <div
    class="cover grooming"
    on.pointerdown={press(event)}
    on.pointermove={move(event)}
    on.pointerup={@pointer.release(event)}
    on.pointercancel={@pointer.release(event)}
    on.pointerleave={@hover = none}
  >
    for i, cut in play.hairdo key i { <TuftButton index={i} cut={cut}/> }
    if @hover is some(spot) {
      <Marker spot={spot} radius={tool_reach(bench.tool)} class="reach"/>
    }
  </div>
}

view Marker(spot: Vector, radius: F64, children: view(), ...div) {
  center = body_to_close_up(spot)
  <div
    class="marker"
    style.left="{(100.0 * center.x / close_up_width).round_to(1)}%"
    style.top="{(100.0 * center.y / close_up_height).round_to(1)}%"
    style.width="{(200.0 * radius / close_up_width).round_to(1)}%"
    ...
  >
    children()
  </div>
}

// This lets a keyboard or a screen reader work on one tuft. The arrow keys comb it, and Enter uses
// the tool in hand, which for the comb turns it by an eighth.
view TuftButton(index: Int, cut: Cut) {
  fn comb(x: F64, y: F64) {
    bench.groom_tuft(index, :comb, bearing_of(mirrored(Vector { x, y })))
  }

  <Marker spot={roots[index]} radius={9.0}>
    <button
      class="plain tuft"
      aria-label={wording.tuft_report(index, cut)}
      on.click={bench.groom_tuft(index, bench.tool, (cut.bearing + 315) % 360)}
      on.keydown.up.prevent={comb(0.0, -1.0)}
      on.keydown.down.prevent={comb(0.0, 1.0)}
      on.keydown.left.prevent={comb(-1.0, 0.0)}
      on.keydown.right.prevent={comb(1.0, 0.0)}
    ></button>
  </Marker>
}
