// The dotted arrows that show where each rhythm would take a tortoise.
import browser
import ../rules/body { Body, table_height, table_width }
import ../rules/buzzer { Rhythm }
import ../rules/forecast { Pace }
import ../rules/vector { Vector }
import ./shapes { Pen, at, fill, line, polygon, stroke }

const forecast_tenths = 120

pub fn paint_forecast(pen: Pen, body: Body, paces: [Pace]) {
  for i, rhythm in Rhythm.all {
    // Staggering the dots keeps both colors in sight where two paths are the same.
    pen.line_dash_offset = 5.0 * F64(i)
    paint_arrow(pen, path_for(paces[i], body, i), rhythm.wakes.color)
  }
}

// A spinner's center goes nowhere, so its arrow runs round it, in a lane for each rhythm. An arrow
// stops at the fence, or before it meets its own start.
fn path_for(pace: Pace, body: Body, lane: Int) -> List<Vector> {
  if pace.gait() == :still { return [] }
  is_spin = pace.gait() is :spin_left | :spin_right
  spot = if is_spin { at(68.0 + 9.0 * F64(lane), 0.0) } else { Vector {} }
  tenths = (50.0 / pace.turning.abs()).to_int_clamped(0, forecast_tenths)

  var path = pace.path(body, spot, tenths)
  if not is_spin and path.find_where(is_off_table) is some(end) { path.truncate(end) }
  path
}

fn is_off_table(spot: Vector) -> Bool {
  not (12.0 < spot.x < table_width - 12.0 and 12.0 < spot.y < table_height - 12.0)
}

fn paint_arrow(pen: Pen, path: [Vector], color: Str) {
  [.., before, end] = path else return
  line(pen, path)
  pen.set_line_dash([0.1, 14.9])
  stroke(pen, color, 5.5)
  pen.set_line_dash(List<F64>())

  direction = (end - before).with_length(1.0)
  polygon(pen, [at(12.0, 0.0), at(-5.0, 9.0), at(-5.0, -9.0)].map(it => end + it.turned(direction)))
  fill(pen, color)
}
