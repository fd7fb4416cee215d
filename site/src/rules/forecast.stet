// Tells what a hairdo will do at each rhythm, by trying it on a tortoise that has a table to
// itself.
import ./body { Body, Shove, table_height, table_width }
import ./buzzer { Buzzer, Rhythm }
import ./flex { steps_per_second }
import ./styles { Gait }
import ./tortoise { Hairdo, Tortoise }
import ./vector { Vector }

// The trial waits for the tufts to wake, and then measures for one second.
const waking_steps = 3 * steps_per_second / 2

// A steady walk. `velocity` is in the body's frame, and `turning` is in radians a second.
pub data Pace { velocity: Vector = Vector {}, turning: F64 = 0.0 }

pub fn pace_of(hairdo: Hairdo, rhythm: Rhythm) -> Pace {
  var tortoise = Tortoise(Body(Vector { x: table_width, y: table_height } / 2.0, 0.0), hairdo)
  var buzzer = Buzzer { is_on: true, notch: rhythm.notch }
  for _ in 0..waking_steps { tortoise.step(buzzer.step(), Shove {}) }

  var pace = Pace {}
  for _ in 0..steps_per_second {
    before = tortoise.body
    tortoise.step(buzzer.step(), Shove {})
    pace.velocity += before.from_table(tortoise.body.center)
    pace.turning += tortoise.body.heading - before.heading
  }

  pace
}

pub fn Pace.gait(self) -> Gait {
  speed = @velocity.length()
  if speed < 2.0 and @turning.abs() < 0.05 { return :still }

  radius = speed / @turning.abs()
  if radius < 30.0 {
    return if @turning < 0.0 { :spin_left } else { :spin_right }
  }

  if radius < 450.0 {
    return if @turning < 0.0 { :circle_left } else { :circle_right }
  }

  if @velocity.y.abs() > @velocity.x.abs() {
    return if @velocity.y < 0.0 { :sidle_left } else { :sidle_right }
  }

  if @velocity.x > 0.0 { :forward } else { :backward }
}

// Where a spot on the body will go on an open table, in tenths of a second.
pub fn Pace.path(self, body: Body, spot: Vector, tenths: Size) -> List<Vector> {
  var path = List<Vector>(), center = body.center, heading = body.heading
  for _ in 0..=tenths {
    path.push(center + spot.turned(Vector.toward(heading)))
    center += @velocity.turned(Vector.toward(heading + @turning * 0.05)) * 0.1
    heading += @turning * 0.1
  }

  path
}
