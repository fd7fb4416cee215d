// Courses are played here, as puzzles.
import json
import ../helpers { combed_straight, course_of }
import ./attempt { Outcome }
import ./buzzer { Rhythm }
import ./cast { Character, own_hairdo }
import ./cut { Cut }
import ./flex { steps_per_second }
import ./game { Game }
import ./notebook { Notebook }
import ./piece { Piece, pot_at }
import ./pushes
import ./stages { Stage }
import ./tortoise { tuft_count }

const mabel = tortoise_at(:mabel, 260, 300)

// Plays one rhythm to the end, with Mabel combed straight if she's yours.
fn played(course: Course, rhythm: Rhythm) -> (Outcome, Int) {
  var notebook = Notebook()
  notebook.add_course("a", course)
  notebook.note_hairdo(:course("a", course), :mabel, combed_straight())
  var game = Game(:course("a", course), notebook: notebook)
  game.buzzer.press(rhythm)
  game.advance(10.0)
  (game.attempt.outcome, game.attempt.ticks())
}

test "Mabel wins a new course, one with a nearer lettuce, and one with a pot to glance off" {
  expect played(Course(), :slow) == (:solved, 3165)
  expect played(course_of([mabel, lettuce_at(500, 300)]), :slow) == (:solved, 1538)
  glancing = course_of([mabel, lettuce_at(680, 300), pot_at(470, 370, 40)])
  expect played(glancing, :slow) == (:solved, 3413)
}

test "Otto on loan wins on Brisk, and Slow wakes Grandpa" {
  course = course_of([
    tortoise_at(:grandpa, 480, 150, part: :asleep(own_hairdo(:grandpa))),
    lettuce_at(600, 450),
    tortoise_at(:otto, 200, 450, part: :on_loan(own_hairdo(:otto))),
  ])

  expect played(course, :brisk) == (:solved, 2791)
  expect played(course, :slow) == (:woke_sleeper, 522)
}

test "a tortoise faces clockwise from the right" {
  (facing, x, y) =
    each((0, 311.0, 300.0), (90, 260.0, 351.0), (180, 209.0, 300.0), (270, 260.0, 249.0))
  course = course_of([tortoise_at(:mabel, 260, 300, facing: facing), lettuce_at(680, 300)])
  head = pushes.head_of(Game(:course("a", course)).top.tortoises[0].body)
  expect head.center.x == x and head.center.y == y
}

// Gripping tufts would undo a gentle push, so this looks after every step.
fn expect_still(course: Course, steps: Int) {
  var game = Game(:course("a", course))
  start = game.top.bodies()
  for _ in 0..steps {
    game.advance(1.0 / F64(steps_per_second))
    expect game.top.bodies() == start
  }

  expect game.attempt.eaten_count() == 0 and game.attempt.outcome == :undecided
}

test "a lettuce or a pot that just meets a head is left alone for 10 s on a still table" {
  expect_still(course_of([mabel, lettuce_at(344, 300)]), 10 * steps_per_second)
  cornered = tortoise_at(:mabel, 480, 46, facing: 180, part: :on_loan(combed_straight()))
  expect_still(
    course_of([cornered, pot_at(393, 73, 34), lettuce_at(548, 46)]),
    10 * steps_per_second,
  )
}

type Turns = Int where 0 <= it < 24
type Radius = Int where 30 <= it <= 80
type Newcomer = tortoise(Character, Turns, Cut) | pot(Radius) | lettuce

// Each piece slides in from the right until it's as close as the rules let it come.
test "however tightly a course is packed, nothing moves or is eaten on a still table" (
  newcomers: [(Newcomer, u8); 8],
) {
  var pieces: List<Piece> = [tortoise_at(:mabel, 46, 46), lettuce_at(938, 578)]
  for (newcomer, row) in newcomers {
    y = 22 + Int(row)
    var piece = match newcomer {
      :tortoise(who, turns, cut) =>
        tortoise_at(who, 880, y, facing: turns * 15, part: :on_loan(List.filled(tuft_count, cut)))
      :pot(radius) => pot_at(880, y, radius)
      :lettuce => lettuce_at(880, y)
    }

    var fitted = copy pieces
    loop {
      fitted = Plan.of(pieces + [piece]).pieces catch _ { break }
      piece.x -= 1
    }

    pieces = fitted
  }

  expect_still(course_of(pieces), 20)
}

test "combing is kept for one course, and a best time for one layout" {
  (first, near) = (Course(), course_of([mabel, lettuce_at(500, 300)]))
  var notebook = Notebook()
  for id in ["a", "b"] { notebook.add_course(id, first) }
  notebook.note_hairdo(:course("a", first), :mabel, combed_straight())
  notebook.note_win(:course("a", first), 3165)
  read_back = json.decode<Notebook>(json.encode(notebook))
  expect read_back.hairdo(:course("a", near), :mabel) == combed_straight()
  for stage in [Stage.playpen, :first_steps, :course("b", first)] {
    expect read_back.hairdo(stage, :mabel) is none
  }

  expect read_back.best(:course("b", Course { ..first, name: "Another" })) == 3165
  expect read_back.best(:course("a", near)) is none and read_back.best(:first_steps) is none
}

test "a saved course that breaks a rule can't be read" {
  var notebook = Notebook()
  notebook.add_course("a", course_of([mabel, lettuce_at(680, 300), pot_at(470, 300, 40)]))
  text = json.encode(notebook)
  expect json.try_decode<Notebook>(text.replace("470", "471")) is not none
  (sound, damaged) = each(("470", "260"), ("470", "470.5"), ("40", "81"), ("My course", ""))
  expect json.try_decode<Notebook>(text.replace(sound, damaged)) is none
}
