import ../helpers { combed_straight, course_of, crowded_pieces, fullest_pieces }
import ./cast { Character }
import ./course { Course }
import ./piece { lettuce_at, pot_at, tortoise_at }
import ./styles { uncombed }

const mabel = tortoise_at(:mabel, 260, 300)
const lettuce = lettuce_at(680, 300)

test "the last lettuce can't be removed, and nor can the last tortoise who's awake" {
  plan = Course().plan.plus(tortoise_at(:grandpa, 480, 150, part: :asleep(uncombed())))
  expect plan.replacing(lettuce, none) fails :no_lettuce
  expect plan.replacing(mabel, none) fails :nobody_awake
}

test "the fullest course takes no 21st pot and no 11th lettuce" {
  plan = Plan.of(fullest_pieces(uncombed()))
  expect plan.plus(pot_at(480, 430, 30)) fails :too_many_pots
  expect plan.plus(lettuce_at(480, 430)) fails :too_many_lettuces
}

test "a layout that's put back by another road is the same layout" {
  near = Course().plan.replacing(lettuce, lettuce_at(500, 300))
  expect near != Course().plan
  expect near.plus(lettuce).replacing(lettuce_at(500, 300), none) == Course().plan
}

test "new pieces go to the middle, and then to clear places, until the course is full" {
  var plan = Course().plan
  expect room_for(plan, :lettuce) == lettuce_at(480, 300)
  others =
    Character.all.filter(it => it != :mabel).map(character => Kind.tortoise(Toy { character }))
  for kind in others + List.filled(20, Kind.pot(30)) + List.filled(9, Kind.lettuce) {
    plan = plan.plus(room_for(plan, kind) else panic("there's no room"))
  }

  expect plan.pieces.size == 36
}

test "a table that's crowded with pots may have no room for another tortoise" {
  plan = Plan.of(crowded_pieces())
  expect room_for(plan, :tortoise(Toy { character: :pip })) is none
}

fn is_allowed(plan: Plan, piece: Piece, next: Piece) -> Bool {
  _ = plan.replacing(piece, next) catch _ { return false }
  true
}

test "a carried piece's place is clear just where the rules let it be put down" {
  (otto, pot) = (tortoise_at(:otto, 400, 100, facing: 90), pot_at(480, 400, 60))
  plan = Plan.of([mabel, otto, pot, lettuce])
  piece = each(mabel, pot, lettuce)
  for x in -20..=980 by 12 {
    for y in -20..=620 by 12 {
      landing = Piece { ..piece, x, y }
      expect is_clear_for(plan, landing, lifted: piece) == is_allowed(plan, piece, landing)
    }
  }
}

test "with no room, a limit on the number of pots or lettuces is told first" {
  (full, crowded) = (Plan.of(fullest_pieces(uncombed())), Plan.of(crowded_pieces()))
  expect refusal_without_room(full, :pot(30)) == :broken_rule(:too_many_pots)
  expect refusal_without_room(full, :lettuce) == :broken_rule(:too_many_lettuces)
  expect refusal_without_room(full.replacing(pot_at(48, 250, 30), none), :pot(30)) == :no_room
  expect refusal_without_room(full.replacing(lettuce_at(48, 520), none), :lettuce) == :no_room
  expect refusal_without_room(crowded, :tortoise(Toy { character: :pip })) == :no_room
}

test "a piece is followed through a change, unless it can't be told from another" {
  (other, pot) = (lettuce_at(680, 100), pot_at(480, 300, 30))
  plan = Plan.of([mabel, lettuce, other, pot])
  for (piece, next) in [
    (mabel, tortoise_at(:mabel, 100, 100, facing: 90)),
    (pot, pot_at(480, 300, 50)),
    (other, lettuce_at(680, 500)),
  ] {
    expect heir_of(piece, plan, plan.replacing(piece, next)) == next
    expect heir_of(lettuce, plan, plan.replacing(piece, next)) == lettuce
  }

  expect heir_of(other, plan, plan.replacing(other, none)) is none
  expect heir_of(other, plan, Plan.of([mabel, lettuce_at(500, 500)])) is none
}

test "lending copies the playpen's hairdo as it is then" {
  var notebook = Notebook()
  lent = cast_as(Toy { character: :grandpa }, :on_loan, notebook)
  expect lent.part == :on_loan(own_hairdo(:grandpa))
  notebook.note_hairdo(:playpen, :grandpa, combed_straight())
  expect cast_as(lent, :on_loan, notebook) == lent
  expect cast_as(lent, :asleep, notebook).part == :asleep(combed_straight())
  expect cast_as(lent, :yours, notebook).part == :yours
}

test "an edit of a course that has changed or gone isn't saved" {
  (first, near) = (Course(), course_of([mabel, lettuce_at(500, 300)]))
  var notebook = Notebook()
  notebook.add_course("a", first)
  expect notebook.revise_course("a", first, near)
  expect not notebook.revise_course("a", first, first) and notebook.course("a") == near
  notebook.delete_course("a")
  expect not notebook.revise_course("a", near, first) and notebook.courses.is_empty()
}
