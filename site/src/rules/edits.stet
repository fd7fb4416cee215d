// What the editor has to work out for a change.
import ./cast { Role, own_hairdo }
import ./notebook { Notebook }
import ./piece { Kind, Part, Piece, Toy }
import ./plan { Fault, Plan, facing_step, most_lettuces, most_pots }
import ./vector { Vector }

// Why the editor won't make a change. It's `overtaken` if another tab saves the course just then.
pub type Refusal =
  | broken_rule(Fault)
  | no_room
  | nothing_chosen
  | not_a_number
  | not_a_name
  | overtaken

// A piece's numbers. `step` is how far a button or a key changes one.
pub table Measure | label: Str | step: Int {
  x               | "X"        | 1
  y               | "Y"        | 1
  facing          | "Facing"   | facing_step
  radius          | "Radius"   | 5
}

pub fn measure_of(piece: Piece, measure: Measure) -> Int? {
  match measure {
    :x => piece.x
    :y => piece.y
    :facing => piece.toy()?.facing
    :radius => if piece.kind is :pot(radius) { radius } else { none }
  }
}

// The piece with one of its numbers changed, if it has that one. A facing goes round.
pub fn measured(take piece: Piece, measure: Measure, number: Int) -> Piece {
  match (measure, piece.kind) {
    (:x, _) => Piece { ..piece, x: number }
    (:y, _) => Piece { ..piece, y: number }
    (:facing, :tortoise(toy)) => Piece {
      ..piece,
      kind: :tortoise(Toy { ..toy, facing: number.floor_mod(360) }),
    }
    (:radius, :pot(_)) => Piece { ..piece, kind: :pot(number) }
    else => piece
  }
}

// The piece that's nearest to a spot, if that's within `reach` of its edge.
pub fn piece_near(plan: Plan, spot: Vector, reach: F64) -> Piece? {
  nearest = try plan.pieces.min_by(piece => gap(piece, spot))
  if gap(nearest, spot) <= reach { nearest } else { none }
}

fn gap(piece: Piece, spot: Vector) -> F64 {
  head = piece.head() else piece.disc()
  min(
    (spot - piece.center()).length() - piece.radius(),
    (spot - head.center).length() - head.radius,
  )
}

// The piece at the whole place that's nearest to where a shift takes it.
pub fn carried(piece: Piece, shift: Vector) -> Piece {
  place = piece.center() + shift
  (x, y) = (place.x.round().to_int(), place.y.round().to_int())
  Piece {
    ..piece,
    x: x else panic("a pointer is on the screen"),
    y: y else panic("a pointer is on the screen"),
  }
}

// Whether a piece could be set down where it is, once `lifted` is out of its way. `Plan.of` has the
// last word, but it compares every pair of pieces, which is too slow for each place or each frame.
pub fn is_clear_for(plan: Plan, piece: Piece, lifted: Piece? = none) -> Bool {
  piece.is_fenced_in() and plan.pieces.all(it => it == lifted or not it.overlaps(piece))
}

const search_step = 10

// A new piece, at a clear place that's near the middle of the table.
pub fn room_for(plan: Plan, kind: Kind) -> Piece? {
  var places = List<(Int, Int)>()
  for y in -300..=300 by search_step {
    for x in -480..=480 by search_step { places.push((x, y)) }
  }

  places.sort_by(((x, y)) => x * x + y * y)
  for (x, y) in places {
    piece = Piece { x: 480 + x, y: 300 + y, kind }
    if is_clear_for(plan, piece) { return piece }
  }

  none
}

// Why a piece that has no room can't be added. A limit on its kind is told first, since clearing
// other pieces away wouldn't help.
pub fn refusal_without_room(plan: Plan, kind: Kind) -> Refusal {
  match kind {
    :pot(_) if plan.pieces.count(it => it.kind is :pot(_)) == most_pots =>
      :broken_rule(:too_many_pots)
    :lettuce if plan.pieces.count(it => it.kind is :lettuce) == most_lettuces =>
      :broken_rule(:too_many_lettuces)
    else => :no_room
  }
}

// What a piece of an earlier layout has become, if that can be told. A tortoise is known by its
// name, and a pot or a lettuce by its place, or else by being the only one of its sort to change.
pub fn heir_of(piece: Piece, earlier: Plan, plan: Plan) -> Piece? {
  claim if result is some(heir) { plan.pieces.has(heir) }

  sort = piece.rank().0
  if plan.pieces.first_where(it => it.rank() == piece.rank()) is some(same) { return same }
  gone = earlier.pieces.filter(it => it.rank().0 == sort and not plan.pieces.has(it))
  come = plan.pieces.filter(it => it.rank().0 == sort and not earlier.pieces.has(it))
  if gone.size == 1 and come.size == 1 { come[0] } else { none }
}

// A tortoise that changes to a role in which it can't be combed takes a copy of its playpen hairdo.
pub fn cast_as(toy: Toy, role: Role, notebook: Notebook) -> Toy {
  if role == toy.part.role() { return toy }
  hairdo = notebook.hairdo(:playpen, toy.character) else own_hairdo(toy.character)
  part: Part = match role {
    :yours => :yours
    :on_loan => :on_loan(hairdo)
    :asleep => :asleep(hairdo)
  }

  Toy { ..toy, part }
}
