// A toy tortoise: a body on twelve tufts. It's told nothing but how the table shakes and how it's
// pushed, so it has nothing to steer by.
import ./body { Body, Shove }
import ./cut { Cut }
import ./tuft { Tuft }
import ./vector { Vector }

pub const tuft_count = 12
pub type TuftIndex = Int where 0 <= it < tuft_count

// A cut for each tuft, in the order of `roots`.
pub type Hairdo = List<Cut> where it.size == tuft_count

// Four tufts grow in the middle of the belly, four at its ends and four at its sides.
pub const roots: List<Vector> = [
  Vector { x: 10.0, y: -10.0 },
  Vector { x: 10.0, y: 10.0 },
  Vector { x: -10.0, y: -10.0 },
  Vector { x: -10.0, y: 10.0 },
  Vector { x: 29.0, y: -11.0 },
  Vector { x: 29.0, y: 11.0 },
  Vector { x: -29.0, y: -11.0 },
  Vector { x: -29.0, y: 11.0 },
  Vector { x: 11.0, y: -29.0 },
  Vector { x: 11.0, y: 29.0 },
  Vector { x: -11.0, y: -29.0 },
  Vector { x: -11.0, y: 29.0 },
]

const weight = 12.0

pub type Tortoise {
  pub readonly body: Body,
  pub readonly tufts: List<Tuft>,
  pub readonly is_flipped: Bool,
}
  claim @tufts.size == tuft_count
  // On its back, none of its tufts touches the table.
  claim if @is_flipped {
    every tuft in @tufts { tuft.contact == :lifted }
  }

pub fn Tortoise.new(body: Body, hairdo: Hairdo) -> Tortoise {
  Tortoise { body, tufts: grow_tufts(hairdo, body), is_flipped: false }
}

fn grow_tufts(hairdo: Hairdo, body: Body) -> List<Tuft> {
  List.filled_by(tuft_count, i => Tuft(roots[i], hairdo[i], body))
}

pub fn Tortoise.hairdo(self) -> Hairdo { @tufts.map(tuft => tuft.cut) }

// Turns it onto its back, or sets it down again.
pub fn Tortoise.flip(edit self) {
  claim identical(@body, old @body) and @hairdo() == old @hairdo()
  claim @is_flipped != old @is_flipped

  @tufts = grow_tufts(@hairdo(), @body)
  @is_flipped = not @is_flipped
}

// Its tufts can only be reached while it's on its back.
pub fn Tortoise.restyle(edit self, hairdo: Hairdo) {
  claim identical(@body, old @body) and @is_flipped == old @is_flipped
  claim @hairdo() == if @is_flipped { hairdo } else { old @hairdo() }

  if @is_flipped { @tufts = grow_tufts(hairdo, @body) }
}

// What all of the tufts did to the body in the last step.
pub fn traction(tufts: [Tuft]) -> Shove {
  claim if every tuft in tufts { tuft.contact == :lifted } { result == Shove {} }

  var total = Shove {}
  for tuft in tufts {
    if tuft.contact != :lifted { total += tuft.shove }
  }

  total
}

pub fn Tortoise.step(edit self, shake: F64, push: Shove) {
  // It moves by its tufts' contact and the push, and by nothing else.
  claim identical(@body, (old @body).shoved(traction(@tufts) + push))

  // With no tuft on the table and no push, it doesn't move or turn at all.
  claim if push == Shove {} and every tuft in @tufts { tuft.contact == :lifted } {
    identical(@body, old @body)
  }

  claim @is_flipped == old @is_flipped and @hairdo() == old @hairdo()

  if not @is_flipped { step_tufts(edit @tufts, @body, shake) }
  @body = @body.shoved(traction(@tufts) + push)
}

// The tufts that press hardest take the weight off the rest. When they all draw back together, the
// tortoise hops, and they carry less than its weight.
fn step_tufts(edit tufts: List<Tuft>, body: Body, shake: F64) {
  pressure = max(tufts.sum(tuft => tuft.pressure()), F64(tuft_count))
  for edit tuft in tufts { tuft.step(body, weight * tuft.pressure() / pressure, shake) }
}
