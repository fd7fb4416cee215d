// A toy tortoise: a body on twelve tufts. It's told nothing but how the table shakes and how it's
// pushed, so it has nothing to steer by.
import ./body { Body, Shove }
import ./cut { Cut }
import ./tuft { Tuft }
import ./vector { Vector }

pub const tuft_count = 12

// A cut for each tuft, in the order of `roots`.
pub type Hairdo = List<Cut> where it.size == tuft_count

// Four tufts grow in the middle of the belly, four at its ends and four at its sides.
pub const roots: List<Vector> = [
  Vector { x: 10.0, y: -10.0 },
  Vector { x: 10.0, y: 10.0 },
  Vector { x: -10.0, y: -10.0 },
  Vector { x: -10.0, y: 10.0 },
  Vector { x: 29.0, y: -11.0 },
  Vector { x: 29.0, y: 11.0 },
  Vector { x: -29.0, y: -11.0 },
  Vector { x: -29.0, y: 11.0 },
  Vector { x: 11.0, y: -29.0 },
  Vector { x: 11.0, y: 29.0 },
  Vector { x: -11.0, y: -29.0 },
  Vector { x: -11.0, y: 29.0 },
]

const weight = 12.0

pub type Tortoise {
  pub readonly body: Body,
  pub readonly tufts: List<Tuft>,
  pub readonly is_flipped: Bool,
}
  claim @tufts.size == tuft_count
  // On its back, none of its tufts touches the table.
  claim if @is_flipped {
    every tuft in @tufts { tuft.contact == :lifted }
  }
  // Nothing but a step moves it.
  claim every method except [step] { identical(@body, old @body) }

pub fn Tortoise.new(body: Body, hairdo: Hairdo) -> Tortoise {
  claim identical(result.body, body) and result.hairdo() == hairdo and not result.is_flipped
  claim result.is_at_rest()

  Tortoise { body, tufts: grow_tufts(hairdo, body), is_flipped: false }
}

// Whether its tufts are as good as new, with no flex or strain in them that could move it later.
pub spec fn Tortoise.is_at_rest(self) -> Bool {
  every i, tuft in @tufts { identical(tuft, Tuft(roots[i], tuft.cut, @body)) }
}

fn grow_tufts(hairdo: Hairdo, body: Body) -> List<Tuft> {
  List.filled_by(tuft_count, i => Tuft(roots[i], hairdo[i], body))
}

pub fn Tortoise.hairdo(self) -> Hairdo {
  claim every i, tuft in @tufts { result[i] == tuft.cut }

  @tufts.map(tuft => tuft.cut)
}

// Turns it onto its back, or sets it down again.
pub fn Tortoise.flip(edit self) {
  claim identical(@body, old @body) and @hairdo() == old @hairdo()
  claim @is_flipped != old @is_flipped and @is_at_rest()

  @tufts = grow_tufts(@hairdo(), @body)
  @is_flipped = not @is_flipped
}

// By hand, its tufts can only be reached while it's on its back.
pub fn Tortoise.restyle(edit self, hairdo: Hairdo) {
  claim identical(@body, old @body) and @is_flipped == old @is_flipped
  claim @hairdo() == if @is_flipped { hairdo } else { old @hairdo() }
  claim if @is_flipped { @is_at_rest() } else { identical(self, old self) }

  if @is_flipped { @tufts = grow_tufts(hairdo, @body) }
}

// Takes another's hairdo, whichever way up it is. The new tufts are at rest, so that no flex or
// strain of the old ones can move it.
pub fn Tortoise.comb_like(edit self, model: Tortoise) {
  claim @hairdo() == model.hairdo() and @is_flipped == old @is_flipped
  claim if old @hairdo() == model.hairdo() { identical(self, old self) } else { @is_at_rest() }

  if @hairdo() != model.hairdo() { @tufts = grow_tufts(model.hairdo(), @body) }
}

// What all of the tufts did to the body in the last step.
pub fn traction(tufts: [Tuft]) -> Shove {
  claim if every tuft in tufts { tuft.contact == :lifted } { result == Shove {} }
  claim identical(result, total_shove(tufts))

  var total = Shove {}
  for tuft in tufts {
    if tuft.contact != :lifted { total += tuft.shove }
  }

  total
}

// Each tuft that's on the table counts once.
spec fn total_shove(tufts: [Tuft]) -> Shove {
  last = tufts.last() else return Shove {}
  others = total_shove(tufts[..tufts.size - 1])
  if last.contact == :lifted { others } else { others + last.shove }
}

// What presses one of the tufts onto the table: a share of the weight, by how hard it bears down.
spec fn weight_on(tuft: Tuft, tufts: [Tuft]) -> F64 {
  12.0 * tuft.pressure() / max(tufts.sum(it => it.pressure()), 12.0)
}

pub fn Tortoise.step(edit self, shake: F64, push: Shove) {
  // It moves by its tufts' contact and the push, and by nothing else.
  claim identical(@body, (old @body).shoved(traction(@tufts) + push))

  // With no tuft on the table and no push, it doesn't move or turn at all.
  claim if push == Shove {} and every tuft in @tufts { tuft.contact == :lifted } {
    identical(@body, old @body)
  }

  // On its feet, every tuft takes one step, under its share of the weight and the table's shake.
  claim if not @is_flipped {
    every i, tuft in old @tufts {
      identical(@tufts[i], tuft.stepped(old @body, weight_on(tuft, old @tufts), shake))
    }
  }

  claim if @is_flipped { identical(@tufts, old @tufts) }
  claim @is_flipped == old @is_flipped and @hairdo() == old @hairdo()

  if not @is_flipped { step_tufts(edit @tufts, @body, shake) }
  @body = @body.shoved(traction(@tufts) + push)
}

// The tufts that press hardest take the weight off the rest. When they all draw back together, the
// tortoise hops, and they carry less than its weight.
fn step_tufts(edit tufts: List<Tuft>, body: Body, shake: F64) {
  claim tufts.size == old tufts.size
  claim every i, tuft in old tufts {
    identical(tufts[i], tuft.stepped(body, weight_on(tuft, old tufts), shake))
  }

  pressure = max(tufts.sum(tuft => tuft.pressure()), F64(tuft_count))
  for edit tuft in tufts { tuft.step(body, weight * tuft.pressure() / pressure, shake) }
}

// The tortoise after a step, for the claims of those who take one.
pub spec fn Tortoise.stepped(self, shake: F64, push: Shove) -> Tortoise {
  var next = self
  next.step(shake, push)
  next
}
