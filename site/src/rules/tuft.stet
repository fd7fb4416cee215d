// One tuft of bristles, and what it does to its tortoise in a step.
import ./body { Body, Shove }
import ./contact { Contact, Load, borne, contact_for }
import ./cut { Cut }
import ./flex { Flex }
import ./vector { Vector }

// A tuft that's wide awake presses harder than one that's asleep, by this much times its lean. An
// upright one is too stiff to be squashed, so it only stands there.
const vigor = 20.0

pub type Tuft {
  // Where it grows from the belly, with x toward the nose.
  pub readonly root: Vector,
  pub readonly cut: Cut,
  pub readonly flex: Flex,
  // Where its tip is on the table.
  pub readonly tip: Vector,
  pub readonly load: Load,
  pub readonly contact: Contact,
  // What it did to the body in the last step.
  pub readonly shove: Shove,
}
  // A tuft has exactly one contact, and it's the one that its load and its slant decide.
  claim @contact == contact_for(@load, @cut.slant)
  // A tuft that's off the table does nothing to its tortoise.
  claim if @contact == :lifted { @shove == Shove {} }

// A tuft that's in the air, and at rest.
pub fn Tuft.new(root: Vector, cut: Cut, body: Body) -> Tuft {
  claim result.contact == :lifted and result.cut == cut and identical(result.root, root)
  claim identical(result.tip, body.to_table(root)) and identical(result.flex, Flex {})

  Tuft {
    root,
    cut,
    flex: Flex {},
    tip: body.to_table(root),
    load: Load {},
    contact: :lifted,
    shove: Shove {},
  }
}

// How hard it bears down compared with the other tufts, where a sleeping one has 1.
pub fn Tuft.pressure(self) -> F64 { max(0.0, 1.0 + vigor * @cut.lean() * @flex.stroke().press) }

// How far its tip has swung the way it's combed, if nothing holds it back.
pub fn Tuft.swing(self) -> F64 { @cut.stride() * @flex.stroke().splay }

// The force of the table on a tuft that's combed toward `way`.
pub spec fn Tuft.reaction(self, way: Vector) -> Vector { -borne(@load, @cut.slant).turned(way) }

// That force is never more than friction allows. The prover knows nothing of sines, so it has to be
// told that `way` has a length of 1.
pub proof fn reaction_is_within_friction(tuft: Tuft, way: Vector) {
  spec limit = (0.6 + 0.005 * F64(tuft.cut.slant)) * tuft.load.down

  require tuft.load.is_moderate(), way.is_no_longer_than_1()

  claim tuft.reaction(way).length() <= limit + 0.001

  contact.never_beats_friction(tuft.load, tuft.cut.slant)
}

// Settles the tuft's contact under the load `down`, and then lets the table shake it.
pub fn Tuft.step(edit self, body: Body, down: F64, shake: F64) {
  spec way = (old @cut).direction().turned(body.facing())
  spec unheld = body.to_table(old @root) + way * old @swing()

  // Its load is how it's pressed, and how far its tip is held from where it would be if it were
  // free.
  claim identical(@load, Load { down, sideways: (unheld - old @tip).turned_back(way) })

  // The table pushes back with the part of that load which it bears, and with nothing else.
  claim if @contact != :lifted { identical(@shove, body.shove_at(unheld, @reaction(way))) }

  // A tip that grips stays just where it is on the table. One that slips is dragged along until
  // friction can hold it, and one that's lifted springs free.
  claim if @contact == :gripping { identical(@tip, old @tip) }
  claim if @contact == :slipping { identical(@tip, unheld + @reaction(way)) }
  claim if @contact == :lifted { identical(@tip, unheld) }

  // Only the table's shake flexes it.
  claim identical(@flex, (old @flex).shaken(shake, @cut.length))
  claim @cut == old @cut and identical(@root, old @root)

  // The tip is a spring of stiffness 1, so the load on it is how far it's held from its free place.
  combed = @cut.direction().turned(body.facing())
  free_tip = body.to_table(@root) + combed * @swing()
  @load = Load { down, sideways: (free_tip - @tip).turned_back(combed) }
  @contact = contact_for(@load, @cut.slant)

  if @contact == :lifted {
    @tip = free_tip
    @shove = Shove {}
  } else {
    traction = -borne(@load, @cut.slant).turned(combed)
    if @contact == :slipping { @tip = free_tip + traction }
    @shove = body.shove_at(free_tip, traction)
  }

  @flex = @flex.shaken(shake, @cut.length)
}

// The tuft after a step, for the claims of those who take one.
pub spec fn Tuft.stepped(self, body: Body, down: F64, shake: F64) -> Tuft {
  var next = self
  next.step(body, down, shake)
  next
}
