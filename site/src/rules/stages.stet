// The playpen, the puzzles and the player's courses, and how each one's table is laid.
import math { pi }
import ./body { Body }
import ./cast { Character, Entrant, everyone }
import ./course { Course, CourseId }
import ./piece { Piece }
import ./plan { Plan }
import ./pushes { Disc }
import ./styles { hairdo_of, uncombed }
import ./vector { Vector }

// `title` is that of its tab, and `key` is what it's saved under. A course is played as it was when
// it was entered, whatever becomes of the saved one.
pub table Stage                        | title: Str | key: Str = name {
  playpen                              | "Playpen"
  first_steps                          | "First steps"
  remote_control                       | "Remote control"
  there_and_back                       | "There and back"
  roundabout                           | "Roundabout"
  nap_time                             | "Nap time"
  dinner_for_three                     | "Dinner for three"
  course(id: CourseId, course: Course) | "My courses"
}

pub const built_in: List<Stage> = [
  :playpen, :first_steps, :remote_control, :there_and_back, :roundabout, :nap_time,
  :dinner_for_three,
]

pub fn Stage.is_puzzle(self) -> Bool {
  claim result == not @layout().leaves.is_empty()

  self != :playpen
}

pub fn Stage.next(self) -> Stage? { built_in.get((try built_in.find(self)) + 1) }

pub data Layout { entrants: List<Entrant>, pots: List<Disc> = [], leaves: List<Vector> = [] }

fn at(x: F64, y: F64) -> Vector { Vector { x, y } }
fn pot(x: F64, y: F64, radius: F64 = 42.0) -> Disc { Disc { center: at(x, y), radius } }

fn newcomer(character: Character, x: F64, y: F64, heading: F64 = 0.0) -> Entrant {
  Entrant { character, body: Body(at(x, y), heading), hairdo: uncombed() }
}

pub fn Stage.layout(self) -> Layout {
  match self {
    :playpen => Layout { entrants: everyone() }
    :first_steps => Layout {
      entrants: [newcomer(:mabel, 260.0, 300.0)],
      pots: [pot(110.0, 100.0), pot(850.0, 505.0, radius: 52.0), pot(755.0, 545.0, radius: 32.0)],
      leaves: [at(680.0, 300.0)],
    }
    :remote_control => remote_control()
    :there_and_back => there_and_back()
    :roundabout => Layout {
      entrants: [newcomer(:fig, 480.0, 480.0)],
      pots: [pot(480.0, 300.0, radius: 80.0)],
      leaves: [at(660.0, 300.0), at(480.0, 120.0), at(300.0, 300.0)],
    }
    :nap_time => nap_time()
    :dinner_for_three => dinner_for_three()
    :course(_, course) => laid_out(course.plan)
  }
}

fn laid_out(plan: Plan) -> Layout {
  claim result.is_made_of(plan.pieces)

  var layout = Layout { entrants: [] }
  for done, piece in plan.pieces {
    invariant layout.is_made_of(plan.pieces[..done])

    match piece.kind {
      :tortoise(toy) => layout.entrants.push(piece.entrant(toy))
      :pot(_) => layout.pots.push(piece.disc())
      :lettuce => layout.leaves.push(piece.center())
    }
  }

  layout
}

// Whether it has all of those pieces and nothing else, with no tortoise twice.
spec fn Layout.is_made_of(self, pieces: [Piece]) -> Bool {
  @entrants.size == pieces.count(it => it.kind is :tortoise(_))
    and @pots.size == pieces.count(it => it.kind is :pot(_))
    and @leaves.size == pieces.count(it => it.kind is :lettuce)
    and (every entrant in @entrants {
      any piece in pieces {
        piece.kind is :tortoise(toy) and identical(entrant, piece.entrant(toy))
      }
    })
    and (every disc in @pots {
      any piece in pieces { piece.kind is :pot(_) and identical(disc, piece.disc()) }
    })
    and (every leaf in @leaves {
      any piece in pieces { piece.kind is :lettuce and identical(leaf, piece.center()) }
    })
    and @entrants.all_distinct(it => it.character)
}

fn remote_control() -> Layout {
  hairdo = hairdo_of(:forward, :spin_left, :spin_right)
  Layout {
    entrants: [Entrant { ..newcomer(:otto, 150.0, 450.0), hairdo, role: :on_loan }],
    pots: [pot(250.0, 230.0, radius: 52.0), pot(640.0, 470.0), pot(730.0, 520.0, radius: 32.0)],
    leaves: [at(420.0, 450.0), at(540.0, 150.0), at(830.0, 250.0)],
  }
}

fn there_and_back() -> Layout {
  Layout {
    entrants: [newcomer(:pip, 480.0, 300.0)],
    pots: List.filled_by(
      14,
      i => pot(180.0 + 100.0 * F64(i / 2), if i % 2 == 0 { 185.0 } else { 415.0 }),
    ),
    leaves: [at(780.0, 300.0), at(180.0, 300.0)],
  }
}

fn nap_time() -> Layout {
  dizzy = Entrant {
    ..newcomer(:dizzy, 170.0, 430.0),
    hairdo: hairdo_of(:forward, :forward, :still),
  }

  grandpa = Entrant {
    ..newcomer(:grandpa, 520.0, 170.0, heading: 0.9 * pi),
    hairdo: hairdo_of(:forward, :backward, :still),
    role: :asleep,
  }

  Layout { entrants: [dizzy, grandpa], pots: [pot(840.0, 110.0)], leaves: [at(780.0, 430.0)] }
}

fn dinner_for_three() -> Layout {
  Layout {
    entrants: [
      newcomer(:mabel, 200.0, 100.0, heading: pi),
      newcomer(:otto, 760.0, 300.0, heading: -pi / 2.0),
      newcomer(:fig, 200.0, 500.0, heading: -pi / 4.0),
    ],
    pots: [pot(480.0, 200.0, radius: 30.0), pot(480.0, 400.0, radius: 30.0)],
    leaves: [at(760.0, 100.0), at(200.0, 300.0), at(760.0, 500.0)],
  }
}
