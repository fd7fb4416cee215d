// A course's layout, and the rules that it has to keep.
import ./cast { Character }
import ./piece { Piece }

pub const facing_step = 15
pub const smallest_pot = 30
pub const largest_pot = 80
pub const most_pots = 20
pub const most_lettuces = 10

pub type Fault =
  | nobody_awake
  | no_lettuce
  | too_many_pots
  | too_many_lettuces
  | odd_facing
  | odd_pot
  | wrong_sleeper
  | over_fence(Piece)
  | twice(Character)
  | overlap(Piece, Piece)

// The only way to get one is `Plan.of`, whether its pieces come from an edit, a link or storage.
// They're kept in one order, since the order in which pushes are added up could change a result.
pub type Plan { pub readonly pieces: List<Piece> }
  claim keeps_rules(@pieces)
  claim every later in 0..@pieces.size {
    every earlier in 0..later { @pieces[earlier].rank() <= @pieces[later].rank() }
  }

pub Plan is StandIn {
  fn stand_in(self) -> List<Piece> { copy @pieces }
  fn from_stand_in(take pieces: List<Piece>) -> Plan? {
    Plan.of(pieces) catch _ { return none }
  }
}

// The rules, written plainly. This mustn't be merged with the code that checks them.
pub spec fn keeps_rules(pieces: [Piece]) -> Bool {
  is_each_sound = every piece in pieces {
    piece.is_fenced_in() and match piece.kind {
      :tortoise(toy) => 0 <= toy.facing < 360
        and toy.facing % 15 == 0
        and (toy.character == :grandpa or toy.part is not :asleep(_))
      :pot(radius) => 30 <= radius <= 80
      :lettuce => true
    }
  }

  is_each_sound
    and (every i, one in pieces {
      every j, other in pieces { i == j or are_apart(one, other) }
    })
    and (any piece in pieces { piece.kind is :tortoise(toy) and toy.part is not :asleep(_) })
    and pieces.count(it => it.kind is :pot(_)) <= 20
    and 1 <= pieces.count(it => it.kind is :lettuce) <= 10
}

pub spec fn are_apart(one: Piece, other: Piece) -> Bool {
  is_twin = one.kind is :tortoise(a) and other.kind is :tortoise(b) and a.character == b.character
  not is_twin and not one.overlaps(other)
}

pub fn Plan.of(pieces: [Piece]) -> Plan {
  claim succeeds == keeps_rules(pieces)
  claim if succeeds { is_permutation(result.pieces, pieces) }

  if fault_in(pieces) is some(fault) { fail fault }
  Plan { pieces: pieces.sorted_by(it => it.rank()) }
}

// The order of placing is no part of a layout.
pub proof fn same_pieces_make_same_plan(one: Plan, other: Plan) {
  require is_permutation(one.pieces, other.pieces)
  claim one == other

  ranks_never_tie(one)
  permutation_sorted(one.pieces, other.pieces, (a, b) => a.rank() < b.rank())
}

// Two pieces of one rank would be the same tortoise, or in the same place.
proof fn ranks_never_tie(plan: Plan) {
  claim every i in 1..plan.pieces.size { plan.pieces[i - 1].rank() < plan.pieces[i].rank() }

  prove every i in 1..plan.pieces.size { plan.pieces[i - 1].rank() != plan.pieces[i].rank() } by {
    twins_are_not_apart(plan.pieces[i - 1], plan.pieces[i])
  }
}

proof fn twins_are_not_apart(one: Piece, other: Piece) {
  require if one.kind is :pot(radius) { 30 <= radius <= 80 }
  require if other.kind is :pot(radius) { 30 <= radius <= 80 }
  require one.is_fenced_in()
  claim one.rank() != other.rank() or not are_apart(one, other)

  if one.rank() == other.rank() and one.kind is not :tortoise(_) {
    prove identical(one.disc().center, other.disc().center)
    prove one.disc().radius >= 20.0 and other.disc().radius >= 20.0
    prove (one.disc().center - other.disc().center).length() <= 1.0
    prove one.disc().touches(other.disc())
  }
}

// These fail as `Plan.of` does.
pub fn Plan.plus(self, piece: Piece) -> Plan { Plan.of(@pieces + [piece]) }

pub fn Plan.replacing(self, piece: Piece, next: Piece?) -> Plan {
  Plan.of(@pieces.filter_map(it => if it == piece { next } else { it }))
}

fn fault_in(pieces: [Piece]) -> Fault? {
  claim (result is none) == keeps_rules(pieces)

  if not pieces.any(it => it.kind is :tortoise(toy) and toy.part is not :asleep(_)) {
    return :nobody_awake
  }

  lettuces = pieces.count(it => it.kind is :lettuce)
  if lettuces == 0 { return :no_lettuce }
  if lettuces > most_lettuces { return :too_many_lettuces }
  if pieces.count(it => it.kind is :pot(_)) > most_pots { return :too_many_pots }
  for piece in pieces {
    if fault_of(piece) is some(fault) { return fault }
  }

  clash_in(pieces)
}

fn clash_in(pieces: [Piece]) -> Fault? {
  claim (result is none) == every i, one in pieces {
    every j, other in pieces { i == j or are_apart(one, other) }
  }

  for i, one in pieces {
    for j, other in pieces {
      if i == j { continue }
      if one.kind is :tortoise(a) and other.kind is :tortoise(b) and a.character == b.character {
        return :twice(a.character)
      }

      if one.overlaps(other) { return :overlap(one, other) }
    }
  }

  none
}

fn fault_of(piece: Piece) -> Fault? {
  match piece.kind {
    :tortoise(toy) => {
      if not 0 <= toy.facing < 360 or toy.facing % facing_step != 0 { return :odd_facing }
      if toy.part is :asleep(_) and toy.character != :grandpa { return :wrong_sleeper }
    }
    :pot(radius) => if not smallest_pot <= radius <= largest_pot { return :odd_pot }
    :lettuce => {}
  }

  if piece.is_fenced_in() { none } else { :over_fence(piece) }
}
