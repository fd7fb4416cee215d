// The changes that a player can ask of the course that's being laid out, and why one is refused.
import ./courses
import ./drafts { Draft }
import ./rules/cast { Role }
import ./rules/course { CourseId, Name }
import ./rules/edits {
  Measure, Refusal, cast_as, measure_of, measured, refusal_without_room, room_for,
}
import ./rules/piece { Kind, Piece }
import ./saved_work
import ./screens
import ./typing

// Why the last change was refused.
pub var refusal: Refusal? = none

fn refuse(why: Refusal) { @refusal = why }

// Once a change has been made, the fields show the course as it now is.
fn finish_change(is_saved: Bool) {
  @refusal = if is_saved { none } else { :overtaken }
  typing.forget_name()
  typing.forget_numbers()
}

pub fn open(id: CourseId) {
  drafts.open(id, courses.newest(id) else return)
  @refusal = none
  typing.forget_numbers()
  finish_name()
  screens.show(:editor)
}

pub fn choose(piece: Piece) {
  drafts.choose(piece)

  // If this press has just ended some typing that was refused, the reason stays to be read.
  if typing.numbers.is_empty() { @refusal = none }
  typing.forget_numbers()
}

pub fn choose_next() {
  draft = drafts.current else return
  pieces = draft.course.plan.pieces
  choose(pieces[((pieces.find_where(it => it == draft.chosen) else -1) + 1) % pieces.size])
}

pub fn take_back() {
  draft = drafts.newest() else return
  if draft.can_undo() { finish_change(drafts.take_back(draft)) }
}

pub fn type_name(text: Str) {
  draft = drafts.newest() else return
  name = Name.of(Text(text))
  finish_change(drafts.rename(draft, name))
  if name is none { refuse(:not_a_name) }
  typing.set_name(text)
}

pub fn finish_name() {
  typing.forget_name()
  drafts.finish_name()
}

pub fn add(kind: Kind) {
  draft = drafts.newest() else return
  plan = draft.course.plan
  piece = room_for(plan, kind) else return refuse(refusal_without_room(plan, kind))
  fuller = plan.plus(piece) catch fault { return refuse(:broken_rule(fault)) }
  finish_change(drafts.rearrange(draft, fuller, piece))
}

// Puts `next` in the piece's place, or with none, removes it.
pub fn replace_piece(draft: Draft, piece: Piece, next: Piece?) {
  plan = draft.course.plan.replacing(piece, next) catch fault { return refuse(:broken_rule(fault)) }
  finish_change(drafts.rearrange(draft, plan, next))
}

fn change_chosen(change: fn(Piece) -> Piece?) {
  draft = drafts.newest() else return
  piece = draft.chosen else return refuse(:nothing_chosen)
  replace_piece(draft, piece, change(piece))
}

pub fn remove() { change_chosen(_ => none) }

pub fn nudge(measure: Measure, steps: Int) {
  change_chosen(piece => {
    number = measure_of(piece, measure) else return piece
    measured(piece, measure, number + steps * measure.step)
  })
}

pub fn finish_numbers() {
  if typing.numbers.is_empty() { return }
  numbers = typing.whole_numbers() else return refuse(:not_a_number)
  change_chosen(piece => {
    var next = copy piece
    for measure, number in numbers { next = measured(next, measure, number) }
    next
  })
}

pub fn give_role(role: Role) {
  change_chosen(piece => {
    toy = piece.toy() else return piece
    Piece { ..piece, kind: :tortoise(cast_as(toy, role, saved_work.notebook)) }
  })
}
