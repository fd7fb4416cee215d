// The course that's being laid out, and the changes that can be made to it.
import extra/undo { History }
import ./courses
import ./play
import ./rules/cast { Role }
import ./rules/course { Course, CourseId, Name }
import ./rules/edits {
  Measure, Refusal, cast_as, heir_of, measure_of, measured, refusal_without_room, room_for,
}
import ./rules/piece { Kind, Piece }
import ./rules/plan { Plan }
import ./screens

// `history` has this tab's own changes, which led up to `course`.
pub data Work {
  id: CourseId,
  course: Course,
  chosen: Piece?,
  history: History<Course> = History<Course>.new(),
  // Whether the last of them is a name that's still being typed.
  is_mid_name: Bool = false,
}

// Each course that has been opened keeps its work, and so its Undo, while the page is elsewhere.
var works = Map<CourseId, Work>()
var opened: CourseId? = none
pub live current: Work? = if @opened is some(id) { @works.get(id) } else { none }

// Goes up whenever the chosen piece or the layout changes, even back to what it was.
pub var version = 0

// Why the last change was refused.
pub var refusal: Refusal? = none

// Numbers that are being typed. One that's refused is tried again with the next, so that a piece
// can go to a clear place even if the place halfway, with just its new x, is taken.
pub var typed = Map<Measure, Text>()

// What's in the name's field while it's being typed in, which may not be a name yet.
pub var typed_name: Text? = none

// Each course's Undo starts from that course, as it's saved.
tested claim every id, work in @works { work.id == id and play.notebook.course(id) == work.course }

fn work_on(next: Work) {
  if @current?.chosen != next.chosen or @current?.course.plan != next.course.plan { @version += 1 }
  @works[next.id] = next
  @opened = next.id
}

pub fn open(id: CourseId) {
  course = courses.newest(id) else return
  if @opened != id {
    work = @works.get(id) else Work { id, course, chosen: none }
    work_on(Work { ..work, chosen: course.plan.pieces.first() })
  }

  clear_refusal()
  finish_name()
  screens.show(:editor)
}

// Takes up another tab's edits, and forgets the changes that came before them in those courses.
pub fn catch_up() {
  if @current is some(work)
      and play.notebook.course(work.id) is some(course)
      and course != work.course {
    work_on(Work { id: work.id, course, chosen: chosen_in(course.plan) })
  }

  @works.retain((id, work) => play.notebook.course(id) == work.course)
  if @current is not none { return }
  @opened = none
  if screens.screen is :editor { courses.report_deleted() }
}

fn chosen_in(plan: Plan) -> Piece? {
  work = try @current
  heir_of(try work.chosen, work.course.plan, plan)
}

// The news of another tab's save can be late or lost, so every change begins with this.
pub fn newest_work() -> Work? {
  play.read_notebook()
  @current
}

fn refuse(why: Refusal) { @refusal = why }

fn clear_refusal() {
  (@refusal, @typed_name) = (none, none)
  forget_typing()
}

pub fn forget_typing() { @typed.clear() }

pub fn choose(piece: Piece) {
  if @current is some(work) { work_on(Work { ..work, chosen: piece }) }

  // If this press has just ended some typing that was refused, the reason stays to be read.
  if @typed.is_empty() { @refusal = none }
  forget_typing()
}

pub fn choose_next() {
  work = @current else return
  pieces = work.course.plan.pieces
  choose(pieces[((pieces.find_where(it => it == work.chosen) else -1) + 1) % pieces.size])
}

// Saves work that has been changed from `edited`. If another tab has saved in the instant since
// that was read, its course stands.
fn save(edited: Course, next: Work) {
  work_on(next)
  clear_refusal()
  if not play.saved.change(it => it.revise_course(next.id, edited, next.course)) {
    @refusal = :overtaken
    catch_up()
  }
}

// Makes a change that Undo takes back.
fn revise(work: Work, course: Course, chosen: Piece?) {
  if course == work.course { return clear_refusal() }
  var next = Work { ..work, course, chosen, is_mid_name: false }
  next.history.record(work.course)
  save(work.course, next)
}

pub fn take_back() {
  work = newest_work() else return
  var next = copy work
  if not next.history.undo(edit next.course) { return }
  next.chosen = chosen_in(next.course.plan)
  next.is_mid_name = false
  save(work.course, next)
}

// A name is saved at every key. Each replaces the one before, so the typing is one step of Undo,
// and a name that's refused leaves the one from before it began.
pub fn type_name(text: Str) {
  work = newest_work() else return
  var next = copy work
  if work.is_mid_name { next.history.undo(edit next.course) }
  name = Name.of(Text(text))
  next.is_mid_name = name is not none and name != next.course.name
  if next.is_mid_name and name is some(given) {
    next.history.record(next.course)
    next.course.name = given
  }

  if next.course == work.course { clear_refusal() } else { save(work.course, next) }
  if name is none { @refusal = :not_a_name }
  @typed_name = Text(text)
}

pub fn finish_name() {
  @typed_name = none
  if edit @works.get(@opened else return) is some(work) { work.is_mid_name = false }
}

pub fn add(kind: Kind) {
  work = newest_work() else return
  plan = work.course.plan
  piece = room_for(plan, kind) else return refuse(refusal_without_room(plan, kind))
  fuller = plan.plus(piece) catch fault { return refuse(:broken_rule(fault)) }
  revise(work, Course { ..work.course, plan: fuller }, piece)
}

// Puts another piece in place of the chosen one, or with none, removes it.
fn change_chosen(change: fn(Piece) -> Piece?) {
  work = newest_work() else return
  piece = work.chosen else return refuse(:nothing_chosen)
  replace_piece(work, piece, change(piece))
}

pub fn replace_piece(work: Work, piece: Piece, next: Piece?) {
  plan = work.course.plan.replacing(piece, next) catch fault { return refuse(:broken_rule(fault)) }
  revise(work, Course { ..work.course, plan }, next)
}

pub fn remove() { change_chosen(_ => none) }

pub fn nudge(measure: Measure, steps: Int) {
  change_chosen(
    piece => measured(
      piece,
      measure,
      (measure_of(piece, measure) else return piece) + steps * measure.step,
    )
  )
}

pub fn type_number(measure: Measure, text: Str) { @typed[measure] = text }

pub fn finish_typing() {
  if @typed.is_empty() { return }
  var numbers = Map<Measure, Int>()
  for which, entry in @typed {
    numbers[which] = entry.trim().to_int() else return refuse(:not_a_number)
  }

  change_chosen(piece => {
    var next = copy piece
    for which, number in numbers { next = measured(next, which, number) }
    next
  })
}

pub fn give_role(role: Role) {
  change_chosen(piece => {
    toy = piece.toy() else return piece
    Piece { ..piece, kind: :tortoise(cast_as(toy, role, play.notebook)) }
  })
}
