// Each course that has been opened in the editor, with its Undo, and how a change to one is saved.
import extra/undo { History }
import ./rules/course { Course, CourseId, Name }
import ./rules/edits { heir_of }
import ./rules/piece { Piece }
import ./rules/plan { Plan }
import ./saved_work
import ./screens

pub type Draft {
  pub readonly id: CourseId,
  pub readonly course: Course,
  pub readonly chosen: Piece?,
  // This tab's own changes, which led up to `course`.
  history: History<Course> = History<Course>.new(),
  // Whether the last of them is a name that's still being typed.
  is_mid_name: Bool = false,
}

pub fn Draft.can_undo(self) -> Bool { @history.can_undo() }

// A course keeps its draft, and so its Undo, while the page is elsewhere.
var by_id = Map<CourseId, Draft>()
var opened: CourseId? = none
pub live current: Draft? = if @opened is some(id) { @by_id.get(id) } else { none }

// Goes up whenever the chosen piece or the layout changes, even back to what it was.
pub var version = 0

// Each course's Undo starts from that course, as it's saved.
tested claim every id, draft in @by_id {
  draft.id == id and saved_work.notebook.course(id) == draft.course
}

fn make_current(next: Draft) {
  if @current?.chosen != next.chosen or @current?.course.plan != next.course.plan { @version += 1 }
  @by_id[next.id] = next
  @opened = next.id
}

// The choice of piece lasts only until another course is opened.
pub fn open(id: CourseId, course: Course) {
  if @opened == id { return }
  draft = @by_id.get(id) else Draft { id, course, chosen: none }
  make_current(Draft { ..draft, chosen: course.plan.pieces.first() })
}

pub fn choose(piece: Piece) {
  if @current is some(draft) { make_current(Draft { ..draft, chosen: piece }) }
}

// The news of another tab's save can be late or lost, so every change begins with this.
pub fn newest() -> Draft? {
  saved_work.read_again()
  @current
}

// Takes up another tab's edits, and forgets the changes that came before them in those courses.
pub fn follow_saved_courses() {
  if @current is some(draft)
      and saved_work.notebook.course(draft.id) is some(course)
      and course != draft.course {
    make_current(Draft { id: draft.id, course, chosen: draft.chosen_in(course.plan) })
  }

  @by_id.retain((id, draft) => saved_work.notebook.course(id) == draft.course)
  if @current is not none { return }
  @opened = none
  if screens.screen is :editor { screens.report_deleted() }
}

fn Draft.chosen_in(self, plan: Plan) -> Piece? { heir_of(try @chosen, @course.plan, plan) }

// If another tab has saved this course in the instant since `draft` was read, its course stands,
// and this returns false. So do the three changes below.
fn save(draft: Draft, next: Draft) -> Bool {
  if next.course == draft.course { return true }
  make_current(next)
  is_saved = saved_work.revise_course(draft.id, draft.course, next.course)
  if not is_saved { follow_saved_courses() }
  is_saved
}

// Makes a change that Undo takes back.
pub fn rearrange(draft: Draft, plan: Plan, chosen: Piece?) -> Bool {
  var next = Draft { ..draft, course: Course { ..draft.course, plan }, chosen, is_mid_name: false }
  next.history.record(draft.course)
  save(draft, next)
}

pub fn take_back(draft: Draft) -> Bool {
  var next = Draft { ..draft, is_mid_name: false }
  next.history.undo(edit next.course)
  next.chosen = draft.chosen_in(next.course.plan)
  save(draft, next)
}

// A name is saved at every key. Each replaces the one before, so the typing is one step of Undo,
// and text that isn't a name leaves the one from before it began.
pub fn rename(draft: Draft, name: Name?) -> Bool {
  var next = Draft { ..draft, is_mid_name: false }
  if draft.is_mid_name { next.history.undo(edit next.course) }
  if name is some(given) and given != next.course.name {
    next.history.record(next.course)
    next.course.name = given
    next.is_mid_name = true
  }

  save(draft, next)
}

pub fn finish_name() {
  if edit @by_id.get(@opened else return) is some(draft) { draft.is_mid_name = false }
}
