// Making, playing and deleting the player's own courses.
import uuid
import widgets/dialog
import ./drafts
import ./editor
import ./rules/course { Course, CourseId }
import ./saved_work
import ./screens

// Returns the newest saved course. If it has gone, this says so and goes back to the list.
pub fn newest(id: CourseId) -> Course? {
  saved_work.read_again()
  course = saved_work.notebook.course(id)
  if course is none { screens.report_deleted() }
  course
}

// The id is random, since a counter would begin again if storage were cleared, while another tab
// still held the old ids.
pub fn add(course: Course) -> CourseId {
  id = "{uuid.v4(Random.bytes(16))}"
  saved_work.add_course(id, course)
  id
}

pub fn create() { editor.open(add(Course())) }

pub fn enter(id: CourseId) { screens.enter(:course(id, newest(id) else return)) }

pub action ask_to_delete(id: CourseId) {
  skip if running

  course = newest(id) else return
  detail = "Your combing there goes with it. Best times are kept, in case you lay it out again."
  if await dialog.confirm(
    "Delete “{course.name}”?",
    detail: detail,
    accept: "Delete",
    is_destructive: true,
  ) {
    delete(id)
  }
}

pub fn delete(id: CourseId) {
  saved_work.delete_course(id)
  drafts.follow_saved_courses()
}
