// Sending a course by a link, and opening one that has been sent.
import browser
import router
import ./courses
import ./rules/course { Course, CourseId }
import ./rules/link { course_in, is_course_link, link_to }
import ./saved_work
import ./screens

// `is_copied` is none until the browser has answered.
pub data Share { name: Text, link: Text, is_copied: Bool? = none }

pub var shown: Share? = none

pub action share(id: CourseId) {
  restart if running

  course = courses.newest(id) else return
  (path, _) = router.url.cut('#').0.cut('?')
  link = "{window.origin}{path}#{link_to(course)}"
  @shown = Share { name: course.name, link }
  is_copied = await Clipboard.write(link)
  if edit @shown is some(open) { open.is_copied = is_copied }
}

pub fn close() { @shown = none }

task open_links {
  restart on router.fragment()

  open(router.fragment())
}

pub fn open(link: Str) {
  if not is_course_link(link) {
    if screens.screen is :offer(_) { screens.enter(:playpen) }
    return
  }

  close()
  course = course_in(link) else return screens.turn_away(
    "That link's course is cut short, can't be read or breaks a rule, so here's the playpen."
  )

  saved_work.read_again()
  if saved_work.notebook.id_of(course) is some(id) {
    courses.enter(id)
  } else {
    screens.show(:offer(course))
  }
}

// Another tab may have added it while the offer stood.
pub fn accept(course: Course) {
  saved_work.read_again()
  courses.enter(saved_work.notebook.id_of(course) else courses.add(course))
}
