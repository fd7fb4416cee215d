// The notebook of hairdos, courses and best times, as the browser keeps it for all the page's tabs.
import storage
import ./other_tabs
import ./rules/cast { Character }
import ./rules/course { Course, CourseId }
import ./rules/notebook { Notebook }
import ./rules/stages { Stage }
import ./rules/tortoise { Hairdo }

live slot = storage.slot("tortoises", Notebook(), on.outside_change: other_tabs.hear_of_save())
pub live notebook = @slot.value
pub live is_unreadable = @slot.is_unreadable

// The news of another tab's save can be late or lost, so a change to a hairdo or a course begins
// with this. By the time that it returns, the page has taken up anything new.
pub fn read_again() { @slot.read_again() }

// A tab that's frozen doesn't hear what the others save.
task read_again_on_return {
  loop {
    await Window.wait_for(["focus", "pageshow"])
    read_again()
  }
}

// Each of these makes the notebook's change of the same name, and saves it at once.
pub fn note_hairdos(stage: Stage, characters: [Character], hairdo: Hairdo) {
  @slot.change(it => it.note_hairdos(stage, characters, hairdo))
}

pub fn note_win(stage: Stage, ticks: u32) { @slot.change(it => it.note_win(stage, ticks)) }
pub fn add_course(id: CourseId, course: Course) { @slot.change(it => it.add_course(id, course)) }
pub fn delete_course(id: CourseId) { @slot.change(it => it.delete_course(id)) }

pub fn revise_course(id: CourseId, edited: Course, next: Course) -> Bool {
  @slot.change(it => it.revise_course(id, edited, next))
}
