// What this tab does when it finds that another has saved. The saved work knows of the rest of the
// page only through this.
import ./bench
import ./drafts
import ./play

// Tasks that watched the notebook wouldn't do. They'd run too late for a change that has just read
// it again, and could miss an edit that's put back.
pub fn hear_of_save() {
  play.wear_saved_hairdos()
  bench.forget_outdated_pasts()
  drafts.follow_saved_courses()
}
