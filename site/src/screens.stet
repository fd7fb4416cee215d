// What the page is showing.
import router
import ./play
import ./rules/course { Course }
import ./rules/link { is_course_link }
import ./rules/stages { Stage }

pub type Screen = playing | course_list | editor | offer(Course)

pub var screen = Screen.playing
pub live is_playing = @screen is :playing

// Why the page has come here, if the player didn't ask for it.
pub var notice: Text? = none

pub fn enter(stage: Stage) {
  play.enter(stage)
  go_to(:playing, none)
}

// The game is given up, and a still playpen takes its place, so that nothing goes on rattling.
pub fn show(next: Screen, why: Text? = none) {
  play.enter(:playpen)
  go_to(next, why)
}

pub fn report_deleted() {
  show(:course_list, why: "That course was deleted in another tab.")
}

// Goes to the playpen, or stays there, and says why.
pub fn turn_away(why: Text) {
  if play.stage != :playpen { play.enter(:playpen) }
  go_to(:playing, why)
}

// A link stays in the address only while its offer stands, so that a reload doesn't open it again.
fn go_to(next: Screen, why: Text?) {
  (@screen, @notice) = (next, why)
  if next is :offer(_) or not is_course_link(router.fragment()) { return }
  if Href.on_this_site(router.url.cut('#').0) is some(page) { router.replace(page) }
}
