// What the page is showing.
import ./play
import ./rules/stages { Stage }

pub type Screen = playing | course_list | editor

pub var screen = Screen.playing
pub live is_playing = @screen is :playing

// Why the page has come here, if the player didn't ask for it.
pub var notice: Text? = none

pub fn enter(stage: Stage) {
  play.enter(stage)
  (@screen, @notice) = (:playing, none)
}

// The game is given up, and a still playpen takes its place, so that nothing goes on rattling.
pub fn show(next: Screen, why: Text? = none) {
  play.enter(:playpen)
  (@screen, @notice) = (next, why)
}
