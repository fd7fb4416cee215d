// What time may do to a game, written plainly for its claims to name. The page never runs this, and
// it mustn't be merged with `Game.step`, since one slip would then change both.
import ./attempt { Attempt }
import ./buzzer { Buzzer }
import ./game { Touch }
import ./tabletop { Tabletop }

// A game, without what's only kept for show.
pub data Scene { top: Tabletop, buzzer: Buzzer, touch: Touch, attempt: Attempt }

// The table is told the shake of the scrub or the buzzer, and of the player's own hand, and nothing
// else. The attempt only watches, and all that it can do in return is to stop the buzzer.
//
// This always has a result. To a proof, none stands for a call that panics or runs out of memory.
pub fn Scene.stepped(self) -> Scene? {
  claim result is not none

  var next = self
  shake = match edit next.touch {
    :scrubbing(scrub) => scrub.step()
    :pressing(_) | :pushing(_) | :nothing => next.buzzer.step()
  }

  match @touch {
    :pushing(hand) => next.top.step(shake, hand)
    :pressing(_) | :scrubbing(_) | :nothing => next.top.step(shake, none)
  }

  if @attempt.outcome == :undecided {
    next.attempt.step(next.top.bodies(), shake != 0.0)
    if next.attempt.outcome != :undecided { next.buzzer.is_on = false }
  }

  next
}

pub spec fn Scene.after(self, steps: Int) -> Scene? {
  if steps <= 0 { return self }
  (try @after(steps - 1)).stepped()
}

// Nobody is drawn to the lettuce. Wherever that lies, the tortoises take the very same paths, up to
// the step in which the puzzle is decided.
pub proof fn lettuce_draws_nobody(scene: Scene, other: Attempt, steps: Int) {
  require steps >= 0
  claim if scene.after(steps) is some(one)
      and Scene { ..scene, attempt: other }.after(steps) is some(two) {
    if one.attempt.outcome == :undecided and two.attempt.outcome == :undecided {
      identical(one, Scene { ..two, attempt: one.attempt })
    }
  }

  if steps > 0 { lettuce_draws_nobody(scene, other, steps - 1) }
}
