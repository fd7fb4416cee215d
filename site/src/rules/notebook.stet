// What's kept between visits: the hairdos that have been changed, and each puzzle's best time.
import json { Json }
import ./cast { Character }
import ./stages { Stage }
import ./tortoise { Hairdo }

// The keys are names, so a stage or a tortoise can be added or dropped without spoiling the rest.
// `best_steps` is in an attempt's ticks, and keeps the name that it's saved under.
pub type Notebook { hairdos: Map<Text, Hairdo> = Map(), best_steps: Map<Text, u32> = Map() }
  // No best time is ever lost, or replaced by a slower one.
  claim every method {
    every name, best in old @best_steps { @best_steps.get(name) is some(now) and now <= best }
  }

pub Notebook is Json

pub fn Notebook.new() -> Notebook { Notebook {} }

fn page_for(stage: Stage, character: Character) -> Text { "{stage.name}/{character.name}" }

pub fn Notebook.hairdo(self, stage: Stage, character: Character) -> Hairdo? {
  @hairdos.get(page_for(stage, character))
}

pub fn Notebook.note_hairdo(edit self, stage: Stage, character: Character, hairdo: Hairdo) {
  // It's noted for that tortoise in that stage, and for no other.
  claim every here: Stage {
    every who: Character {
      is_noted = here == stage and who == character
      @hairdo(here, who) == if is_noted { some(hairdo) } else { old @hairdo(here, who) }
    }
  }

  claim identical(@best_steps, old @best_steps)

  @hairdos[page_for(stage, character)] = hairdo
}

pub fn Notebook.best(self, stage: Stage) -> u32? { @best_steps.get(stage.name) }

pub fn Notebook.note_win(edit self, stage: Stage, ticks: u32) {
  // A slower win never replaces a quicker one.
  claim @best(stage) == min(ticks, old @best(stage) else ticks)
  claim every other: Stage { other == stage or @best(other) == old @best(other) }
  claim identical(@hairdos, old @hairdos)

  @best_steps[stage.name] = min(ticks, @best(stage) else ticks)
}

test "a slower win leaves the best time alone" {
  var notebook = Notebook {}
  for ticks in [u32(900), 700, 800] { notebook.note_win(:roundabout, ticks) }
  expect notebook.best(:roundabout) == 700 and notebook.best(:nap_time) is none
}
