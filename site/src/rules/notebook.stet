// What's kept between visits: the hairdos that have been changed, and each puzzle's best time.
import json { Json }
import ./cast { Character }
import ./stages { Stage }
import ./tortoise { Hairdo }

// The keys are names, so a stage or a tortoise can be added or dropped without spoiling the rest.
pub data Notebook { hairdos: Map<Text, Hairdo> = Map(), best_steps: Map<Text, u32> = Map() }
pub Notebook is Json

fn page_for(stage: Stage, character: Character) -> Text { "{stage.name}/{character.name}" }

pub fn Notebook.hairdo(self, stage: Stage, character: Character) -> Hairdo? {
  @hairdos.get(page_for(stage, character))
}

pub fn Notebook.note_hairdo(edit self, stage: Stage, character: Character, hairdo: Hairdo) {
  @hairdos[page_for(stage, character)] = hairdo
}

pub fn Notebook.best(self, stage: Stage) -> u32? { @best_steps.get(stage.name) }

pub fn Notebook.note_win(edit self, stage: Stage, steps: u32) {
  // A slower win never replaces a quicker one.
  claim @best(stage) == min(steps, old @best(stage) else steps)

  @best_steps[stage.name] = min(steps, @best(stage) else steps)
}

test "a slower win leaves the best time alone" {
  var notebook = Notebook {}
  for steps in [u32(900), 700, 800] { notebook.note_win(:roundabout, steps) }
  expect notebook.best(:roundabout) == 700 and notebook.best(:nap_time) is none
}
