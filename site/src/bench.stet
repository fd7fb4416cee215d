// The tool in the tinkerer's hand, and the changes that it has made.
import extra/undo { History }
import ./play
import ./rules/cast { Character }
import ./rules/contact { Slant }
import ./rules/cut { Bearing, Cut }
import ./rules/grooming { Tool, groomed }
import ./rules/stages { Stage }
import ./rules/tortoise { Hairdo }

pub var tool = Tool.comb
pub var slant: Slant = 40

// Each tortoise has a history of its own in each stage.
var histories = Map<(Stage, Character), History<Hairdo>>()

live whose = (play.stage, play.character)
pub live can_undo = play.is_flipped and @histories.get(@whose)?.can_undo() == true

pub fn pick_up(next: Tool) { @tool = next }

pub fn set_slant(degrees: Slant) {
  @slant = degrees
  @tool = :comb
}

// Makes a change that Undo takes back. Returns false if there was nothing to change.
pub fn restyle(hairdo: Hairdo) -> ignorable Bool {
  if not play.is_flipped or hairdo == play.hairdo { return false }
  @histories.get_or_insert(@whose, History<Hairdo>.new(max_steps: 100)).record(play.hairdo)
  play.restyle(hairdo)
  true
}

pub fn groom_tuft(index: Int, with_tool: Tool, bearing: Bearing) {
  var cuts: List<Cut> = play.hairdo
  cuts[index] = groomed(cuts[index], with_tool, bearing, @slant)
  restyle(cuts)
}

pub fn take_back() {
  if not @can_undo { return }
  var hairdo: Hairdo = copy play.hairdo
  if edit @histories.get(@whose) is some(history) { history.undo(edit hairdo) }
  play.restyle(hairdo)
}
