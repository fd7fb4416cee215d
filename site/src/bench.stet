// The tool in the tinkerer's hand, and the changes that it has made.
import extra/undo { History }
import ./play
import ./rules/cast { Character }
import ./rules/contact { Slant }
import ./rules/course { CourseId }
import ./rules/cut { Bearing, Cut }
import ./rules/grooming { Tool, groomed }
import ./rules/stages { Stage }
import ./rules/tortoise { Hairdo }
import ./saved_work

pub var tool = Tool.comb
pub var slant: Slant = 40

// The hairdos that led up to `latest`.
data Past { history: History<Hairdo> = History<Hairdo>.new(max_steps: 100), latest: Hairdo }

// A course goes by its id, since it's the same place through all its edits.
type Place = built_in(Stage) | course(CourseId)

// Each tortoise has a past of its own in each place.
var pasts = Map<(Place, Character), Past>()

// Whether the last change was made by the stroke that's in progress.
var is_mid_stroke = false

live place: Place = if play.stage is :course(id, _) { :course(id) } else { :built_in(play.stage) }
live whose = (@place, play.character)

// A past that doesn't lead to this hairdo is out of date, and would undo another tab's work.
live is_past_current = @pasts.get(@whose)?.latest == play.hairdo
pub live can_undo = play.is_flipped and @is_past_current and @pasts[@whose].history.can_undo()

// Forgets the past of each tortoise that another tab has combed, even if it then combs it back.
pub fn forget_outdated_pasts() {
  @pasts.retain((owner, past) => (saved_hairdo(owner.0, owner.1) else past.latest) == past.latest)
}

fn saved_hairdo(place: Place, character: Character) -> Hairdo? {
  match place {
    :built_in(stage) => saved_work.notebook.hairdo(stage, character)
    :course(id) => (try saved_work.notebook.courses.get(id)).combing.get(character)
  }
}

pub fn pick_up(next: Tool) { @tool = next }

pub fn set_slant(degrees: Slant) {
  @slant = degrees
  @tool = :comb
}

// Makes a change that Undo takes back.
pub fn restyle(hairdo: Hairdo) {
  saved_work.read_again()
  if not play.is_flipped or hairdo == play.hairdo { return }
  record_step(play.character, play.hairdo, hairdo)
  wear(hairdo)
}

// Makes a step of Undo for each tortoise that it changes.
pub fn comb_all_alike() {
  saved_work.read_again()
  for replaced in play.comb_all_alike() {
    record_step(replaced.character, replaced.hairdo, play.hairdo)
  }
}

fn record_step(character: Character, from: Hairdo, to: Hairdo) {
  owner = (@place, character)
  if @pasts.get(owner)?.latest != from { @pasts[owner] = Past { latest: from } }
  @pasts[owner].history.record(from)
  @pasts[owner].latest = to
}

fn wear(hairdo: Hairdo) {
  @pasts[@whose].latest = hairdo
  @is_mid_stroke = false
  play.restyle(hairdo)
}

pub fn begin_stroke() { @is_mid_stroke = false }

// Undo takes back a whole stroke, or as much of it as came after any other change.
pub fn continue_stroke(hairdo: Hairdo) {
  if not play.is_flipped or hairdo == play.hairdo { return }
  if @is_mid_stroke and @is_past_current { wear(hairdo) } else { restyle(hairdo) }
  @is_mid_stroke = true
}

pub fn groom_tuft(index: Int, with_tool: Tool, bearing: Bearing) {
  saved_work.read_again()
  var cuts: List<Cut> = play.hairdo
  cuts[index] = groomed(cuts[index], with_tool, bearing, @slant)
  restyle(cuts)
}

pub fn take_back() {
  saved_work.read_again()
  if not @can_undo { return }
  var hairdo: Hairdo = copy play.hairdo
  @pasts[@whose].history.undo(edit hairdo)
  wear(hairdo)
}
