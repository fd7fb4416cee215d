// Runs the table in real time, and keeps what there is to see of how it has gone.
import ./attempt { Attempt, Cushion, is_touched }
import ./buzzer { Buzzer }
import ./cast { Character }
import ./cut { Length }
import ./flex { Flex, step_seconds }
import ./footfalls { steps_per_sample }
import ./look { Look }
import ./meter { Meter, Reading }
import ./notebook { Notebook }
import ./pushes { Hand }
import ./scene { Scene }
import ./scrub { Scrub }
import ./stages { Stage }
import ./tabletop { Tabletop }
import ./tortoise { Hairdo, Tortoise }
import ./vector { Vector }

// A pointer that's down, and may yet click or drag. `hand` is on the tortoise that it came down on,
// who may have walked away since.
pub data Press { spot: Vector, hand: Hand? }

// What the pointer is doing on the table.
pub type Touch = nothing | pressing(Press) | scrubbing(Scrub) | pushing(Hand)

spec fn is_same_gesture(touch: Touch, before: Touch) -> Bool {
  match touch {
    :nothing => before is :nothing
    :scrubbing(scrub) => before is :scrubbing(earlier) and identical(scrub.pointer, earlier.pointer)
    :pressing(_) | :pushing(_) => identical(touch, before)
  }
}

// The page can work the buzzer, but it can reach the rest only through the methods below.
pub type Game {
  pub readonly stage: Stage,
  pub readonly top: Tabletop,
  pub readonly attempt: Attempt,
  // One for each of the table's tortoises, in their order.
  pub readonly looks: List<Look>,
  pub buzzer: Buzzer = Buzzer {},
  pub readonly touch: Touch = :nothing,
  // The table's motion in the last step, from -1 to 1.
  pub readonly shake: F64 = 0.0,
  // How each length of tuft is flexing, whatever shakes the table. This lights the dial's humps.
  flexes: [Flex; 3] = [Flex {}; 3],
  // How far the latest scrub would walk each length, which flex alone doesn't tell.
  meter: Meter = Meter(),
  pub readonly steps: Int = 0,
  // Time that has passed, but isn't yet a whole step.
  spare_seconds: F64 = 0.0,
}
  // It has its stage's tortoises and pots.
  claim every method { @stage == old @stage }
  claim @looks.size == @top.tortoises.size == @stage.layout().entrants.size
  claim every i, entrant in @stage.layout().entrants {
    @looks[i].character == entrant.character and @looks[i].role == entrant.role
  }
  claim identical(@top.pots, @stage.layout().pots)
  // A tortoise that isn't yours is never flipped or combed.
  claim every i, entrant in @stage.layout().entrants {
    tortoise = @top.tortoises[i]
    entrant.role == :yours or (not tortoise.is_flipped and tortoise.hairdo() == entrant.hairdo)
  }
  // Only time moves a tortoise or decides a puzzle, unless the table is laid afresh.
  claim every method except [advance, step, start_over, flip, restyle, comb_all_alike] {
    identical(@top, old @top)
  }
  claim every method except [advance, step, judge, start_over, flip, comb_all_alike] {
    identical(@attempt, old @attempt)
  }
  // Once a puzzle is decided, its result and its time stand until it's started over.
  claim every method except [start_over, flip, comb_all_alike] {
    old @attempt.outcome == :undecided or identical(@attempt, old @attempt)
  }
  // The game never makes up a press, a hand or a scrub, nor moves one by itself.
  claim every method except [press, begin_drag, drag_to] {
    @touch is :nothing or is_same_gesture(@touch, old @touch)
  }
  // Nor does it make up time.
  claim every method except [advance] {
    @spare_seconds == 0.0 or identical(@spare_seconds, old @spare_seconds)
  }
  // No hand ever pushes in a puzzle.
  claim if @stage.is_puzzle() { @touch is not :pushing(_) }

// Whether everyone is at rest in their first place, with nothing eaten, no time on the clock, and
// the buzzer's wave at its beginning.
spec fn Game.is_at_start(self) -> Bool {
  layout = @stage.layout()
  is_in_place = every i, tortoise in @top.tortoises {
    identical(tortoise.body, layout.entrants[i].body) and tortoise.is_at_rest()
  }

  is_bed_made = if @attempt.cushion is some(cushion) {
    layout.entrants.get(cushion.sleeper) is some(sleeper)
      and sleeper.role == :asleep
      and identical(cushion.center, sleeper.body.center)
  } else {
    every entrant in layout.entrants { entrant.role != :asleep }
  }

  is_in_place
    and is_bed_made
    and @attempt.is_fresh()
    and identical(@attempt.leaves.map(leaf => leaf.center), layout.leaves)
    and @touch is :nothing
    and identical(@buzzer.phase, 0.0)
    and @spare_seconds == 0.0
}

// Your own tortoises wear the hairdos that the notebook has for them.
pub fn Game.new(stage: Stage, notebook: Notebook = Notebook()) -> Game {
  claim result.stage == stage and result.is_at_start() and not result.buzzer.is_on
  claim every i, entrant in stage.layout().entrants {
    saved = if entrant.role == :yours { notebook.hairdo(stage, entrant.character) } else { none }
    tortoise = result.top.tortoises[i]
    tortoise.hairdo() == (saved else entrant.hairdo) and not tortoise.is_flipped
  }

  layout = stage.layout()
  var entrants = copy layout.entrants
  for edit entrant in entrants {
    if entrant.role != :yours { continue }
    if notebook.hairdo(stage, entrant.character) is some(hairdo) { entrant.hairdo = hairdo }
  }

  cushion = entrants
    .find_where(it => it.role == :asleep)
    .map(sleeper => { Cushion { sleeper, center: entrants[sleeper].body.center } })

  Game {
    stage,
    top: Tabletop {
      tortoises: entrants.map(it => Tortoise(it.body, it.hairdo)),
      pots: layout.pots,
    },
    attempt: Attempt(layout.leaves, cushion),
    looks: entrants.map(it => Look(it)),
  }
}

// Lays the table afresh. Each tortoise keeps its hairdo, and stays whichever way up it was. The
// buzzer keeps its switch and its dial, but its wave begins again.
pub fn Game.start_over(edit self) {
  claim @is_at_start() and identical(@buzzer, Buzzer { ..old @buzzer, phase: 0.0 })
  claim every i, before in old @top.tortoises {
    tortoise = @top.tortoises[i]
    tortoise.hairdo() == before.hairdo() and tortoise.is_flipped == before.is_flipped
  }

  var fresh = Game { ..Game(@stage), buzzer: Buzzer { ..@buzzer, phase: 0.0 } }
  for i, tortoise in @top.tortoises {
    fresh.top.tortoises[i] = Tortoise(fresh.top.tortoises[i].body, tortoise.hairdo())
    if tortoise.is_flipped { fresh.top.tortoises[i].flip() }
    fresh.looks[i].roll = @looks[i].roll
  }

  self = fresh
}

// Whether a player has made the same choices in both: the stage, the hairdos, who's on their back,
// and the buzzer's switch and dial.
spec fn Game.is_set_up_like(self, other: Game) -> Bool {
  @stage == other.stage
    and @buzzer.is_on == other.buzzer.is_on
    and @buzzer.notch == other.buzzer.notch
    and every i, tortoise in @top.tortoises {
      twin = other.top.tortoises[i]
      tortoise.hairdo() == twin.hairdo() and tortoise.is_flipped == twin.is_flipped
    }
}

// Nothing else outlasts a try. Tables that are laid afresh and set up alike have the very same
// scene, whatever was played on them before, and all that follows comes from the scene.
pub proof fn fresh_tables_are_alike(one: Game, other: Game) {
  require one.is_at_start(), other.is_at_start(), one.is_set_up_like(other)
  claim identical(one.scene(), other.scene())

  prove every i, tortoise in one.top.tortoises {
    identical(tortoise.tufts, other.top.tortoises[i].tufts)
  }
}

// On a newly laid course, nothing pushes any tortoise, and no tortoise is touching a lettuce.
pub proof fn course_begins_untouched(game: Game) {
  require game.stage is :course(_, _), game.is_at_start()
  claim every i in 0..game.top.tortoises.size { game.top.is_left_alone(i, none) }
  claim every leaf in game.attempt.leaves { not is_touched(leaf, game.top.bodies()) }
}

// A puzzle has to be solved with one hairdo, so a flip starts it over.
pub fn Game.flip(edit self, index: Int) {
  require 0 <= index < @looks.size
  spec is_yours = (old @looks)[index].role == :yours

  // It turns that tortoise over, if it's yours, and no other.
  claim every i, before in old @top.tortoises {
    tortoise = @top.tortoises[i]
    is_turned = tortoise.is_flipped != before.is_flipped
    tortoise.hairdo() == before.hairdo() and is_turned == (is_yours and i == index)
  }

  claim if not is_yours { identical(self, old self) }
  claim if is_yours and @stage.is_puzzle() { @is_at_start() }
  claim if not @stage.is_puzzle() { identical(@buzzer, old @buzzer) }
  claim if not @stage.is_puzzle() {
    every i, before in old @top.tortoises {
      tortoise = @top.tortoises[i]
      identical(tortoise.body, before.body) and (i == index or identical(tortoise, before))
    }
  }

  if @looks[index].role != :yours { return }
  @top.tortoises[index].flip()
  if not @stage.is_puzzle() { return }
  @start_over()
  if @top.tortoises[index].is_flipped { @buzzer.is_on = false }
}

pub fn Game.restyle(edit self, index: Int, hairdo: Hairdo) {
  claim every i, before in old @top.tortoises {
    tortoise = @top.tortoises[i]
    if i == index and before.is_flipped {
      tortoise.hairdo() == hairdo and tortoise.is_flipped and identical(tortoise.body, before.body)
    } else {
      identical(tortoise, before)
    }
  }

  @top.tortoises[index].restyle(hairdo)
}

// A hairdo that Comb all alike has replaced, for Undo to bring back.
pub data Replaced { character: Character, hairdo: Hairdo }

// Whether Comb all alike, with the tortoise at `index` on the bench, reaches the one at `other`.
spec fn Game.is_combed_like(self, other: Int, index: Int) -> Bool {
  require 0 <= other < @looks.size, 0 <= index < @looks.size

  @top.tortoises[index].is_flipped and other != index and @looks[other].role == :yours
}

spec fn Game.newest_hairdo(self, index: Int, notebook: Notebook) -> Hairdo {
  require 0 <= index < @looks.size

  notebook.hairdo(@stage, @looks[index].character) else @top.tortoises[index].hairdo()
}

// Whether those that it reaches, among the first `count`, have its hairdo both as worn and as
// saved.
spec fn Game.are_alike_already(self, index: Int, notebook: Notebook, count: Int) -> Bool {
  require 0 <= index < @looks.size, count <= @looks.size

  given = @top.tortoises[index].hairdo()
  every i in 0..count {
    not @is_combed_like(i, index)
      or (@top.tortoises[i].hairdo() == given and @newest_hairdo(i, notebook) == given)
  }
}

// Gives the hairdo of the flipped tortoise at `index` to all your others, and returns the newest
// hairdos that it replaces. One that's on its feet may not be wearing its newest, if another tab
// has combed it, so either can be the one that differs.
pub fn Game.comb_all_alike(edit self, index: Int, notebook: Notebook) -> List<Replaced> {
  require 0 <= index < @looks.size
  spec given = (old @top.tortoises)[index].hairdo()
  spec is_idle = (old self).are_alike_already(index, notebook, old @looks.size)

  // All your others get it, the rest keep their own, and nobody is turned over.
  claim every i, before in old @top.tortoises {
    tortoise = @top.tortoises[i]
    tortoise.is_flipped == before.is_flipped
      and tortoise.hairdo()
        == if (old self).is_combed_like(i, index) { given } else { before.hairdo() }
  }

  // If it would change no hairdo, it does nothing. Otherwise it starts a puzzle over.
  claim if is_idle { identical(self, old self) and result.is_empty() }
  claim if not is_idle and @stage.is_puzzle() {
    @is_at_start() and identical(@buzzer, Buzzer { ..old @buzzer, is_on: false, phase: 0.0 })
  }

  // In the playpen it moves nobody, and changes nothing but the tortoises.
  claim if not @stage.is_puzzle() {
    identical(self, Game { ..old self, top: @top })
      and every i, before in old @top.tortoises { identical(@top.tortoises[i].body, before.body) }
  }

  // It returns just those whose newest hairdo was another, each with that hairdo.
  claim every i, look in old @looks {
    newest = (old self).newest_hairdo(i, notebook)
    if (old self).is_combed_like(i, index) and newest != given {
      result.has(Replaced { character: look.character, hairdo: newest })
    }
  }

  claim every one in result {
    one.hairdo != given and any i, look in old @looks {
      (old self).is_combed_like(i, index)
        and one
          == Replaced { character: look.character, hairdo: (old self).newest_hairdo(i, notebook) }
    }
  }

  model = copy @top.tortoises[index]
  if not model.is_flipped { return [] }

  var replaced = List<Replaced>(), is_any_recombed = false
  for i, look in @looks {
    invariant every j in i..@looks.size { identical(@top.tortoises[j], (old @top.tortoises)[j]) }
    invariant is_any_recombed or (old self).are_alike_already(index, notebook, i)

    if i == index or look.role != :yours { continue }
    worn = @top.tortoises[i].hairdo()
    newest = notebook.hairdo(@stage, look.character) else copy worn
    if newest != model.hairdo() {
      replaced.push(Replaced { character: look.character, hairdo: newest })
    }

    if newest != model.hairdo() or worn != model.hairdo() { is_any_recombed = true }
    @top.tortoises[i].comb_like(model)
  }

  if is_any_recombed and @stage.is_puzzle() {
    @start_over()
    @buzzer.is_on = false
  }

  replaced
}

pub spec fn Game.scene(self) -> Scene {
  Scene { top: @top, buzzer: @buzzer, touch: @touch, attempt: @attempt }
}

// Whether its scene is just what the steps between have made of an earlier one.
pub spec fn Game.follows_from(self, earlier: Game) -> Bool {
  if earlier.scene().after(@steps - earlier.steps) is some(scene) { identical(@scene(), scene) }
}

// The steps are all one length, so a tortoise takes the same path on any screen.
pub fn Game.advance(edit self, seconds: F64) {
  // The game has no steering of its own. It takes whole steps of the scene, and does nothing else.
  claim @follows_from(old self)

  // It takes as many steps as there's time for, and keeps what's over for the next call.
  spec is_moderate = 0.0 <= seconds <= 100.0 and 0.0 <= old @spare_seconds < step_seconds
  spec time = old @spare_seconds + seconds
  claim if is_moderate {
    0.0 <= @spare_seconds < step_seconds
      and (F64(@steps - old @steps) * step_seconds + @spare_seconds - time).abs() <= 1e-6
  }

  @spare_seconds += seconds
  for taken in 0..take_whole_steps(edit @spare_seconds) {
    invariant @steps == old @steps + taken and @follows_from(old self)

    @step()
  }

  for i, tortoise in @top.tortoises { @looks[i].follow(tortoise, seconds) }
}

// Counts the steps that fit in `seconds`, and leaves what's over.
fn take_whole_steps(edit seconds: F64) -> Size {
  spec is_moderate = 0.0 <= old seconds <= 101.0
  claim if is_moderate {
    0.0 <= seconds < step_seconds
      and (F64(result) * step_seconds + seconds - old seconds).abs() <= 1e-6
  }

  var steps = 0
  while seconds >= step_seconds {
    invariant if is_moderate {
      0.0 <= seconds <= 101.0
        and steps <= 100_000
        and (F64(steps) * step_seconds + seconds - old seconds).abs() <= F64(steps) * 1e-12
    }

    seconds -= step_seconds
    steps += 1
  }

  steps
}

fn Game.step(edit self) {
  claim if (old self).scene().stepped() is some(next) { identical(@scene(), next) }
  claim @steps == old @steps + 1 and identical(@spare_seconds, old @spare_seconds)

  // A hand on the table muffles the buzzer.
  @shake = if edit @touch is :scrubbing(scrub) { scrub.step() } else { @buzzer.step() }
  hand: Hand? = if @touch is :pushing(held) { held } else { none }
  @top.step(@shake, hand)
  @judge()
  for i, length in Length.all { @flexes[i] = @flexes[i].shaken(@shake, length) }
  if @touch is :scrubbing(scrub) { @meter.step(scrub, @shake) }

  @steps += 1
  if @steps % steps_per_sample == 0 {
    for i, tortoise in @top.tortoises { @looks[i].footfalls.record(tortoise) }
  }
}

// The buzzer stops as a puzzle is decided.
fn Game.judge(edit self) {
  if @attempt.outcome != :undecided { return }
  @attempt.step(@top.bodies(), @shake != 0.0)
  if @attempt.outcome != :undecided { @buzzer.is_on = false }
}

pub fn Game.is_asleep(self, index: Int) -> Bool {
  @looks[index].role == :asleep and @attempt.outcome != :woke_sleeper
}

pub fn Game.wakefulness(self, length: Length) -> F64 {
  min(@flexes[Int(length)].wakefulness(), 1.0)
}

pub fn Game.press(edit self, spot: Vector) {
  claim if @top.tortoise_at(spot) is some(index) {
    grip = @top.tortoises[index].body.from_table(spot)
    identical(@touch, :pressing(Press { spot, hand: Hand { tortoise: index, grip, target: spot } }))
  } else {
    identical(@touch, :pressing(Press { spot, hand: none }))
  }

  var press = Press { spot, hand: none }
  if @top.tortoise_at(spot) is some(index) {
    grip = @top.tortoises[index].body.from_table(spot)
    press.hand = Hand { tortoise: index, grip, target: spot }
  }

  @touch = :pressing(press)
}

// The tortoise that a click would be on, if the pointer were let go now.
pub fn Game.pressed_tortoise(self) -> Int? {
  if @touch is :pressing(press) { press.hand?.tortoise } else { none }
}

// Turns a press into a drag, which pushes the tortoise that was pressed, or else scrubs the table.
// Pushing would spoil a puzzle, so there every drag scrubs.
pub fn Game.begin_drag(edit self) {
  claim match old @touch {
    :pressing(press) => if not @stage.is_puzzle() and press.hand is some(hand) {
      identical(@touch, :pushing(hand)) and identical(@buzzer, old @buzzer)
    } else {
      identical(@touch, :scrubbing(Scrub(press.spot))) and not @buzzer.is_on
    }
    else => identical(self, old self)
  }

  :pressing(press) = @touch else return
  if not @stage.is_puzzle() and press.hand is some(hand) {
    @touch = :pushing(hand)
  } else {
    @touch = :scrubbing(Scrub(press.spot))
    @meter = Meter()
    @buzzer.is_on = false
  }
}

pub fn Game.drag_to(edit self, spot: Vector) {
  claim match old @touch {
    :scrubbing(_) => @touch is :scrubbing(scrub) and identical(scrub.pointer, spot)
    :pushing(hand) => identical(@touch, :pushing(Hand { ..hand, target: spot }))
    :pressing(_) | :nothing => identical(@touch, old @touch)
  }

  match edit @touch {
    :scrubbing(scrub) => scrub.pointer = spot
    :pushing(hand) => hand.target = spot
    :pressing(_) | :nothing => {}
  }
}

pub fn Game.end_drag(edit self) {
  claim @touch is :nothing

  @touch = :nothing
}

pub fn Game.needle_hertz(self) -> F64? {
  if @touch is :scrubbing(scrub) { scrub.quick_hertz() } else { none }
}

pub fn Game.scrub_reading(self) -> Reading? {
  if @touch is :scrubbing(_) { @meter.reading } else { none }
}
