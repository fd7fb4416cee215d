// Tells what a scrub does to each length of tuft, by trying it on a spare tortoise. Its rhythm
// alone doesn't say, since a small scrub shakes gently, and a large one jolts every tuft as it
// turns.
import ./body { Body, Shove, table_height, table_width }
import ./cut { Cut, Length }
import ./flex { step_seconds }
import ./scrub { Scrub }
import ./tortoise { tuft_count }
import ./tuft { Tuft }
import ./vector { Vector }

// Tufts count as that awake from the pace `rise`, in units a second, and until they're slower than
// `fall`. The gap keeps a pace that's on the edge from flickering.
pub table Stirring | rise: F64 | fall: F64 {
  asleep           | 0.0       | 0.0
  faint            | 0.4       | 0.05
  wide_awake       | 25.0      | 18.0
}

// A spell ends with the first whole cycle that makes it this long.
const shortest_spell_seconds = 0.75

// An earlier turn may only be the scrub setting off.
const setting_off_seconds = 0.25

// However quick a scrub was, it hasn't stalled until a stroke lasts this long.
const shortest_stall_seconds = 0.6

// A scrub is steady while its rhythm and its width vary by less than these shares.
const rhythm_slack = 0.1
const width_slack = 0.15

// A steady scrub's latest spells are kept, which is ten seconds or more. The first few of them may
// have some of what came before, and the last few give its rhythm.
const most_spells = 14
const settling_spells = 2
const timed_spells = 4

// The pointer is only reported once a frame, so a turn may be noticed this late.
const frame_seconds = 0.04

// What a steady scrub is doing, with a stirring for each length.
pub data Reading { hertz: F64, stirrings: List<Stirring> }

const middle = Vector { x: table_width, y: table_height } / 2.0

// A walker is put back in the middle once it's this far off, before the fence can stop its shell.
const walker_range = 400.0

// A tortoise that's combed straight, on a table of its own. Its tufts would all do the same, so one
// stands for them all.
data Walker { body: Body, tuft: Tuft }

fn Walker.new(length: Length) -> Walker {
  body = Body(middle, 0.0)
  Walker { body, tuft: Tuft(Vector {}, Cut { length, slant: 40 }, body) }
}

// Returns how far its tips have gone. Unlike its shell, they stay put while it only rocks. Being
// put back drags them, so that step doesn't count.
fn Walker.step(edit self, shake: F64) -> F64 {
  is_near_fence = (@body.center.x - middle.x).abs() > walker_range
  if is_near_fence { @body = Body(middle, 0.0) }
  before = @tuft.tip.x

  // Twelve tufts that press alike each bear a twelfth of the weight, which is 1, however hard they
  // press. As they all draw back the tortoise hops, and each bears only its own pressure.
  down = min(@tuft.pressure(), 1.0)
  @tuft.step(@body, down, shake)
  @body = @body.shoved(Shove { force: @tuft.shove.force * F64(tuft_count) })
  if is_near_fence { 0.0 } else { @tuft.tip.x - before }
}

// Some whole cycles of a scrub, from one turn to another. `travel` is how far the pointer went, and
// `walks` has how far each walker did.
data Spell { seconds: F64 = 0.0, strokes: Int = 0, travel: F64 = 0.0, walks: [F64; 3] = [0.0; 3] }

fn Spell.hertz(self) -> F64 { F64(@strokes) / 2.0 / @seconds }
fn Spell.width(self) -> F64 { @travel / F64(@strokes) }
fn Spell.pace(self, length: Length) -> F64 { @walks[Int(length)].abs() / @seconds }

// Frames cut the corners off a quick scrub, so its width varies more.
fn Spell.is_like(self, other: Spell) -> Bool {
  (@hertz() / other.hertz()).is_near(1.0, rhythm_slack)
    and (@width() / other.width()).is_near(1.0, max(width_slack, @hertz() * frame_seconds))
}

// Follows one scrub from its beginning. Its reading changes only as a spell ends, or the scrub
// stalls.
pub type Meter {
  pub readonly reading: Reading? = none,
  // These set off from rest with each scrub, so that nothing before it counts.
  walkers: List<Walker> = Length.all.map(length => Walker(length)),
  seconds: F64 = 0.0,
  pointer: Vector = Vector {},
  spell: Spell? = none,
  // The spells before that, for as long as the scrub has been steady.
  steady: List<Spell> = [],
}

pub fn Meter.new() -> Meter { Meter {} }

// `shake` is what the scrub has just given the table.
pub fn Meter.step(edit self, scrub: Scrub, shake: F64) {
  @seconds += step_seconds
  for i, edit walker in @walkers {
    walk = walker.step(shake)
    if edit @spell is some(spell) { spell.walks[i] += walk }
  }

  if edit @spell is some(spell) {
    spell.seconds += step_seconds
    spell.travel += (scrub.pointer - @pointer).length()
  }

  @pointer = scrub.pointer
  if has_stalled(scrub) { (@reading, @spell, @steady) = (none, none, []) }
  if scrub.has_just_turned() and @seconds > setting_off_seconds { @turn() }
}

// Unlike the needle, this allows a stroke of any length, up to twice that of the one before.
fn has_stalled(scrub: Scrub) -> Bool {
  scrub.stroke_seconds > max(shortest_stall_seconds, 2.0 * scrub.earlier_seconds.0)
}

fn Meter.turn(edit self) {
  var spell = @spell else {
    @spell = Spell {}
    return
  }

  spell.strokes += 1
  if spell.strokes % 2 == 0 and spell.seconds >= shortest_spell_seconds {
    @read(spell)
    spell = Spell {}
  }

  @spell = spell
}

fn Meter.read(edit self, spell: Spell) {
  if @steady.first() is some(first) and not spell.is_like(first) { @steady.clear() }
  if @steady.size == most_spells { _ = @steady.remove(0) }
  @steady.push(spell)
  @reading = Reading {
    hertz: steady_hertz(@steady, @reading?.hertz),
    stirrings: Length.all.map(
      length => stirring_in(@steady, length, @reading?.stirrings[Int(length)] else :asleep)
    ),
  }
}

// To the nearest tenth. The last figure stands while it may still be right.
fn steady_hertz(spells: [Spell], last: F64?) -> F64 {
  timed = spells[max(spells.size - timed_spells, 0)..]
  seconds = timed.sum(it => it.seconds)
  hertz = F64(timed.sum(it => it.strokes)) / 2.0 / seconds
  doubt = 0.05 + hertz * frame_seconds / seconds
  if last is some(shown) and shown.is_near(hertz, doubt) { shown } else { hertz.round_to(1) }
}

// A faint walk comes in fits and starts, so this goes by the best spell since the tufts settled.
fn stirring_in(spells: [Spell], length: Length, last: Stirring) -> Stirring {
  settled = spells[min(settling_spells, spells.size - 1)..]
  Stirring.all.last_where(it => {
    least = if Int(it) <= Int(last) { it.fall } else { it.rise }
    settled.any(spell => spell.pace(length) >= least)
  }) else :asleep
}
