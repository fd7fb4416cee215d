// The game in progress, and the things that a player can do to it.
import ./options
import ./rules/buzzer { Notch, Rhythm }
import ./rules/forecast { pace_of }
import ./rules/game { Game, Replaced }
import ./rules/stages { Stage }
import ./rules/tortoise { Hairdo }
import ./rules/vector { Vector }
import ./saved_work
import ./screens
import ./sound

// A hidden tab gets no frames, and the table waits for it.
const longest_frame_seconds = 0.25

pub var game = opening_game()

// The page opens in motion, unless its visitor has asked for less of that.
fn opening_game() -> Game {
  var playpen = Game(:playpen, notebook: saved_work.notebook)
  playpen.buzzer.is_on = not Window.matches_media("(prefers-reduced-motion: reduce)")
  playpen
}

pub live stage = @game.stage

// The tortoise that's on the bench.
pub var chosen = 0
pub live tortoise = @game.top.tortoises[@chosen]
pub live character = @game.looks[@chosen].character
pub live role = @game.looks[@chosen].role
pub live footfalls = @game.looks[@chosen].footfalls
pub live hairdo = @tortoise.hairdo()
pub live first_hairdo = @stage.layout().entrants[@chosen].hairdo
pub live paces = Rhythm.all.map(rhythm => pace_of(@hairdo, rhythm))
pub live is_flipped = @tortoise.is_flipped

// Every tortoise that can be combed, on the bench or not, wears the hairdo that's saved for it.
tested claim every i, look in @game.looks {
  one = @game.top.tortoises[i]
  not one.is_flipped
    or one.hairdo() == (saved_work.notebook.hairdo(@stage, look.character) else one.hairdo())
}

task run_table {
  run while screens.is_playing

  var last_frame = await Window.next_frame()
  loop {
    now = await Window.next_frame()
    advance(min((now - last_frame) / 1000.0, longest_frame_seconds) * options.speed)
    last_frame = now
  }
}

fn advance(seconds: F64) {
  was_solved = @game.attempt.outcome == :solved
  eaten_before = @game.attempt.eaten_count()
  @game.advance(seconds)
  if @game.attempt.eaten_count() > eaten_before { sound.crunch() }
  if was_solved or @game.attempt.outcome != :solved { return }
  saved_work.note_win(@stage, u32(@game.attempt.ticks()))
}

pub fn enter(next: Stage) {
  @game = Game(next, notebook: saved_work.notebook)
  @chosen = 0
}

// In a puzzle the clock would start again at once, if the buzzer were left on.
pub fn start_over() {
  @game.start_over()
  if @stage.is_puzzle() { @game.buzzer.is_on = false }
}

pub fn toggle_buzzer() { @game.buzzer.is_on = not @game.buzzer.is_on }
pub fn press_rhythm(rhythm: Rhythm) { @game.buzzer.press(rhythm) }

pub fn tune_buzzer(notch: Notch) {
  @game.buzzer.notch = notch
  @game.buzzer.is_on = true
}

pub fn press(spot: Vector) { @game.press(spot) }
pub fn begin_drag() { @game.begin_drag() }
pub fn drag_to(spot: Vector) { @game.drag_to(spot) }
pub fn end_drag() { @game.end_drag() }

pub fn choose(index: Int) { @chosen = index }

pub fn flip(index: Int) {
  choose(index)
  @game.flip(index)
  wear_saved_hairdos()
}

// Another tab may have combed a tortoise since this one read the notebook. Each one that's on its
// back takes the newest hairdo, so that the next stroke builds on that, and doesn't replace it.
pub fn wear_saved_hairdos() {
  hairdos = @game.looks.map(look => saved_work.notebook.hairdo(@stage, look.character))
  for i, newest in hairdos {
    if newest is some(next) { @game.restyle(i, next) }
  }
}

pub fn restyle(next: Hairdo) {
  if not @is_flipped or next == @hairdo { return }
  @game.restyle(@chosen, next)
  saved_work.note_hairdos(@stage, [@character], next)
}

pub fn comb_all_alike() -> List<Replaced> {
  replaced = @game.comb_all_alike(@chosen, saved_work.notebook)
  recombed = replaced.map(it => it.character)
  if not recombed.is_empty() { saved_work.note_hairdos(@stage, recombed, @hairdo) }
  replaced
}
