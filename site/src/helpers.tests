// Ways for a page test to handle the table, and to read back what's drawn on it.
import json
import math { tau }
import test_tabs { BrowserTab, TestColor, becomes_true, css, open_blank_tab, role, wait }
import ./paint/scenery { margin, picture_width }
import ./rules/cast { Character }
import ./rules/course { Course, Name }
import ./rules/cut { Cut }
import ./rules/notebook { Notebook }
import ./rules/piece { Piece, lettuce_at, pot_at, tortoise_at }
import ./rules/plan { Plan }
import ./rules/stages { Stage, built_in }
import ./rules/tortoise { Hairdo, tuft_count }
import ./rules/vector { Vector }

pub const puzzles: List<Stage> = built_in.filter(it => it.is_puzzle())

// Opens the page on a laptop, unless it's given another window. `notes` are saved before it loads,
// and tabs of one `browser` share them. Every frame has to be drawn, so a low rate keeps the tests
// quick.
pub fn open_workshop(
  address: Str = "/",
  size: (Int, Int) = (1280, 800),
  has_touch_screen: Bool = false,
  browser: Str = "tab",
  notes: Text? = none,
  frames_per_second: Int = 5,
) -> BrowserTab {
  tab = open_blank_tab(browser: browser)
  if has_touch_screen { tab.add_touch_screen() }
  tab.resize(size.0, size.1)
  if notes is not none { store_notes(tab, notes) }
  tab.visit(address)
  tab.set_frame_rate(frames_per_second)
  tab
}

// This is spelled out apart from the page's own, since players' work is already saved under it.
const notes_key = "tortoises"

// Writes the saved work's text, or with none erases it, as another tab would.
pub fn store_notes(tab: BrowserTab, notes: Text?, is_heard: Bool = true) {
  tab.store(:local, notes_key, notes, is_heard: is_heard)
}

pub fn stored_notes(tab: BrowserTab) -> Text? { tab.stored(:local, notes_key) }

// The damaged text that a save has set aside.
pub fn unread_notes(tab: BrowserTab) -> Text? { tab.stored(:local, "{notes_key}.unread") }

// Saved work that can't be read, since this hairdo has too few tufts.
pub const damaged_notes =
  `{"hairdos":{"playpen/mabel":[{"slant":10}]},"best_steps":{"first_steps":2400}}`

// Whether the page says that it can't read what's saved, in sight and to a screen reader.
pub fn is_warning(tab: BrowserTab) -> Bool {
  tab.texts(role(:alert))
    .has("Your saved hairdos, courses and best times can't be read, but you can still play.")
}

// Converts a spot on the table to pixels in its canvas.
pub fn table_pixel(tab: BrowserTab, x: F64, y: F64) -> (F64, F64) {
  scale = tab.bounding_box(css("#table")).width / picture_width
  ((x + margin) * scale, (y + margin) * scale)
}

pub fn color_on_table(tab: BrowserTab, x: F64, y: F64) -> TestColor {
  (across, down) = table_pixel(tab, x, y)
  tab.color_at(css("#table"), across, down)
}

pub fn hue_of(color: TestColor) -> Int {
  (r, g, b) = (F64(color.r), F64(color.g), F64(color.b))
  angle = (3.0.sqrt() * (g - b)).atan2(2.0 * r - g - b)
  angle.to_degrees().floor_mod(360.0).to_int_clamped(0, 360)
}

// Whose shell is drawn at a spot on the table, going by its color.
pub fn shell_at(tab: BrowserTab, x: F64, y: F64) -> Character? {
  color = color_on_table(tab, x, y)
  if color.a < 255 { return none }
  Character.all.first_where(character => (character.hue - hue_of(color)).abs() <= 5)
}

// The sentence under the dial.
pub fn report(tab: BrowserTab) -> Text { tab.texts(css(".report")).join("") }

// What the bench says its tortoise does at each rhythm, and a puzzle's lettuces and clock.
pub fn forecast(tab: BrowserTab) -> List<Text> { tab.texts(css(".forecast dd")) }
pub fn score(tab: BrowserTab) -> Text { tab.texts(css(".score")).join("") }

// The puzzles whose tabs are ticked.
pub fn ticked(tab: BrowserTab) -> List<Text> { tab.texts(css("[role=tab]:has(.solved)")) }

pub fn point_on_table(tab: BrowserTab, x: F64, y: F64) {
  (across, down) = table_pixel(tab, x, y)
  tab.point_at(css("#table"), across, down)
}

// A stroke slows down toward each end, or keeps one speed and turns at a jerk.
pub type Turning = smooth | jerky

// Scrubs from side to side along the bare foot of the table, and leaves the button down.
pub fn scrub(
  tab: BrowserTab,
  hertz: F64,
  stroke: F64,
  time: Duration,
  turning: Turning = :smooth,
  moves_per_second: Int = 25,
) {
  (left, y) = table_pixel(tab, 100.0, 560.0)
  width = table_pixel(tab, 100.0 + stroke, 560.0).0 - left
  for move in 0..=time.ms() * moves_per_second / 1000 {
    cycles = hertz * F64(move) / F64(moves_per_second)
    share = match turning {
      :smooth => (1.0 - (tau * cycles).cos()) / 2.0
      :jerky => 2.0 * (cycles - cycles.round()).abs()
    }

    tab.point_at(css("#table"), left + width * share, y)
    if move == 0 { tab.pointer_down() }
    wait(1s / moves_per_second)
  }
}

// Opens the page, and stops the buzzer before anyone has moved.
pub fn open_still_workshop() -> BrowserTab {
  tab = open_workshop()
  tab.click("Buzzer")
  tab
}

// Converts a spot on the belly, with x toward the nose and y toward the tortoise's right, to pixels
// in the close-up. That's 130 units wide, and shows the tortoise from below with its nose up.
pub fn belly_pixel(tab: BrowserTab, x: F64, y: F64) -> (F64, F64) {
  scale = tab.bounding_box(css("#belly")).width / 130.0
  ((65.0 - y) * scale, (66.0 - x) * scale)
}

pub fn color_on_belly(tab: BrowserTab, x: F64, y: F64) -> TestColor {
  (across, down) = belly_pixel(tab, x, y)
  tab.color_at(css("#belly"), across, down)
}

pub fn click_on_table(tab: BrowserTab, x: F64, y: F64) {
  point_on_table(tab, x, y)
  tab.pointer_down()
  tab.pointer_up()
}

pub fn point_on_belly(tab: BrowserTab, x: F64, y: F64) {
  (across, down) = belly_pixel(tab, x, y)
  tab.point_at(css(".close-up"), across, down)
}

// Drags the tool in hand through these spots on the belly.
pub fn stroke_belly(tab: BrowserTab, path: [(F64, F64)]) {
  for i, (x, y) in path {
    point_on_belly(tab, x, y)
    if i == 0 { tab.pointer_down() }
  }

  tab.pointer_up()
}

// Combs all twelve tufts in three strokes, toward a bearing that's clockwise from the nose.
pub fn comb_belly(tab: BrowserTab, bearing: F64) {
  way = Vector.toward(bearing.to_radians())
  for side in [-21.0, 0.0, 21.0] {
    ends = [-42.0, 42.0].map(along => Vector { x: along, y: side }.turned(way))
    stroke_belly(tab, ends.map(end => (end.x, end.y)))
  }
}

pub fn tuft_label(tab: BrowserTab, number: Int) -> Text {
  tab.attribute(css(".marker:nth-child({number}) .tuft"), "aria-label") else panic("no such tuft")
}

pub fn all_tufts(cut: Cut) -> Hairdo { List.filled(tuft_count, cut) }

// All twelve tufts long, and 40° to the tail.
pub fn combed_straight() -> Hairdo { all_tufts(Cut { slant: 40 }) }

pub fn course_of(pieces: [Piece], name: Name = "My course") -> Course {
  Course { name, plan: Plan.of(pieces) catch fault { panic("these pieces break a rule") } }
}

// A hairdo that's saved for one tortoise, in one stage or course.
pub type Combing = (Stage, Character, Hairdo)

// A course's combing goes by its id alone, so any layout will do here.
pub fn mabel_in_course(id: Str, hairdo: Hairdo) -> Combing {
  (:course(id, Course()), :mabel, hairdo)
}

pub const straight_mabel: Combing = mabel_in_course("0", combed_straight())

// The text of saved work that has just these. The courses' ids are "0", "1" and so on, and each win
// took five seconds.
pub fn notes_of(courses: [Course] = [], combings: [Combing] = [], wins: [Stage] = []) -> Text {
  var notebook = Notebook()
  for i, course in courses { notebook.add_course("{i}", course) }
  for (stage, character, hairdo) in combings { notebook.note_hairdo(stage, character, hairdo) }
  for stage in wins { notebook.note_win(stage, 2400) }
  json.encode(notebook)
}

pub fn open_course_list(courses: [Course] = [], combings: [Combing] = []) -> BrowserTab {
  tab = open_workshop()
  if not courses.is_empty() {
    store_notes(tab, notes_of(courses: courses, combings: combings))
  }

  tab.click(role(:tab, "My courses"))
  tab
}

pub fn saved_notebook(tab: BrowserTab) -> Notebook {
  json.try_decode<Notebook>(stored_notes(tab) else "\{}") else panic("it's damaged")
}

// Goes to the list, and reads each course's name and best time.
pub fn listed(tab: BrowserTab) -> List<Text> {
  tab.click(role(:tab, "My courses"))
  (names, bests) = (tab.texts(css("td .name")), tab.texts(css("td .best")))
  List.filled_by(names.size, i => "{names[i]}: {bests[i]}")
}

// Flips Mabel, checks that her tufts are upright, combs them straight and sets her down.
pub fn comb_fresh_mabel(tab: BrowserTab) {
  tab.click("Flip Mabel over")
  expect tab.is_disabled("Fresh tufts")
  for y in [-29.0, -10.0, 10.0, 29.0] { stroke_belly(tab, [(42.0, y), (-42.0, y)]) }
  tab.click("Set Mabel down")
}

// Plays a rhythm until there's a result, and reads the card.
pub fn result_of(tab: BrowserTab, rhythm: Str) -> Text {
  tab.click(rhythm)
  expect becomes_true(10s, () => tab.count(css(".card")) == 1)
  tab.texts(css(".card h2, .card p"))[..2].join(" ")
}

// As many pieces as a course can have, with everyone on loan in this hairdo.
pub fn fullest_pieces(hairdo: Hairdo) -> List<Piece> {
  cast =
    Character.all.map(who => tortoise_at(who, 100 + 150 * Int(who), 100, part: :on_loan(hairdo)))
  pots = List.filled_by(20, i => pot_at(48 + 96 * (i % 10), 250 + 100 * (i / 10), 30))
  cast + pots + List.filled_by(10, i => lettuce_at(48 + 96 * i, 520))
}

// Pots so large and so many that no other tortoise fits between them.
pub fn crowded_pieces() -> List<Piece> {
  pots = List.filled_by(18, i => pot_at(80 + 160 * (i % 6), 110 + 190 * (i / 6), 80))
  pots.filter(it => (it.x, it.y) != (80, 110))
    + [tortoise_at(:mabel, 80, 110), lettuce_at(160, 205)]
}

pub fn open_editor(course: Course = Course(), combings: [Combing] = []) -> BrowserTab {
  tab = open_course_list(courses: [course], combings: combings)
  tab.click("Edit {course.name}")
  tab
}

pub fn enter_text(tab: BrowserTab, field: Str, text: Str) {
  tab.type(field, text)
  tab.press("enter")
}

// Types a place for the chosen piece.
pub fn place_at(tab: BrowserTab, x: Int, y: Int) {
  tab.type("X", "{x}")
  enter_text(tab, "Y", "{y}")
}

// The editor's list of pieces, its chosen piece's numbers, and why it has refused a change.
pub fn pieces_shown(tab: BrowserTab) -> List<Text> { tab.texts(css("option")) }
pub fn place_shown(tab: BrowserTab) -> Text { "{tab.value("X")}, {tab.value("Y")}" }
pub fn refusal(tab: BrowserTab) -> Text { tab.texts(css(".refusal")).join("") }
