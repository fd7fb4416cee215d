// Getting about by touch, in windows of any shape.
import test_tabs { BoundingBox, BrowserTab, becomes_true, css, role, wait }
import ./helpers {
  belly_pixel, notes_of, open_workshop, pieces_shown, saved_notebook, score, store_notes,
}
import ./rules/course { Course }
import ./rules/link { link_to }

with test_tabs

data Phone { tab: BrowserTab, width: F64, height: F64 }

fn Phone.new(width: Int, height: Int) -> Phone {
  tab = open_workshop(size: (width, height), has_touch_screen: true)
  Phone { tab, width: F64(width), height: F64(height) }
}

fn around(tab: BrowserTab, targets: [Text]) -> BoundingBox {
  boxes = targets.map(target => tab.bounding_box(target))
  (x, y) = (boxes.map(it => it.x).min() else 0.0, boxes.map(it => it.y).min() else 0.0)
  right = boxes.map(it => it.x + it.width).max() else x
  bottom = boxes.map(it => it.y + it.height).max() else y
  BoundingBox { x, y, width: right - x, height: bottom - y }
}

// A page scrolls by whole pixels.
fn Phone.shows(self, targets: [Text]) -> Bool {
  box = around(@tab, targets)
  box.x >= 0.0
    and box.x + box.width <= @width
    and box.y > -1.0
    and box.y + box.height < @height + 1.0
}

fn Phone.scrolled(self) -> F64 { -@tab.bounding_box(css("html")).y }

// Slides a finger up the screen from a place on it, or down if `distance` is negative.
fn Phone.swipe(self, x: F64, y: F64, distance: F64) {
  top = @scrolled()
  @tab.finger_down(css("html"), x, top + y)
  @tab.finger_move(css("html"), x, top + y - distance)
  @tab.finger_up()
}

// Swipes by the left edge until all of these are in sight.
fn Phone.swipe_to(self, targets: [Text]) {
  for _ in 0..12 {
    if @shows(targets) { return }
    box = around(@tab, targets)
    off_center = box.y + (box.height - @height) / 2.0

    // A finger goes 15 pixels before the page begins to follow it.
    distance = min(off_center.abs() + 15.0, 0.7 * @height)
    if off_center > 0.0 {
      @swipe(22.0, 0.85 * @height, distance)
    } else {
      @swipe(22.0, 0.15 * @height, -distance)
    }
  }

  expect @shows(targets)
}

// The page drops a tap that comes within half a second of another, on what has taken that one's
// place.
fn Phone.reach(self, target: Text) {
  @swipe_to([target])
  wait(600ms)
  @tab.tap(target)
}

const table_and_pads: List<Text> = [css("#table"), "Slow", "Brisk", "Frantic"]
const table_and_heading: List<Text> = [css("#table"), "Play", "Undo"]

test "on a phone held sideways, a new course can be edited and played with taps and swipes" {
  (width, height) = each((844, 390), (667, 375), (568, 320), (960, 600))
  phone = Phone(width, height)
  tab = phone.tab
  wait(400ms)
  if tab.is_visible("More tabs") { phone.reach("More tabs") }
  for target in [role(:tab, "My courses"), "New course"] { phone.reach(target) }
  expect phone.shows(table_and_heading)
  phone.reach("Add a pot")
  expect pieces_shown(tab).size == 3
  phone.reach("Undo")
  expect saved_notebook(tab).courses.values().map(it => it.course) == [Course()]
  phone.reach("Play")
  phone.swipe_to(table_and_pads)
  expect score(tab) == "0 of 1 · 0.0 s"
}

test "on a phone held sideways, First steps is combed and won with the whole table in sight" {
  set_time_limit(120s)
  phone = Phone(844, 390)
  tab = phone.tab
  for label in ["First steps", "Flip Mabel over"] { phone.reach(label) }
  phone.swipe_to([css("#belly")])
  for side in [-29.0, -10.0, 10.0, 29.0] {
    (from, to) = (belly_pixel(tab, 42.0, side), belly_pixel(tab, -42.0, side))
    tab.finger_down(css(".close-up"), from.0, from.1)
    tab.finger_move(css(".close-up"), to.0, to.1)
    tab.finger_up()
  }

  phone.reach("Set Mabel down")
  phone.swipe_to(table_and_pads)
  expect score(tab) == "0 of 1 · 0.0 s"
  tab.tap("Slow")
  expect becomes_true(10s, () => tab.is_visible("All eaten in 6.5 s."))
  expect saved_notebook(tab).best(:first_steps) == 3165
    and phone.shows(["Try again", "Next puzzle"])
  tab.tap("Next puzzle")
  expect score(tab) == "0 of 3 · 0.0 s"
}

// Whether a span of 44 pixels, between `from` and `to`, is clear of all of these.
fn has_gap(spans: [(F64, F64)], from: F64, to: F64) -> Bool {
  starts = spans.map(it => max(it.1, from)) + [from]
  starts.any(at => at + 44.0 <= to and spans.all(it => it.1 <= at or at + 44.0 <= it.0))
}

// Whether, wherever the page is scrolled to, a strip down or across the whole window is clear of
// everything that takes a swipe for itself.
fn Phone.always_has_strip(self) -> Bool {
  page = @tab.bounding_box(css("html"))
  takers = @tab.bounding_boxes(css(".table, .plan, .grooming, input[type=range], #table"))
  for scrolled in 0..=(page.height - @height).to_int_clamped(0, 9999) {
    top = page.y + F64(scrolled)
    in_sight = takers.filter(it => it.y + it.height > top and it.y < top + @height)
    is_one_down = has_gap(in_sight.map(it => (it.x, it.x + it.width)), 0.0, @width)
    is_one_across = has_gap(in_sight.map(it => (it.y, it.y + it.height)), top, top + @height)
    if not is_one_down and not is_one_across { return false }
  }

  true
}

type Sight = playpen | combing | course | editing | offered

test "in any window, the table fits with its buttons, and there's always a strip to swipe on" {
  set_time_limit(240s)
  sight = each(Sight.all)
  tab = open_workshop(has_touch_screen: true)
  steps: List<Text> = match sight {
    :playpen | :offered => []
    :combing => ["Dinner for three", "Flip Mabel over"]
    :course => [role(:tab, "My courses"), "New course", "Play"]
    :editing => [role(:tab, "My courses"), "New course"]
  }

  for target in steps { tab.click(target) }
  if sight == :offered { tab.visit("/#{link_to(Course())}") }
  together = match sight {
    :playpen | :combing | :course => table_and_pads
    :editing => table_and_heading
    :offered => [css("#table")]
  }

  for width in [320, 360, 420, 480, 568, 700, 701, 844, 980, 981, 1060, 1100, 1400] {
    for height in [320, 350, 390, 450, 520, 600, 640, 760] {
      tab.resize(width, height)
      phone = Phone { tab, width: F64(width), height: F64(height) }
      size = "{width} × {height}"
      expect (size, around(tab, together).height <= phone.height) == (size, true)
      expect (size, tab.overflows_horizontally(css("html"))) == (size, false)
      expect (size, phone.always_has_strip()) == (size, true)
    }
  }
}

test "on upright phones and laptops, the table takes all the room that it always has" {
  tab = open_workshop(has_touch_screen: true)
  tab.click("First steps")
  for (width, height, table_width) in [
    (320, 568, 300), (390, 844, 370), (768, 1024, 748), (1280, 600, 620), (1366, 680, 708),
    (1920, 1080, 1323),
  ] {
    tab.resize(width, height)
    expect tab.bounding_box(css("#table")).width.is_near(F64(table_width), 0.5)
  }
}

test "sideways, the editor opens in sight from a scrolled page, and a dialog's foot can be reached" {
  phone = Phone(568, 320)
  tab = phone.tab
  store_notes(tab, notes_of(courses: List.filled_by(9, i => Course { ..Course(), name: "{i}" })))

  tab.click(role(:tab, "My courses"))
  phone.reach("Edit 8")
  expect phone.shows(table_and_heading)
  for label in ["Turn left", "Play", "Edit"] { phone.reach(label) }
  expect phone.shows(table_and_heading)
  phone.reach("How it works")
  for _ in 0..6 {
    tab.finger_down(css(".help"), 250.0, 270.0)
    tab.finger_move(css(".help"), 250.0, 10.0)
    tab.finger_up()
  }

  expect phone.shows(["Back to the tortoises"])
}
