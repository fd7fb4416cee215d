// Getting about by touch, in windows of any shape.
import test_tabs { BoundingBox, BrowserTab, becomes_true, css, open_blank_tab, role, wait }
import ./helpers { belly_pixel, pieces_shown, saved_notebook, score }

with test_tabs

data Phone { tab: BrowserTab, width: F64, height: F64 }

fn open_phone(width: Int, height: Int) -> Phone {
  tab = open_blank_tab()
  tab.add_touch_screen()
  tab.resize(width, height)
  tab.visit("/")
  tab.set_frame_rate(5)
  Phone { tab, width: F64(width), height: F64(height) }
}

fn around(tab: BrowserTab, targets: [Text]) -> BoundingBox {
  boxes = targets.map(target => tab.bounding_box(target))
  (x, y) = (boxes.map(it => it.x).min() else 0.0, boxes.map(it => it.y).min() else 0.0)
  right = boxes.map(it => it.x + it.width).max() else x
  bottom = boxes.map(it => it.y + it.height).max() else y
  BoundingBox { x, y, width: right - x, height: bottom - y }
}

// A page scrolls by whole pixels.
fn Phone.shows(self, targets: [Text]) -> Bool {
  box = around(@tab, targets)
  box.x >= 0.0
    and box.x + box.width <= @width
    and box.y > -1.0
    and box.y + box.height < @height + 1.0
}

fn Phone.scrolled(self) -> F64 { -@tab.bounding_box(css("html")).y }

// Slides a finger up the screen from a place on it, or down if `distance` is negative.
fn Phone.swipe(self, x: F64, y: F64, distance: F64) {
  top = @scrolled()
  @tab.finger_down(css("html"), x, top + y)
  @tab.finger_move(css("html"), x, top + y - distance)
  @tab.finger_up()
}

// Swipes by the left edge until all of these are in sight.
fn Phone.swipe_to(self, targets: [Text]) {
  for _ in 0..12 {
    if @shows(targets) { return }
    box = around(@tab, targets)
    off_center = box.y + (box.height - @height) / 2.0

    // A finger goes 15 pixels before the page begins to follow it.
    distance = min(off_center.abs() + 15.0, 0.7 * @height)
    if off_center > 0.0 {
      @swipe(22.0, 0.85 * @height, distance)
    } else {
      @swipe(22.0, 0.15 * @height, -distance)
    }
  }

  expect @shows(targets)
}

fn Phone.reach(self, target: Text) {
  @swipe_to([target])
  @tab.tap(target)
}

const table_and_pads: List<Text> = [css("#table"), "Slow", "Brisk", "Frantic"]
const table_and_heading: List<Text> = [css("#table"), "Play", "Undo"]

test "on a phone held sideways, a new course can be edited and played with taps and swipes" {
  set_time_limit(120s)
  (width, height) = each((844, 390), (667, 375), (568, 320), (960, 600))
  phone = open_phone(width, height)
  tab = phone.tab
  if becomes_true(400ms, () => tab.is_visible("More tabs")) { phone.reach("More tabs") }
  for target in [role(:tab, "My courses"), "New course"] { phone.reach(target) }
  expect phone.shows(table_and_heading)
  phone.reach("Add a pot")
  expect pieces_shown(tab).size == 3
  phone.reach("Undo")
  expect pieces_shown(tab) == ["Mabel at 260, 300", "Lettuce at 680, 300"]
  phone.reach("Play")
  phone.swipe_to(table_and_pads)
  expect score(tab) == "0 of 1 · 0.0 s"
}

test "on a phone held sideways, First steps is combed and won with the whole table in sight" {
  set_time_limit(120s)
  phone = open_phone(844, 390)
  tab = phone.tab
  for label in ["First steps", "Flip Mabel over"] { phone.reach(label) }
  phone.swipe_to([css("#belly")])
  for side in [-29.0, -10.0, 10.0, 29.0] {
    (from, to) = (belly_pixel(tab, 42.0, side), belly_pixel(tab, -42.0, side))
    tab.finger_down(css(".close-up"), from.0, from.1)
    tab.finger_move(css(".close-up"), to.0, to.1)
    tab.finger_up()
  }

  phone.reach("Set Mabel down")
  phone.swipe_to(table_and_pads)
  expect score(tab) == "0 of 1 · 0.0 s"
  tab.tap("Slow")
  expect becomes_true(10s, () => tab.is_visible("All eaten in 6.5 s."))
  expect saved_notebook(tab).best(:first_steps) == 3165
    and phone.shows(["Try again", "Next puzzle"])
  tab.tap("Next puzzle")
  expect score(tab) == "0 of 3 · 0.0 s"
}
