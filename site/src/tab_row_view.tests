import test_tabs { BrowserTab, css, role, wait }
import ./helpers { notes_of, open_workshop, puzzles, store_notes }
import ./rules/course { Course }
import ./rules/link { link_to }

with test_tabs

const upright_phone = (390, 800)

// Whether there's an arrow at the row's left end, and at its right.
fn arrows(tab: BrowserTab) -> (Bool, Bool) {
  wait(200ms)
  (tab.is_visible("Earlier tabs"), tab.is_visible("More tabs"))
}

// Whether this is the current tab, with all of it inside the row and clear of the arrows.
fn is_current_in_sight(tab: BrowserTab, title: Str) -> Bool {
  wait(200ms)
  (row, box) = (tab.bounding_box(css(".stages")), tab.bounding_box(role(:tab, title)))
  covers = if tab.count(css(".more")) == 0 { [] } else { tab.bounding_boxes(css(".more")) }

  // A row scrolls by whole pixels.
  (left, right) = (box.x + 1.0, box.x + box.width - 1.0)
  tab.attribute(role(:tab, title), "aria-selected") == "true"
    and row.x <= left
    and right <= row.x + row.width
    and covers.all(it => it.x + it.width <= left or right <= it.x)
}

test "on a phone an arrow shows each way that the row goes on, and leads to My courses" {
  tab = open_workshop(size: upright_phone)
  expect arrows(tab) == (false, true) and is_current_in_sight(tab, "Playpen")
  arrow = tab.bounding_box("More tabs")
  expect arrow.overlaps(tab.bounding_box(css(".stages"))) and arrow.x + arrow.width <= 390.0
  tab.click("More tabs")
  expect arrows(tab) == (true, true)
  tab.click("More tabs")
  expect arrows(tab) == (true, false)
  last = tab.bounding_box(role(:tab, "My courses"))
  expect last.x + last.width <= 390.0 and not tab.overflows_horizontally(css("html"))
  for _ in 0..2 { tab.click("Earlier tabs") }
  expect arrows(tab) == (false, true) and is_current_in_sight(tab, "Playpen")
}

test "a course's link opens on a phone with My courses in sight, whether it's offered or played" {
  is_known = each(false, true)
  tab = open_workshop(
    address: "/#{link_to(Course())}",
    size: upright_phone,
    notes: if is_known { notes_of(courses: [Course()]) } else { none },
  )

  expect tab.is_visible("Flip Mabel over") == is_known
  expect is_current_in_sight(tab, "My courses") and arrows(tab) == (true, false)
}

test "the current tab stays in sight through the arrow keys, new ticks and a narrower window" {
  tab = open_workshop(size: upright_phone)
  tab.focus("Playpen")
  for stage in puzzles {
    tab.press("right")
    expect is_current_in_sight(tab, stage.title)
  }

  store_notes(tab, notes_of(wins: puzzles))
  expect is_current_in_sight(tab, "Dinner for three")
  tab.resize(1280, 800)
  expect arrows(tab) == (false, false)
  tab.resize(320, 700)
  expect is_current_in_sight(tab, "Dinner for three")
}

test "the row can be scrolled by hand, and follows a change of screen without moving the page" {
  tab = open_workshop(
    address: "/#{link_to(Course())}",
    size: upright_phone,
    notes: notes_of(courses: [Course()]),
  )
  tab.resize(390, 400)
  tab.scroll_by(css(".stages"), -1000.0, 0.0)
  expect arrows(tab) == (false, true)
  tab.scroll_by(css("h1"), 0.0, 90.0)
  wait(200ms)
  top = tab.bounding_box(css(".stages")).y
  tab.click("Edit")
  expect is_current_in_sight(tab, "My courses")
  expect top < 0.0 and tab.bounding_box(css(".stages")).y == top
}
