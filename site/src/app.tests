import test_tabs { css, role, wait }
import ./helpers {
  belly_pixel, damaged_notes, is_warning, notes_of, open_still_workshop, open_workshop,
  point_on_belly, puzzles, shell_at, store_notes, stroke_belly, table_pixel, tuft_label,
}

with test_tabs

test "the page opens with the tortoises on the move" {
  tab = open_workshop()
  expect shell_at(tab, 615.0, 300.0) == :mabel
  wait(4s)
  expect shell_at(tab, 615.0, 320.0) is none
  expect shell_at(tab, 785.0, 305.0) == :mabel
}

test "the page fits a phone, with the tools out" {
  tab = open_workshop()
  tab.resize(360, 740)
  tab.click("Flip Mabel over")
  expect not tab.overflows_horizontally(css("html"))
}

test "the table, the buzzer and the bench are all in sight on a laptop" {
  tab = open_workshop()
  tab.resize(1366, 680)
  tab.click("Flip Mabel over")
  for part in [css(".buzzer"), css(".bench")] {
    box = tab.bounding_box(part)
    expect box.y + box.height <= 680.0
  }
}

test "My courses is in sight on a laptop, with all six puzzles ticked" {
  tab = open_workshop()
  tab.resize(each(1000, 1241, 1366, 1401), 680)
  store_notes(tab, notes_of(wins: puzzles))
  expect tab.count(css(".solved")) == 6 and not tab.overflows_horizontally(css(".stages"))
}

test "the warning is in sight and covers nothing, and the belly doesn't jump as a stroke ends it" {
  (width, height) = each((1366, 680), (1280, 800), (360, 740))
  tab = open_workshop()
  tab.resize(width, height)
  store_notes(tab, damaged_notes)
  tab.reload()
  expect is_warning(tab) and not tab.overflows_horizontally(css("html"))
  warning = tab.bounding_box(role(:alert))
  expect warning.y >= 0.0 and warning.y + warning.height <= F64(height)
  expect not tab.bounding_boxes(css("canvas, button, input")).any(box => box.overlaps(warning))

  tab.click("Flip Mabel over")
  for box in tab.bounding_boxes(css(".buzzer, .bench")) {
    expect width == 360 or box.y + box.height <= F64(height)
  }

  point_on_belly(tab, 42.0, 0.0)
  before = tab.bounding_boxes(css("html, #table, #belly"))
  stroke_belly(tab, [(42.0, 0.0), (11.0, 0.0), (-42.0, 0.0)])
  expect not is_warning(tab) and tab.bounding_boxes(css("html, #table, #belly")) == before
}

type Surface = tabletop | belly
type Mishap = other_rests | other_slides | other_taps | canceled | window_left

test "on the table and the belly alike, a drag lasts as long as its own finger's touch" {
  (surface, mishap) = (each(Surface.all), each(Mishap.all))
  tab = open_still_workshop()
  for label in ["Flip Mabel over", "Fresh tufts"] { tab.click(label) }
  (target, path) = match surface {
    :tabletop => (css("#table"), [615.0, 640.0, 800.0].map(x => table_pixel(tab, x, 300.0)))
    :belly => (css(".close-up"), [55.0, 45.0, -45.0].map(x => belly_pixel(tab, x, 0.0)))
  }

  tab.finger_down(target, path[0].0, path[0].1)
  tab.finger_move(target, path[1].0, path[1].1)
  is_by_other = mishap is :other_rests | :other_slides | :other_taps
  if is_by_other { tab.finger_down(target, 20.0, 20.0, finger: 2) }
  match mishap {
    :other_rests => {}
    :other_slides => tab.finger_move(target, 60.0, 20.0, finger: 2)
    :other_taps => tab.finger_up(finger: 2)
    :canceled => tab.cancel_touch()
    :window_left => {
      tab.hide()
      tab.show()
    }
  }

  if mishap == :canceled {
    tab.point_at(target, path[2].0, path[2].1)
  } else {
    tab.finger_move(target, path[2].0, path[2].1)
  }

  wait(1s)
  has_gone_on = match surface {
    :tabletop => shell_at(tab, 800.0, 341.5) == :mabel
    :belly => tuft_label(tab, 7) == "Tuft 7: long, 40° to the tail"
  }

  expect has_gone_on == is_by_other
}

test "nothing that a visitor does at random breaks the page" {
  set_time_limit(120s)
  open_workshop().run_random_steps(60)
}
