import test_tabs { BrowserTab, css, wait }
import ./helpers {
  all_tufts, color_on_belly, hue_of, notes_of, open_still_workshop, point_on_belly, shell_at,
  store_notes, stroke_belly, tuft_label,
}

with test_tabs

fn open_with_fresh_tufts() -> BrowserTab {
  tab = open_still_workshop()
  tab.click("Flip Mabel over")
  tab.click("Fresh tufts")
  tab
}

test "tufts that are combed toward her nose walk Mabel backward" {
  tab = open_with_fresh_tufts()
  stroke_belly(tab, [(-42.0, 0.0), (0.0, 0.0), (42.0, 0.0)])
  expect tuft_label(tab, 1) == "Tuft 1: long, 40° to the nose"
  expect tuft_label(tab, 9) == "Tuft 9: long, upright"
  tab.click("Set Mabel down")
  tab.click("Slow")
  wait(3s)
  expect shell_at(tab, 490.0, 300.0) == :mabel and shell_at(tab, 615.0, 300.0) is none
}

test "the bristles are drawn the way that they were combed, in the color of their length" {
  tab = open_with_fresh_tufts()
  stroke_belly(tab, [(11.0, 25.0), (11.0, 45.0)])
  wait(200ms)
  expect tuft_label(tab, 10) == "Tuft 10: long, 40° to the right"
  expect hue_of(color_on_belly(tab, 11.0, 34.0)) < 25
  expect color_on_belly(tab, 11.0, 24.0).b > 240
  tab.click("Trim")
  stroke_belly(tab, [(11.0, 29.0)])
  wait(200ms)
  expect 170 < hue_of(color_on_belly(tab, 11.0, 34.0)) < 185
}

test "the scissors snip once for each press, and Regrow puts it all back" {
  tab = open_with_fresh_tufts()
  tab.click("Trim")
  stroke_belly(tab, [(10.0, 10.0), (12.0, 10.0), (9.0, 11.0)])
  expect tuft_label(tab, 2) == "Tuft 2: medium, upright"
  stroke_belly(tab, [(10.0, 10.0)])
  expect tuft_label(tab, 2) == "Tuft 2: short, upright"
  tab.click("Regrow")
  stroke_belly(tab, [(10.0, 10.0)])
  expect tab.is_disabled("Fresh tufts")
}

test "Undo takes back a whole stroke, and each tortoise has its own history" {
  tab = open_with_fresh_tufts()
  tab.type("Slant 40°", "15")
  stroke_belly(tab, [(42.0, 0.0), (0.0, 0.0), (-42.0, 0.0)])
  expect tuft_label(tab, 8) == "Tuft 8: long, 15° to the tail"
  tab.click("Pip")
  tab.click("Flip Pip over")
  expect tab.is_disabled("Undo")
  tab.click("Mabel")
  tab.click("Undo")
  expect tab.is_disabled("Fresh tufts")
  tab.click("Undo")
  expect tuft_label(tab, 1) == "Tuft 1: long, 40° to the tail" and tab.is_disabled("Undo")
}

test "the rest of a stroke can be undone, after an Undo in the middle of it" {
  tab = open_with_fresh_tufts()
  stroke_belly(tab, [(11.0, 25.0), (11.0, 45.0)])
  point_on_belly(tab, 45.0, 0.0)
  tab.pointer_down()
  point_on_belly(tab, 25.0, 0.0)
  tab.press("ctrl+z")
  point_on_belly(tab, -45.0, 0.0)
  tab.pointer_up()
  tab.click("Undo")
  expect tuft_label(tab, 1) == "Tuft 1: long, upright"
  expect tuft_label(tab, 10) == "Tuft 10: long, 40° to the right"
}

type Interruption = undo | undo_twice | arrow_key | another_tab

fn tuft_labels(tab: BrowserTab) -> List<Text> { List.filled_by(12, i => tuft_label(tab, i + 1)) }

test "whatever changes a hairdo in the middle of a stroke, Undo leads back to what that left" {
  tab = open_with_fresh_tufts()
  point_on_belly(tab, 45.0, 0.0)
  tab.pointer_down()
  point_on_belly(tab, 25.0, 0.0)
  combed = tuft_labels(tab)
  match each(Interruption.all) {
    :undo => tab.press("ctrl+z")
    :undo_twice => for _ in 0..2 { tab.press("ctrl+z") }
    :arrow_key => tab.press_in("Tuft 12: long, upright", "up")
    :another_tab =>
      store_notes(tab, notes_of(combings: [(:playpen, :mabel, all_tufts(Cut { length: :short }))]))
  }

  left = tuft_labels(tab)
  for x in [0.0, -45.0] { point_on_belly(tab, x, 0.0) }
  tab.pointer_up()
  expect left != combed and tuft_labels(tab) != left
  tab.click("Undo")
  expect tuft_labels(tab) == left
}

test "Undo doesn't bring a hairdo over from another stage" {
  tab = open_with_fresh_tufts()
  expect not tab.is_disabled("Undo")
  tab.click("First steps")
  tab.click("Flip Mabel over")
  expect tab.is_disabled("Undo")
}

test "the comb does nothing once the button is up" {
  tab = open_with_fresh_tufts()
  stroke_belly(tab, [(50.0, 40.0), (50.0, 20.0)])
  point_on_belly(tab, -30.0, 0.0)
  expect tab.is_disabled("Fresh tufts")
}

test "the comb does nothing after the window has been left in the middle of a stroke" {
  tab = open_with_fresh_tufts()
  point_on_belly(tab, 50.0, 0.0)
  tab.pointer_down()
  tab.hide()
  tab.show()
  point_on_belly(tab, -45.0, 0.0)
  expect tab.is_disabled("Fresh tufts")
}

test "pressing the belly of a standing tortoise only flips it" {
  tab = open_still_workshop()
  stroke_belly(tab, [(-20.0, 0.0), (20.0, 0.0)])
  expect tab.is_visible("Set Mabel down") and tab.is_disabled("Undo")
}

test "a keyboard can comb and trim a tuft" {
  tab = open_with_fresh_tufts()
  tab.focus("Tuft 3: long, upright")
  tab.press("left")
  expect tuft_label(tab, 3) == "Tuft 3: long, 40° to the right"
  tab.press("enter")
  expect tuft_label(tab, 3) == "Tuft 3: long, 40° to the front right"
  tab.click("Trim")
  tab.focus(tuft_label(tab, 3))
  tab.press("enter")
  expect tuft_label(tab, 3) == "Tuft 3: medium, 40° to the front right"
}

test "the close-up has a pixel for each of the screen's, even at a canvas's default width" {
  tab = open_still_workshop()
  tab.resize(1280, 685)
  wait(400ms)
  expect (tab.attribute(css("#belly"), "width") else "300") == "300"
  expect tab.attribute(css("#belly"), "height") == "282"
}
