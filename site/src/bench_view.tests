import test_tabs { BrowserTab, TestColor, css, wait }
import ./helpers {
  click_on_table, color_on_belly, color_on_table, hue_of, stroke_belly, open_still_workshop,
  point_on_table, shell_at,
}

with test_tabs

const gripping = TestColor { r: 51, g: 48, b: 43, a: 255 }
const slipping = TestColor { r: 245, g: 194, b: 17, a: 255 }
const lifted = TestColor { r: 255, g: 253, b: 246, a: 255 }

// The ring of a tuft in the middle of the belly, on the side that its bristles lean away from.
fn middle_ring(tab: BrowserTab) -> TestColor { color_on_belly(tab, 16.8, 10.0) }

test "a tortoise that's flipped has its tufts lifted, and stays put until it's set down" {
  tab = open_still_workshop()
  wait(400ms)
  expect middle_ring(tab) == gripping
  tab.click("Flip Mabel over")
  tab.click("Slow")
  wait(3s)
  expect middle_ring(tab) == lifted
  expect shell_at(tab, 615.0, 341.5) == :mabel and shell_at(tab, 740.0, 300.0) is none
  tab.click("Set Mabel down")
  wait(3s)
  expect shell_at(tab, 740.0, 300.0) == :mabel
}

test "the tufts of a tortoise that's being dragged are ringed as slipping" {
  tab = open_still_workshop()
  point_on_table(tab, 615.0, 300.0)
  tab.pointer_down()
  point_on_table(tab, 900.0, 300.0)
  wait(400ms)
  expect middle_ring(tab) == slipping
}

// A brisk rhythm wakes the medium tufts at the ends of her belly, and not the long ones between.
test "each tuft's ring shows its own contact" {
  tab = open_still_workshop()
  tab.click("Brisk")
  wait(1s)
  rings = List.filled_by(5, _ => {
    wait(200ms)
    (middle_ring(tab), color_on_belly(tab, 26.6, 17.4))
  })

  expect rings.all(((middle, _)) => middle != lifted) and rings.any(((_, end)) => end == lifted)
}

test "clicking tortoises flips several at once, and brings the last one to the bench" {
  tab = open_still_workshop()
  click_on_table(tab, 615.0, 300.0)
  click_on_table(tab, 345.0, 300.0)
  expect tab.is_visible("Set Pip down")
  tab.click("Mabel")
  expect tab.is_visible("Set Mabel down")
  tab.click("Otto")
  expect tab.is_visible("Flip Otto over")
  click_on_table(tab, 345.0, 300.0)
  expect tab.is_visible("Flip Pip over")
}

test "neither a drag, a right click nor a click on the bare table flips anyone" {
  tab = open_still_workshop()
  click_on_table(tab, 100.0, 100.0)
  point_on_table(tab, 615.0, 300.0)
  tab.right_click(css("#table"))
  tab.pointer_down()
  point_on_table(tab, 640.0, 300.0)
  tab.pointer_up()
  expect tab.is_visible("Flip Mabel over")
}

test "the forecast follows the chosen tortoise, and the comb" {
  tab = open_still_workshop()
  expect tab.texts(css(".forecast dd")) == ["Plods forward", "Spins right", "Backs away"]
  tab.click("Pip")
  expect tab.texts(css(".forecast dd")) == ["Stands still", "Backs away", "Plods forward"]
  tab.click("Flip Pip over")
  stroke_belly(tab, [(14.0, 0.0), (-14.0, 0.0)])
  expect tab.texts(css(".forecast dd")) == ["Plods forward", "Backs away", "Plods forward"]
}

// Pip faces the left fence, and only her short tufts, which are violet, walk her that way.
test "a flipped tortoise's forecast is drawn on the table" {
  tab = open_still_workshop()
  tab.click("Pip")
  wait(400ms)
  expect [100.0, 103.0, 106.0, 109.0, 112.0].all(x => color_on_table(tab, x, 300.0).a == 0)
  tab.click("Flip Pip over")
  wait(400ms)
  dots = [100.0, 103.0, 106.0, 109.0, 112.0]
    .map(x => color_on_table(tab, x, 300.0))
    .filter(it => it.a > 200)
  expect not dots.is_empty() and dots.all(color => 250 < hue_of(color) < 270)
}
