import test_tabs { BrowserTab, TestColor, css, wait }
import ./helpers { click_on_table, color_on_belly, open_still_workshop, point_on_table, shell_at }

with test_tabs

const gripping = TestColor { r: 51, g: 48, b: 43, a: 255 }
const lifted = TestColor { r: 255, g: 253, b: 246, a: 255 }

// The pad of a tuft in the middle of the belly, on the side that its bristles lean away from.
fn middle_pad(tab: BrowserTab) -> TestColor { color_on_belly(tab, 15.5, 10.0) }

test "a tortoise that's flipped has its tufts lifted, and stays put until it's set down" {
  tab = open_still_workshop()
  wait(400ms)
  expect middle_pad(tab) == gripping
  tab.click("Flip Mabel over")
  tab.click("Slow")
  wait(3s)
  expect middle_pad(tab) == lifted
  expect shell_at(tab, 615.0, 341.5) == :mabel and shell_at(tab, 740.0, 300.0) is none
  tab.click("Set Mabel down")
  wait(3s)
  expect shell_at(tab, 740.0, 300.0) == :mabel
}

test "clicking tortoises flips several at once, and brings the last one to the bench" {
  tab = open_still_workshop()
  click_on_table(tab, 615.0, 300.0)
  click_on_table(tab, 345.0, 300.0)
  expect tab.is_visible("Set Pip down")
  tab.click("Mabel")
  expect tab.is_visible("Set Mabel down")
  tab.click("Otto")
  expect tab.is_visible("Flip Otto over")
  click_on_table(tab, 345.0, 300.0)
  expect tab.is_visible("Flip Pip over")
}

test "neither a drag, a right click nor a click on the bare table flips anyone" {
  tab = open_still_workshop()
  click_on_table(tab, 100.0, 100.0)
  point_on_table(tab, 615.0, 300.0)
  tab.right_click(css("#table"))
  tab.pointer_down()
  point_on_table(tab, 640.0, 300.0)
  tab.pointer_up()
  expect tab.is_visible("Flip Mabel over")
}
