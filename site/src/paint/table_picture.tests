import test_tabs { wait }
import ../helpers { click_on_table, color_on_table, hue_of, open_still_workshop, open_workshop }

with test_tabs

// Dizzy stands at (547.5, 417), and faces 60° clockwise from the right.
test "a tortoise's head is drawn the way that it faces" {
  tab = open_still_workshop()
  wait(400ms)
  expect 60 < hue_of(color_on_table(tab, 572.0, 459.0)) < 80
  expect color_on_table(tab, 517.0, 364.0).a == 0
}

test "a tortoise on its back shows its cream belly" {
  tab = open_still_workshop()
  click_on_table(tab, 615.0, 300.0)
  wait(600ms)
  expect 35 < hue_of(color_on_table(tab, 641.0, 326.0)) < 50
}

test "Mabel leaves a green trail where she has walked" {
  tab = open_workshop()
  wait(4s)
  trail = color_on_table(tab, 600.0, 300.0)
  expect trail.a > 100 and 120 < hue_of(trail) < 140
}

test "a pot is drawn as large as it is" {
  tab = open_still_workshop()
  tab.click("Roundabout")
  wait(400ms)
  expect hue_of(color_on_table(tab, 404.0, 300.0)) < 25
    and color_on_table(tab, 404.0, 300.0).a == 255
  expect color_on_table(tab, 395.0, 300.0).a == 0
}
