import test_tabs { css, wait }
import ./helpers { color_on_table, hue_of, open_still_workshop, shell_at }

with test_tabs

test "slow motion runs the table, and a puzzle's clock, at a fifth of the speed" {
  tab = open_still_workshop()
  tab.click("Remote control")
  tab.click("Slow motion")
  tab.click("Slow")
  wait(5200ms)
  expect tab.texts(css(".score")) == ["0 of 3 · 1.0 s"]
}

// Mabel faces right, and has a long tuft, which is orange, at 10 ahead and 10 to her right.
test "a see-through shell shows the tufts under it" {
  tab = open_still_workshop()
  wait(400ms)
  expect shell_at(tab, 625.0, 310.0) == :mabel
  tab.click("See-through shells")
  wait(400ms)
  expect hue_of(color_on_table(tab, 625.0, 310.0)) < 25
}

test "sound starts off, and a lettuce can be eaten with it on" {
  tab = open_still_workshop()
  expect tab.attribute("Sound", "aria-pressed") == "false"
  for _ in 0..3 { tab.click("Sound") }
  tab.click("Remote control")
  tab.click("Slow")
  wait(6s)
  expect tab.attribute("Sound", "aria-pressed") == "true"
  expect tab.texts(css(".score"))[0].starts_with("1 of 3")
}
