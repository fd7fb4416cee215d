import test_tabs
import ./helpers { open_still_workshop, point_on_belly, report, tuft_label }

with test_tabs

test "the number keys play the rhythms, and B stops them" {
  tab = open_still_workshop()
  tab.press("2")
  expect report(tab) == "Buzzing 4.0 times a second wakes the medium tufts."
  tab.press("3")
  expect report(tab) == "Buzzing 8.0 times a second wakes the short tufts."
  tab.press("b")
  expect report(tab) == "The table is still. Scrub it, or start the buzzer."
}

test "N goes round the tortoises, and F flips the one on the bench" {
  tab = open_still_workshop()
  for _ in 0..7 { tab.press("n") }
  tab.press("f")
  expect tab.is_visible("Set Dizzy down")
}

test "a stroke doesn't carry on to another tortoise, nor past being set down" {
  tab = open_still_workshop()
  for key in ["n", "f", "n", "n", "n", "n", "n", "f"] { tab.press(key) }
  point_on_belly(tab, -50.0, 0.0)
  tab.pointer_down()
  tab.press(each("n", "f"))
  point_on_belly(tab, 45.0, 0.0)
  tab.pointer_up()
  if tab.is_visible("Flip Mabel over") { tab.press("f") }
  expect tab.is_disabled("Original tufts")
}

test "the keys rest while the help is open" {
  tab = open_still_workshop()
  tab.click("How it works")
  expect tab.is_visible("How a brush walks")
  tab.press("f")
  tab.click("Back to the tortoises")
  expect not tab.is_visible("How a brush walks") and tab.is_visible("Flip Mabel over")
}

test "T picks up the scissors until the slant is moved, and the arrows comb at that slant" {
  tab = open_still_workshop()
  for label in ["Flip Mabel over", "Fresh tufts"] { tab.click(label) }
  tab.press("t")
  expect tab.attribute("Trim", "aria-pressed") == "true"
  tab.type("Slant 40°", "20")
  expect tab.attribute("Comb", "aria-pressed") == "true"
  tab.press_in(tuft_label(tab, 1), "down")
  expect tuft_label(tab, 1) == "Tuft 1: long, 20° to the tail"
  tab.press("right")
  expect tuft_label(tab, 1) == "Tuft 1: long, 20° to the left"

  tab.press("x")
  expect tab.attribute("See-through shells", "aria-pressed") == "true"
  expect tab.attribute("Slow motion", "aria-pressed") == "false"
}
