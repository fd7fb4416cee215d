import test_tabs { css, open_blank_tab, wait }
import ./helpers { open_workshop, report, scrub, shell_at }

with test_tabs

test "each pad plays its rhythm, lights its hump, and stops when it's pressed again" {
  tab = open_workshop()
  expect report(tab) == "Buzzing 2.0 times a second wakes the long tufts."
  tab.click("Frantic")
  wait(2s)
  expect report(tab) == "Buzzing 8.0 times a second wakes the short tufts."
  expect tab.value("Rhythm") == "25"
  expect tab.attribute("Frantic", "aria-pressed") == "true"
  expect tab.attribute(css(".dial polygon:nth-child(1)"), "fill-opacity") == "0.3"
  expect tab.attribute(css(".dial polygon:nth-child(3)"), "fill-opacity") == "1"
  tab.click("Frantic")
  expect report(tab) == "The table is still. Scrub it, or start the buzzer."
}

test "a frantic rhythm backs Mabel away, where a slow one walked her forward" {
  tab = open_workshop()
  tab.click("Frantic")
  expect shell_at(tab, 540.0, 300.0) is none
  wait(1600ms)
  expect shell_at(tab, 540.0, 300.0) == :mabel
}

test "the dial starts the buzzer, and reaches the rhythms between the pads" {
  tab = open_workshop()
  tab.click("Buzzer")
  tab.type("Rhythm", "10")
  expect report(tab) == "Buzzing 2.8 times a second wakes the long and medium tufts."
  expect tab.count(css(".pad[aria-pressed=true]")) == 1
}

test "the buzzer starts off for someone who prefers less motion" {
  tab = open_blank_tab()
  tab.set_reduced_motion(true)
  tab.visit("/")
  expect tab.attribute("Buzzer", "aria-pressed") == "false"
}

test "the sentence under the dial goes by a scrub's size as well as its rhythm" {
  set_time_limit(120s)
  (hertz, stroke, effect) =
    each((1.0, 300.0, "faintly stirs the long and medium tufts"), (2.0, 10.0, "wakes no tufts"))

  tab = open_workshop(frames_per_second: 25)
  tab.click("Nap time")
  scrub(tab, hertz, stroke, 3s)
  expect report(tab) == "Scrubbing {hertz.to_fixed(1)} times a second {effect}."
  tab.pointer_up()
  tab.click("Slow")
  expect report(tab) == "Buzzing 2.0 times a second wakes the long tufts."
}

test "the dial has no needle for a very slow scrub, though the sentence gives its rhythm" {
  set_time_limit(240s)
  tab = open_workshop(frames_per_second: 25)
  scrub(tab, 0.5, 300.0, 8s)
  expect report(tab) == "Scrubbing 0.5 times a second faintly stirs the long tufts."
  expect tab.count(css(".needle")) == 0
}
