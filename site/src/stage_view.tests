import test_tabs { BrowserTab, css, wait }
import ./helpers {
  click_on_table, color_on_table, comb_belly, hue_of, open_workshop, report, result_of,
  saved_notebook, score, shell_at, stroke_belly,
}

with test_tabs

fn is_lettuce_at(tab: BrowserTab, x: F64, y: F64) -> Bool {
  color = color_on_table(tab, x, y)
  color.a == 255 and 70 < hue_of(color) < 105
}

// Long tufts at 40° take half a second to wake, and then walk 55 units a second. Her nose has 336
// to go.
test "doing as First steps says wins it, and leads on to the next puzzle" {
  tab = open_workshop()
  tab.click("First steps")
  wait(1s)
  expect score(tab) == "0 of 1 · 0.0 s" and is_lettuce_at(tab, 680.0, 300.0)
  click_on_table(tab, 260.0, 300.0)
  stroke_belly(tab, [(42.0, 0.0), (-42.0, 0.0)])
  tab.click("Set Mabel down")
  tab.click("Slow")
  wait(5s)
  expect score(tab) is "0 of 1 · 4.9 s" | "0 of 1 · 5.0 s" and not tab.is_visible("Munch, munch!")
  wait(4s)
  expect tab.is_visible("Munch, munch!") and score(tab) == "1 of 1 · 6.6 s"
  expect tab.is_visible("All eaten in 6.6 s.")
  expect not is_lettuce_at(tab, 680.0, 300.0)
  tab.click("Next puzzle")
  expect score(tab) == "0 of 3 · 0.0 s" and tab.is_visible("Otto is on loan, so no combing.")
}

test "README.md's example wins First steps in the time that it gives, by dragging or by keys" {
  set_time_limit(120s)
  tab = open_workshop()
  for label in ["First steps", "Flip Mabel over"] { tab.click(label) }
  if each(true, false) {
    comb_belly(tab, 180.0)
  } else {
    for _ in 0..12 {
      for key in ["tab", "down"] { tab.press(key) }
    }
  }

  tab.click("Set Mabel down")
  expect result_of(tab, "Slow") == "Munch, munch! All eaten in 6.5 s."
}

test "winning Dinner for three, the last puzzle, leads back to a still playpen" {
  set_time_limit(120s)
  tab = open_workshop()
  tab.click("Dinner for three")
  for (name, bearing) in [("Mabel", 0.0), ("Otto", 90.0), ("Fig", 225.0)] {
    for label in [name, "Flip {name} over"] { tab.click(label) }
    comb_belly(tab, bearing)
    tab.click("Set {name} down")
  }

  expect result_of(tab, "Slow") == "Munch, munch! All eaten in 9.1 s."
  expect saved_notebook(tab).best(:dinner_for_three) == 4408
  expect tab.texts(css(".card button")) == ["Try again", "Back to the playpen"]
  tab.click("Back to the playpen")
  expect tab.attribute("Playpen", "aria-selected") == "true"
  expect report(tab) == "The table is still. Scrub it, or start the buzzer."
}

test "a slow rhythm wakes Grandpa, and trying again puts him back to bed" {
  tab = open_workshop()
  tab.click("Nap time")
  tab.click("Slow")
  wait(3s)
  expect tab.is_visible("You woke Grandpa!")
  tab.click("Try again")
  wait(1s)
  expect not tab.is_visible("You woke Grandpa!") and score(tab) == "0 of 1 · 0.0 s"
  click_on_table(tab, 520.0, 170.0)
  expect tab.is_visible("Grandpa is not to be disturbed.")
}

test "the last of six can be on the bench when a puzzle with one tortoise opens" {
  tab = open_workshop()
  tab.click("Grandpa")
  tab.click("Roundabout")
  wait(400ms)
  expect tab.is_visible("Flip Fig over") and shell_at(tab, 480.0, 480.0) == :fig
}

test "starting over lines the playpen up again, and keeps the combing" {
  tab = open_workshop()
  wait(3s)
  tab.click("Flip Mabel over")
  tab.click("Fresh tufts")
  tab.click("Set Mabel down")
  tab.click("Start over")
  wait(1s)
  expect shell_at(tab, 615.0, 300.0) == :mabel
  expect tab.texts(css(".forecast dd")) == ["Stands still", "Stands still", "Stands still"]
}
