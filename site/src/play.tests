import test_tabs { BrowserTab, css, wait }
import ./helpers { open_still_workshop, stroke_belly }

with test_tabs

const mabel_as_new: List<Text> = ["Plods forward", "Spins right", "Backs away"]

fn forecast(tab: BrowserTab) -> List<Text> { tab.texts(css(".forecast dd")) }

test "a hairdo outlasts a reload, belongs to its own stage, and can be put back as it came" {
  tab = open_still_workshop()
  tab.click("Flip Mabel over")
  tab.click("Fresh tufts")
  stroke_belly(tab, [(-42.0, 0.0), (42.0, 0.0)])
  tab.reload()
  expect forecast(tab) == ["Backs away", "Stands still", "Stands still"]
  tab.click("First steps")
  expect forecast(tab) == ["Stands still", "Stands still", "Stands still"]
  tab.click("Playpen")
  tab.click("Flip Mabel over")
  tab.click("Original tufts")
  expect forecast(tab) == mabel_as_new
}

test "a solved puzzle is ticked, and a slower win doesn't replace the best time" {
  tab = open_still_workshop()
  tab.click("First steps")
  tab.click("Flip Mabel over")
  stroke_belly(tab, [(42.0, 0.0), (-42.0, 0.0)])
  tab.click("Set Mabel down")
  expect tab.count(css(".solved")) == 0
  tab.click("Slow")
  wait(8s)
  expect tab.is_visible("That's your best yet.")
  tab.click("Try again")
  tab.click("Frantic")
  wait(2s)
  tab.click("Slow")
  wait(8s)
  expect tab.is_visible("Your best is 6.6 s.")
  tab.reload()
  expect tab.count(css(".solved")) == 1 and tab.count(css("[role=tab]:nth-child(2) .solved")) == 1
}

test "combing a tortoise keeps the best times that an earlier visit saved" {
  tab = open_still_workshop()
  tab.store(:local, "tortoises", `{"hairdos":{},"best_steps":{"roundabout":4800}}`)
  tab.reload()
  tab.click("Flip Mabel over")
  tab.click("Fresh tufts")
  kept = tab.stored(:local, "tortoises") else panic("nothing is saved")
  expect kept.contains(`"playpen/mabel":[`) and kept.contains(`"best_steps":{"roundabout":4800}`)
  expect tab.count(css(".solved")) == 1 and tab.count(css("[role=tab]:nth-child(5) .solved")) == 1
}

test "a saved hairdo with too few tufts is ignored" {
  tab = open_still_workshop()
  tab.store(:local, "tortoises", `{"hairdos":{"playpen/mabel":[{"slant":10}]}}`)
  tab.reload()
  expect forecast(tab) == mabel_as_new
}

test "combing goes on working when the browser can't save it" {
  tab = open_still_workshop()
  tab.set_storage_full(true)
  tab.click("Flip Mabel over")
  tab.click("Fresh tufts")
  expect forecast(tab) == ["Stands still", "Stands still", "Stands still"]
}
