import test_tabs { BrowserTab, css, wait }
import ./helpers { open_still_workshop }

with test_tabs

// How many of 30 spots along one row of the tape are white, for lifted. They cover its last second.
fn lifted_spots(tab: BrowserTab, row: Int) -> Int {
  box = tab.bounding_box(css("#tape"))
  y = box.height * (F64(row) + 0.5) / 12.0
  xs = List.filled_by(30, i => box.width * (163.0 + 5.0 * F64(i)) / 312.0)
  xs.count(x => tab.color_at(css("#tape"), x, y).b > 200)
}

test "on a still table every tuft grips" {
  tab = open_still_workshop()
  wait(2400ms)
  expect tab.texts(css(".legend li")) == ["100% gripping", "0% slipping", "0% lifted"]
}

test "the legend totals 100% at every reading, as the tape fills and once it's full" {
  tab = open_still_workshop()
  tab.click("Slow")
  for _ in 0..15 {
    wait(200ms)
    figures = tab.texts(css(".legend li")).filter_map(text => text.cut('%').0.to_int())
    expect figures.size == 3 and figures.sum() == 100
  }
}

// An awake tuft is in the air for just under half of each shake, and four of the twelve are awake.
test "the tape shows the tufts that a rhythm wakes being lifted, and no others" {
  tab = open_still_workshop()
  tab.click("Brisk")
  wait(4s)
  expect tab.texts(css(".legend li"))[2] is "15% lifted" | "16% lifted"
  expect lifted_spots(tab, 3) == 0
    and 12 <= lifted_spots(tab, 4) <= 16
    and lifted_spots(tab, 8) == 0
}

// Pip's long tufts stand upright, so a slow rhythm lifts Mabel's and none of hers. The buzzer's
// first jolt stirs her medium ones, so this waits until that has left the tape.
test "the tape is that of the tortoise on the bench" {
  tab = open_still_workshop()
  tab.click("Slow")
  wait(4s)
  expect lifted_spots(tab, 0) > 0
  tab.click("Pip")
  wait(200ms)
  expect lifted_spots(tab, 0) == 0 and tab.texts(css(".legend li"))[2] == "0% lifted"
}
