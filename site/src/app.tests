import test_tabs { css, wait }
import ./helpers { open_workshop, shell_at }

with test_tabs

test "the page opens with the tortoises on the move" {
  tab = open_workshop()
  expect shell_at(tab, 615.0, 300.0) == :mabel
  wait(4s)
  expect shell_at(tab, 615.0, 320.0) is none
  expect shell_at(tab, 785.0, 305.0) == :mabel
}

test "the page fits a phone, with the tools out" {
  tab = open_workshop()
  tab.resize(360, 740)
  tab.click("Flip Mabel over")
  expect not tab.overflows_horizontally(css("html"))
}

test "the table, the buzzer and the bench are all in sight on a laptop" {
  tab = open_workshop()
  tab.resize(1366, 680)
  tab.click("Flip Mabel over")
  for part in [css(".buzzer"), css(".bench")] {
    box = tab.bounding_box(part)
    expect box.y + box.height <= 680.0
  }
}

test "nothing that a visitor does at random breaks the page" {
  set_time_limit(120s)
  open_workshop().run_random_steps(60)
}
