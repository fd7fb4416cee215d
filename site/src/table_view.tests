import test_tabs { css, wait }
import ./helpers {
  open_still_workshop, open_workshop, point_on_table, report, scrub, shell_at, table_pixel,
}

with test_tabs

type Ending = let_go_outside | cancel | start_over | leave

const still = "The table is still. Scrub it, or start the buzzer."

test "a slow scrub takes over from the buzzer, and walks Mabel forward" {
  set_time_limit(120s)
  tab = open_workshop(frames_per_second: 20)
  tab.click("Frantic")
  scrub(tab, 2.0, 100.0, 3s, turning: :jerky, moves_per_second: 20)
  expect report(tab)
    == "Scrubbing 2.0 times a second fully wakes the long tufts and faintly stirs the medium and short ones."
  expect tab.attribute(css(".needle"), "x1") == "50"
  expect shell_at(tab, 740.0, 300.0) == :mabel
  tab.pointer_up()
  expect report(tab) == still
}

test "dragging a tortoise pushes it, and it stays where it's let go" {
  tab = open_still_workshop()
  point_on_table(tab, 615.0, 300.0)
  tab.pointer_down()
  point_on_table(tab, 820.0, 120.0)
  wait(2s)
  tab.pointer_up()
  point_on_table(tab, 820.0, 500.0)
  wait(1s)
  expect shell_at(tab, 810.0, 130.0) == :mabel and shell_at(tab, 615.0, 320.0) is none
}

test "a walker that's pressed near her tail is pushed, though she has walked on by the first move" {
  tab = open_workshop()
  wait(1s)
  point_on_table(tab, 615.0, 300.0)
  expect shell_at(tab, 615.0, 300.0) == :mabel
  tab.pointer_down()
  wait(600ms)
  point_on_table(tab, 615.0, 100.0)
  expect report(tab) == "Buzzing 2.0 times a second wakes the long tufts."
  expect tab.count(css(".dragging")) == 1
}

// Mabel walks off the first spot, and onto the second.
test "a click or a drag is on what was pressed, whatever has walked away or arrived since" {
  (x, is_drag) = (each(615.0, 720.0), each(false, true))
  tab = open_workshop()
  point_on_table(tab, x, 300.0)
  was_on_mabel = shell_at(tab, x, 300.0) == :mabel
  tab.pointer_down()
  wait(2s)
  expect (shell_at(tab, x, 300.0) == :mabel) != was_on_mabel
  if is_drag { point_on_table(tab, x, 200.0) }
  tab.pointer_up()
  expect tab.is_visible("Set Mabel down") == (was_on_mabel and not is_drag)
  expect (report(tab) == still) == (is_drag and not was_on_mabel)
}

test "a second finger doesn't take the tortoise from the first" {
  tab = open_still_workshop()
  (x, y) = table_pixel(tab, 615.0, 300.0)
  tab.finger_down(css("#table"), x, y)
  tab.finger_move(css("#table"), x + 100.0, y)
  tab.finger_down(css("#table"), 80.0, 80.0, finger: 2)
  tab.finger_move(css("#table"), 120.0, 80.0, finger: 2)
  wait(1s)
  expect shell_at(tab, 720.0, 315.0) == :mabel and report(tab) == still
}

test "a second finger's tap doesn't make the first let go" {
  tab = open_still_workshop()
  (x, y) = table_pixel(tab, 615.0, 300.0)
  tab.finger_down(css("#table"), x, y)
  tab.finger_move(css("#table"), x + 50.0, y)
  tab.finger_down(css("#table"), 80.0, 80.0, finger: 2)
  tab.finger_up(finger: 2)
  expect tab.count(css(".dragging")) == 1
}

test "a scrub that the browser cancels is over" {
  tab = open_still_workshop()
  scrub(tab, 2.0, 100.0, 500ms)
  expect report(tab) != still
  tab.fire_event(css("#table"), "pointercancel")
  expect report(tab) == still
}

test "however a drag ends, no hand is left pulling" {
  tab = open_still_workshop()
  point_on_table(tab, 615.0, 300.0)
  tab.pointer_down()
  point_on_table(tab, 900.0, 300.0)
  expect tab.count(css(".dragging")) == 1
  match each(Ending.all) {
    :let_go_outside => {
      tab.point_at(css("h1"), 5.0, 5.0)
      tab.pointer_up()
    }
    :cancel => tab.fire_event(css("#table"), "pointercancel")
    :start_over => tab.press("r")
    :leave => tab.hide()
  }

  expect tab.count(css(".dragging")) == 0
  tab.show()
  point_on_table(tab, 900.0, 320.0)
  wait(1s)
  expect shell_at(tab, 615.0, 300.0) == :mabel
}
