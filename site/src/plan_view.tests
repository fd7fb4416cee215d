import test_tabs { BrowserTab, css, wait }
import ./helpers {
  click_on_table, color_on_table, course_of, enter_text, hue_of, notes_of, open_editor,
  pieces_shown, place_shown, point_on_table, refusal, saved_notebook, shell_at, store_notes,
  table_pixel,
}
import ./rules/course { Course, Name }
import ./rules/piece { lettuce_at, pot_at, tortoise_at }

with test_tabs

fn is_near(tab: BrowserTab, x: Int, y: Int, slack: Int) -> Bool {
  (across, down) = (tab.value("X").to_int() else -99, tab.value("Y").to_int() else -99)
  (across - x).abs() <= slack and (down - y).abs() <= slack
}

test "a click chooses a piece, even by its head, and moves nothing" {
  tab = open_editor()
  click_on_table(tab, 690.0, 310.0)
  expect place_shown(tab) == "680, 300"
  click_on_table(tab, 100.0, 100.0)
  expect place_shown(tab) == "680, 300"
  click_on_table(tab, 320.0, 300.0)
  expect place_shown(tab) == "260, 300" and tab.is_disabled("Undo")
}

test "a piece is carried over another by the spot that was pressed, as one step of Undo" {
  tab = open_editor()
  point_on_table(tab, 270.0, 320.0)
  tab.pointer_down()
  point_on_table(tab, 690.0, 320.0)
  wait(400ms)
  expect hue_of(color_on_table(tab, 680.0, 245.0)) < 10
    and saved_notebook(tab).course("0") == Course()
  point_on_table(tab, 810.0, 120.0)
  tab.pointer_up()
  wait(400ms)
  expect is_near(tab, 800, 100, 1) and shell_at(tab, 800.0, 100.0) == :mabel
  expect shell_at(tab, 260.0, 300.0) is none and saved_notebook(tab).course("0") != Course()
  tab.click("Undo")
  expect saved_notebook(tab).course("0") == Course() and tab.is_disabled("Undo")
}

test "a piece that's put down on another, or off the table, stays where it was" {
  (x, y, reason) = each(
    (260.0, 300.0, "Mabel would overlap a lettuce."),
    (1100.0, 300.0, "The lettuce would cross the fence."),
  )

  tab = open_editor()
  point_on_table(tab, 680.0, 300.0)
  tab.pointer_down()
  point_on_table(tab, x, y)
  tab.pointer_up()
  expect refusal(tab) == reason and saved_notebook(tab).course("0") == Course()
}

// A right click comes in the middle of its target.
test "a right click chooses nothing, and a piece that's carried over the fence is drawn on red" {
  tab = open_editor(course: course_of([tortoise_at(:mabel, 260, 300), lettuce_at(480, 300)]))
  tab.right_click(css(".plan"))
  expect place_shown(tab) == "260, 300"

  point_on_table(tab, 480.0, 300.0)
  tab.pointer_down()
  point_on_table(tab, 480.0, 100.0)
  wait(400ms)
  expect color_on_table(tab, 510.0, 100.0).g > 240
  point_on_table(tab, 480.0, 10.0)
  wait(400ms)
  ring = color_on_table(tab, 510.0, 10.0)
  expect ring.r > 200 and ring.g < 60
  tab.pointer_up()
  expect refusal(tab) == "The lettuce would cross the fence." and place_shown(tab) == "480, 300"
}

type Mishap = nothing | other_finger | canceled | window_left

test "on a phone, a finger near a lettuce carries it for as long as its own touch lasts" {
  mishap = each(Mishap.all)
  tab = open_editor()
  tab.resize(360, 740)
  (plan, path) = (css(".plan"), [345.0, 400.0, 545.0].map(y => table_pixel(tab, 680.0, y)))
  tab.finger_down(plan, path[0].0, path[0].1)
  tab.finger_move(plan, path[1].0, path[1].1)
  match mishap {
    :nothing => {}
    :other_finger => {
      (x, y) = table_pixel(tab, 260.0, 300.0)
      tab.finger_down(plan, x, y, finger: 2)
      tab.finger_up(finger: 2)
    }
    :canceled => tab.cancel_touch()
    :window_left => {
      tab.hide()
      tab.show()
    }
  }

  if mishap != :canceled {
    tab.finger_move(plan, path[2].0, path[2].1)
    tab.finger_up()
  }

  expect is_near(tab, 680, if mishap is :nothing | :other_finger { 500 } else { 300 }, 3)
}

test "a finger that rests on the bare table doesn't keep another from carrying a piece" {
  tab = open_editor()
  (plan, path) = (css(".plan"), [300.0, 100.0].map(y => table_pixel(tab, 680.0, y)))
  tab.finger_down(plan, 80.0, 80.0)
  tab.finger_down(plan, path[0].0, path[0].1, finger: 2)
  tab.finger_move(plan, path[1].0, path[1].1, finger: 2)
  tab.finger_up(finger: 2)
  expect is_near(tab, 680, 100, 1)
}

test "a number that's still being typed goes to its own piece, when another is pressed" {
  tab = open_editor()
  tab.type("Y", "100")
  (x, y) = table_pixel(tab, 680.0, 300.0)
  if each(true, false) {
    click_on_table(tab, 680.0, 300.0)
  } else {
    tab.finger_down(css(".plan"), x, y)
    tab.finger_up()
  }

  tab.focus("Name")
  expect pieces_shown(tab) == ["Mabel at 260, 100", "Lettuce at 680, 300"]
  expect place_shown(tab) == "680, 300"
}

// Presses the first layout's lettuce, and carries it to a clear place without letting go.
fn carry_lettuce(tab: BrowserTab) {
  point_on_table(tab, 680.0, 300.0)
  tab.pointer_down()
  point_on_table(tab, 480.0, 100.0)
}

test "N or Undo in mid-drag calls the drag off, and the next one works" {
  tab = open_editor()
  carry_lettuce(tab)
  tab.press("n")
  tab.pointer_up()
  expect pieces_shown(tab) == ["Mabel at 260, 300", "Lettuce at 680, 300"]
  expect place_shown(tab) == "260, 300" and tab.is_disabled("Undo")

  tab.click("Add a pot")
  carry_lettuce(tab)
  tab.press("ctrl+z")
  tab.pointer_up()
  expect pieces_shown(tab) == ["Mabel at 260, 300", "Lettuce at 680, 300"]

  carry_lettuce(tab)
  tab.pointer_up()
  expect pieces_shown(tab)[0] == "Mabel at 260, 300" and is_near(tab, 480, 100, 1)
}

// What may happen while a piece is in the air, and whether that changes the choice or the layout.
table Interruption        | calls_off: Bool {
  next_chosen             | true
  chosen_again            | true
  chosen_from_list        | true
  nudged                  | true
  nudged_back             | true
  removed                 | true
  pot_added               | true
  undone                  | true
  moved_elsewhere         | true
  moved_elsewhere_unheard | true
  moved_back_elsewhere    | true
  nothing                 | false
  refused_key             | false
  renamed                 | false
  renamed_elsewhere       | false
  other_course_added      | false
}

fn with_pot_at(x: Int, name: Name = "My course") -> Course {
  course_of(Course().plan.pieces + [lettuce_at(724, 300), pot_at(x, 500, 30)], name: name)
}

fn interrupt(tab: BrowserTab, interruption: Interruption) {
  match interruption {
    :next_chosen => tab.press("n")
    :chosen_again => for _ in 0..4 { tab.press("n") }
    :chosen_from_list => tab.type("Piece", "Mabel at 260, 300")
    :nudged => tab.press("up")
    :nudged_back => for key in ["up", "down"] { tab.press(key) }
    :removed => tab.press("delete")
    :pot_added => tab.click("Add a pot")
    :undone => tab.click("Undo")
    :moved_elsewhere => store_notes(tab, notes_of(courses: [with_pot_at(300)]))
    :moved_elsewhere_unheard =>
      store_notes(tab, notes_of(courses: [with_pot_at(300)]), is_heard: false)
    :moved_back_elsewhere => for x in [300, 101] {
      store_notes(tab, notes_of(courses: [with_pot_at(x)]))
    }
    :nothing => {}
    :refused_key => tab.press("right")
    :renamed => enter_text(tab, "Name", "Mine")
    :renamed_elsewhere => store_notes(tab, notes_of(courses: [with_pot_at(101, name: "Theirs")]))
    :other_course_added => store_notes(tab, notes_of(courses: [with_pot_at(101), Course()]))
  }
}

test "whatever happens in mid-drag, letting go moves just the pressed piece, or does nothing" {
  interruption = each(Interruption.all)
  tab = open_editor(course: with_pot_at(100))
  for key in ["n", "right"] { tab.press(key) }
  (plan, path) = (css(".plan"), [300.0, 200.0, 100.0].map(y => table_pixel(tab, 680.0, y)))
  tab.finger_down(plan, path[0].0, path[0].1)
  tab.finger_move(plan, path[1].0, path[1].1)
  interrupt(tab, interruption)
  before = saved_notebook(tab).courses["0"].course
  tab.finger_move(plan, path[2].0, path[2].1)
  tab.finger_up()
  after = saved_notebook(tab).courses["0"].course
  if interruption.calls_off {
    expect after == before and refusal(tab) == ""
  } else {
    moved = before.plan.replacing(lettuce_at(680, 300), lettuce_at(680, 100))
    expect after == Course { ..before, plan: moved }
  }
}
