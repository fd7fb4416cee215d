import test_tabs
import ./helpers {
  course_of, open_course_list, open_editor, pieces_shown, place_shown, refusal, saved_notebook,
}
import ./rules/course { Course }
import ./rules/piece { lettuce_at, pot_at, tortoise_at }

with test_tabs

test "a course is laid out and played by keys alone" {
  tab = open_course_list()
  tab.press_in("New course", "enter")
  expect tab.is_focused("The layout")
  for key in ["right", "shift+up", "e", "e", "q", "n", "left", "shift+down", "tab"] {
    tab.press(key)
  }

  expect tab.is_focused("Add a pot")
  for key in ["enter", "l", "l", "s", "shift+right", "enter", "delete"] { tab.press(key) }
  expect saved_notebook(tab).courses.values().map(it => it.course) == [
    course_of([
      tortoise_at(:mabel, 261, 290, facing: 15),
      pot_at(490, 300, 35),
      lettuce_at(679, 310),
    ]),
  ]

  tab.press("left")
  expect refusal(tab) == "Choose a piece first."
  for key in ["n", "shift+tab", "shift+tab", "enter"] { tab.press(key) }
  expect tab.is_visible("Flip Mabel over")
}

test "a held arrow goes on moving a piece, and the keys leave a field's typing alone" {
  tab = open_editor()
  tab.key_down("down")
  for _ in 0..2 { tab.key_repeat("down") }
  tab.key_up("down")
  expect place_shown(tab) == "260, 303"
  for _ in 0..3 { tab.press("ctrl+z") }
  tab.focus("Name")
  for key in ["end", "left", "n", "e", "backspace"] { tab.press(key) }
  expect saved_notebook(tab).course("0") == Course { ..Course(), name: "My coursne" }
    and place_shown(tab) == "260, 300"
}

test "the chosen piece outlasts playing but not another course's editor, and Backspace removes it" {
  tab = open_course_list()
  tab.click("New course")
  for key in ["n", "shift+left"] { tab.press(key) }
  expect pieces_shown(tab) == ["Mabel at 260, 300", "Lettuce at 670, 300"]
  for label in ["Play", "Edit"] { tab.click(label) }
  expect place_shown(tab) == "670, 300"

  for label in ["All my courses", "New course"] { tab.click(label) }
  tab.type("Name", "Second")
  for label in ["All my courses", "Edit My course"] { tab.click(label) }
  expect place_shown(tab) == "260, 300"
  tab.click("Add a pot")
  expect pieces_shown(tab).has("Pot at 480, 300")
  tab.press("backspace")
  expect pieces_shown(tab) == ["Choose a piece", "Mabel at 260, 300", "Lettuce at 670, 300"]
}
