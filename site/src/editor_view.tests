import test_tabs { css, wait }
import ./helpers {
  course_of, crowded_pieces, enter_text, fullest_pieces, listed, open_course_list, open_editor,
  pieces_shown, place_at, place_shown, refusal, result_of, saved_notebook, shell_at, stored_notes,
  straight_mabel,
}
import ./rules/course { Course }
import ./rules/piece { lettuce_at, pot_at, tortoise_at }
import ./rules/styles { uncombed }

with test_tabs

test "a new course opens for editing, and one press goes to playing and one comes back" {
  tab = open_course_list()
  tab.click("New course")
  wait(400ms)
  expect tab.value("Name") == "My course" and shell_at(tab, 260.0, 300.0) == :mabel
  expect pieces_shown(tab) == ["Mabel at 260, 300", "Lettuce at 680, 300"]
  expect place_shown(tab) == "260, 300" and tab.value("Facing") == "0" and tab.is_disabled("Undo")
  place_at(tab, 260, 100)
  tab.click("Play")
  wait(400ms)
  expect tab.is_visible("Flip Mabel over") and shell_at(tab, 260.0, 100.0) == :mabel
  for label in ["Edit", "Undo"] { tab.click(label) }
  expect place_shown(tab) == "260, 300" and tab.is_disabled("Undo")
  expect saved_notebook(tab).courses.values().map(it => it.course) == [Course()]
}

test "a best time goes with a layout and comes back with it, and combing goes with a course" {
  set_time_limit(120s)
  tab = open_editor(combings: [straight_mabel])
  tab.click("Play")
  expect result_of(tab, "Slow") == "Munch, munch! All eaten in 6.5 s."
  tab.click("Edit")
  expect tab.texts(css(".best")) == ["Best 6.5 s"]
  tab.type("Piece", "Lettuce at 680, 300")
  place_at(tab, 500, 300)
  expect not tab.is_visible("Best 6.5 s") and listed(tab) == ["My course: None yet"]
  tab.click("Play My course")
  expect result_of(tab, "Slow") == "Munch, munch! All eaten in 3.2 s."
  expect tab.is_visible("That's your best yet.")

  tab.click("Edit")
  enter_text(tab, "Name", "Lunch")
  tab.click("Add a lettuce")
  place_at(tab, 680, 300)
  tab.type("Piece", "Lettuce at 500, 300")
  tab.click("Remove")
  expect listed(tab) == ["Lunch: 6.5 s"]
  for label in ["Delete Lunch", "Delete", "New course", "Play", "Flip Mabel over"] {
    tab.click(label)
  }

  expect tab.is_disabled("Fresh tufts") and listed(tab) == ["My course: 6.5 s"]
}

test "edges may just meet, and a change that goes further is refused with its reason" {
  tab = open_editor()
  tab.type("Piece", "Lettuce at 680, 300")
  place_at(tab, 344, 300)
  expect refusal(tab) == ""
  enter_text(tab, "X", "343")
  expect refusal(tab) == "Mabel would overlap a lettuce." and place_shown(tab) == "344, 300"
  tab.click("Remove")
  expect refusal(tab) == "A course needs at least one lettuce."

  tab.click("Add a pot")
  enter_text(tab, "Radius", "80")
  tab.click("Larger")
  expect refusal(tab) == "A pot's radius is from 30 to 80."
  place_at(tab, 80, 80)
  enter_text(tab, "X", "79")
  expect refusal(tab) == "The pot would cross the fence." and place_shown(tab) == "80, 80"

  tab.type("Piece", "Mabel at 260, 300")
  place_at(tab, 46, 300)
  enter_text(tab, "X", "45")
  expect refusal(tab) == "Mabel would cross the fence."
  for (typed, button, facing) in [("120", "Turn right", "120"), ("-120", "Turn left", "240")] {
    enter_text(tab, "Facing", typed)
    expect refusal(tab) == ""
    tab.click(button)
    expect refusal(tab) == "Mabel would cross the fence." and tab.value("Facing") == facing
  }

  tab.click("Remove")
  expect refusal(tab) == "A course needs a tortoise who's awake."
  expect saved_notebook(tab).course("0") == course_of([
    tortoise_at(:mabel, 46, 300, facing: 240),
    pot_at(80, 80, 80),
    lettuce_at(344, 300),
  ])
}

test "what can't be a number or a name is refused, and isn't saved" {
  tab = open_editor()
  before = stored_notes(tab)
  for (field, text, reason, kept) in [
    ("X", "", "Places, facings and sizes are whole numbers.", "260"),
    ("Y", "300.5", "Places, facings and sizes are whole numbers.", "300"),
    ("X", "9223372036854775807", "Mabel would cross the fence.", "260"),
    ("Facing", "20", "A tortoise faces in steps of 15°.", "0"),
    ("Name", "", "A name has 1 to 30 characters.", "My course"),
    ("Name", "0123456789012345678901234567890", "A name has 1 to 30 characters.", "My course"),
  ] {
    enter_text(tab, field, text)
    expect refusal(tab) == reason and tab.value(field) == kept
  }

  expect stored_notes(tab) == before and tab.is_disabled("Undo")
  enter_text(tab, "Name", "🐢".repeat(30))
  expect listed(tab) == ["{"🐢".repeat(30)}: None yet"]
}

test "a name is saved as it's typed, as one step of Undo, and too long a one leaves the old" {
  tab = open_editor()
  tab.type("Name", "")
  for key in ["H", "i"] { tab.press(key) }
  expect saved_notebook(tab).course("0")?.name == "Hi" and refusal(tab) == ""
  tab.press("enter")
  tab.type("Name", "a".repeat(30))
  tab.press("a")
  expect saved_notebook(tab).course("0")?.name == "Hi" and tab.value("Name") == "a".repeat(31)
  tab.focus("X")
  expect tab.value("Name") == "Hi" and refusal(tab) == "A name has 1 to 30 characters."
  tab.click("Undo")
  expect tab.value("Name") == "My course" and tab.is_disabled("Undo")
}

test "a clear place can be typed even if the place halfway is taken" {
  tab = open_editor()
  place_at(tab, 680, 100)
  expect refusal(tab) == "" and pieces_shown(tab) == ["Mabel at 680, 100", "Lettuce at 680, 300"]
  tab.type("Y", "300")
  tab.focus("Name")
  expect refusal(tab) == "Mabel would overlap a lettuce." and place_shown(tab) == "680, 100"
}

test "a facing can be typed a key at a time, with a minus sign, or stepped with the arrows" {
  tab = open_editor()
  tab.focus("Facing")
  for key in ["ctrl+a", "backspace", "-", "9", "0", "enter"] { tab.press(key) }
  expect refusal(tab) == "" and tab.value("Facing") == "270"
  tab.press("up")
  expect saved_notebook(tab).course("0")
    == course_of([tortoise_at(:mabel, 260, 300, facing: 285), lettuce_at(680, 300)])
}

test "tortoises who are lent or asleep keep their hairdos, whatever happens in the playpen" {
  set_time_limit(120s)
  tab = open_editor()
  expect not tab.is_visible("Asleep")
  for (name, x, y, part) in [("Otto", 200, 450, "On loan"), ("Grandpa", 480, 150, "Asleep")] {
    tab.click("Add {name}")
    place_at(tab, x, y)
    tab.click(part)
  }

  tab.type("Piece", "Mabel at 260, 300")
  tab.click("Remove")
  tab.type("Piece", "Lettuce at 680, 300")
  place_at(tab, 600, 450)
  before = saved_notebook(tab).course("0")
  tab.click("Playpen")
  for name in ["Otto", "Grandpa"] {
    for label in [name, "Flip {name} over", "Fresh tufts"] { tab.click(label) }
  }

  expect saved_notebook(tab).course("0") == before and listed(tab).size == 1
  tab.click("Play My course")
  for key in ["f", "n", "f"] { tab.press(key) }
  expect tab.is_visible("Grandpa is not to be disturbed.")
  expect result_of(tab, "Brisk") == "Munch, munch! All eaten in 5.8 s."
  expect saved_notebook(tab).best(:course("0", before else Course())) == 2791
  tab.click("Try again")
  expect result_of(tab, "Slow").starts_with("You woke Grandpa!")
}

test "the fullest course takes no more pots or lettuces, and its editor fits a phone" {
  tab = open_editor(course: course_of(fullest_pieces(uncombed())))
  tab.resize(360, 740)
  tab.click("Add a pot")
  expect refusal(tab) == "A course can have 20 pots at most."
  tab.click("Add a lettuce")
  expect refusal(tab) == "A course can have 10 lettuces at most." and pieces_shown(tab).size == 36
  expect not tab.overflows_horizontally(css("html"))
}

test "a tortoise that has no room isn't added, and leaves nothing to undo" {
  tab = open_editor(course: course_of(crowded_pieces()))
  tab.click("Add Pip")
  expect refusal(tab) == "There's no room for that. Clear some first." and tab.is_disabled("Undo")
}

test "nothing that a visitor does at random in the editor breaks the page" {
  set_time_limit(120s)
  open_editor().run_random_steps(60)
}
