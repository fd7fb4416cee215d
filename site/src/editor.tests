// Editing while another tab is open.
import test_tabs { BrowserTab, role }
import ./helpers {
  course_of, damaged_notes, enter_text, is_warning, listed, notes_of, open_course_list, open_editor,
  pieces_shown, place_at, place_shown, result_of, saved_notebook, store_notes, straight_mabel,
  unread_notes,
}
import ./rules/cast { own_hairdo }
import ./rules/course { Course }
import ./rules/piece { lettuce_at, tortoise_at }

with test_tabs

test "a course is played as it was entered, and its win counts for that layout" {
  set_time_limit(120s)
  here = open_course_list(courses: [Course()], combings: [straight_mabel])
  there = open_course_list()
  here.click("Play My course")
  there.click("Edit My course")
  there.press("n")
  place_at(there, 500, 300)
  for label in ["All my courses", "New course"] { there.click(label) }
  here.click("Start over")
  expect result_of(here, "Slow") == "Munch, munch! All eaten in 6.5 s."
  here.reload()
  expect listed(here) == ["My course: None yet", "My course: 6.5 s"]
  notebook = saved_notebook(here)
  expect notebook.course("0") == course_of([tortoise_at(:mabel, 260, 300), lettuce_at(500, 300)])
  expect notebook.best(:course("", Course())) == 3165
}

type Edit = key | number | name | new_piece | lending | undo

test "every edit starts from the newest saved course, and Undo stops at another tab's" {
  edit_kind = each(Edit.all)
  tab = open_editor()
  tab.press("right")
  theirs = course_of([tortoise_at(:mabel, 100, 100), lettuce_at(500, 500)], name: "Theirs")
  store_notes(tab, notes_of(courses: [theirs]), is_heard: false)
  match edit_kind {
    :key => tab.press("down")
    :number => enter_text(tab, "Y", "101")
    :name => enter_text(tab, "Name", "Mine")
    :new_piece => tab.click("Add a pot")
    :lending => tab.click("On loan")
    :undo => tab.click("Undo")
  }

  y = if edit_kind is :key | :number { 101 } else { 100 }
  expect pieces_shown(tab)[0] == "Mabel at 100, {y}"
    and pieces_shown(tab).has("Lettuce at 500, 500")
  if edit_kind != :undo {
    expect saved_notebook(tab).course("0") != theirs
    tab.click("Undo")
  }

  expect tab.is_disabled("Undo") and saved_notebook(tab).course("0") == theirs
}

test "two tabs edit one course by turns, and each sees the other's work" {
  set_time_limit(120s)
  here = open_editor(combings: [straight_mabel])
  there = open_course_list()
  there.click("Edit My course")
  for tab in [here, there] { tab.press("n") }
  for (tab, key) in [(here, "right"), (there, "down"), (here, "right"), (there, "down")] {
    tab.press(key)
  }

  expect place_shown(here) == "682, 302" and here.is_disabled("Undo")

  // An edit that's taken back is still another tab's edit.
  here.press("up")
  for key in ["left", "ctrl+z"] { there.press(key) }
  expect place_shown(here) == "682, 301" and here.is_disabled("Undo")

  // Combing there, or a new course, is no edit of this one.
  here.press("up")
  for label in ["Play", "Flip Mabel over", "Fresh tufts", "All my courses", "New course"] {
    there.click(label)
  }

  here.click("Undo")
  expect place_shown(here) == "682, 301" and saved_notebook(here).courses.size == 2
}

test "whoever is editing a course that's deleted is told, and goes back to the list" {
  (is_heard, step) = each((true, ""), (false, "Add a pot"), (false, "Undo"), (false, "Play"))
  tab = open_editor()
  tab.press("right")
  store_notes(tab, notes_of(), is_heard: is_heard)
  if step != "" { tab.click(step) }
  expect tab.texts(role(:alert)) == ["That course was deleted in another tab."]
  expect tab.is_visible("New course") and saved_notebook(tab).courses.is_empty()
  tab.click("Playpen")
  expect tab.count(role(:alert)) == 0
}

test "if saved work is damaged during an edit, the page warns, and the next change saves the course" {
  tab = open_editor()
  store_notes(tab, damaged_notes)
  expect is_warning(tab)
  tab.press("right")
  expect not is_warning(tab) and unread_notes(tab) == damaged_notes
  expect saved_notebook(tab).course("0")
    == course_of([tortoise_at(:mabel, 261, 300), lettuce_at(680, 300)])
}

test "a course can be made, edited and played while the browser can't save it" {
  tab = open_course_list()
  tab.set_storage_full(true)
  tab.click("New course")
  for key in ["right", "right", "ctrl+z"] { tab.press(key) }
  for label in ["Play", "Edit"] { tab.click(label) }
  expect place_shown(tab) == "261, 300"
}

fn edit_course(tab: BrowserTab, name: Str) {
  for target in [role(:tab, "My courses"), "Edit {name}"] { tab.click(target) }
}

fn remove_otto(tab: BrowserTab) {
  tab.type("Piece", "Otto at 200, 450")
  tab.click("Remove")
}

test "each course keeps its own Undo while another is edited, until another tab changes it" {
  otto = tortoise_at(:otto, 200, 450, part: :on_loan(own_hairdo(:otto)))
  (a, b) = (course_of(Course().plan.pieces + [otto], name: "A"), Course { ..Course(), name: "B" })
  tab = open_course_list(courses: [a, b])
  edit_course(tab, "A")
  remove_otto(tab)
  for label in ["Playpen", "Otto", "Flip Otto over", "Fresh tufts"] { tab.click(label) }
  edit_course(tab, "B")
  tab.click("Add a pot")

  edit_course(tab, "A")
  expect tab.is_enabled("Undo")
  tab.click("Undo")
  expect saved_notebook(tab).course("0") == a
  edit_course(tab, "B")
  expect pieces_shown(tab).has("Pot at 480, 300")
  tab.click("Undo")
  expect saved_notebook(tab).course("1") == b

  edit_course(tab, "A")
  remove_otto(tab)
  edit_course(tab, "B")
  there = open_course_list()
  edit_course(there, "A")
  enter_text(there, "Name", "Theirs")
  edit_course(tab, "Theirs")
  expect tab.is_disabled("Undo") and pieces_shown(tab).size == 2
}
