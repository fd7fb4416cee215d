import test_tabs { css, role, wait }
import ./helpers {
  comb_fresh_mabel, course_of, damaged_notes, is_warning, listed, notes_of, open_course_list,
  open_workshop, point_on_table, report, result_of, saved_notebook, shell_at, store_notes,
  straight_mabel, ticked, tuft_label,
}
import ./rules/cast { own_hairdo }
import ./rules/course { Course }
import ./rules/piece { lettuce_at, pot_at, tortoise_at }

with test_tabs

test "a new course is a puzzle of its own, and its hairdo and time outlast a reload" {
  set_time_limit(120s)
  tab = open_course_list()
  for label in ["New course", "Play"] { tab.click(label) }
  comb_fresh_mabel(tab)
  expect result_of(tab, "Slow") == "Munch, munch! All eaten in 6.5 s."
  tab.click("Back to my courses")
  expect tab.is_visible("New course") and tab.count(css(".solved")) == 0
  tab.reload()
  expect listed(tab) == ["My course: 6.5 s"]
  notebook = saved_notebook(tab)
  expect notebook.best(:course("", Course())) == 3165
  expect notebook.hairdo(:playpen, :mabel) is none and notebook.hairdo(:first_steps, :mabel) is none
  for label in ["Play My course", "Flip Mabel over"] { tab.click(label) }
  for number in 1..=12 {
    expect tuft_label(tab, number) == "Tuft {number}: long, 40° to the tail"
  }
}

test "in a course, dragging Mabel scrubs the table, and flipping her starts over" {
  tab = open_course_list(courses: [Course()], combings: [straight_mabel])
  tab.click("Play My course")
  point_on_table(tab, 260.0, 300.0)
  tab.pointer_down()
  point_on_table(tab, 260.0, 450.0)
  wait(400ms)
  expect report(tab).starts_with("Keep scrubbing") and shell_at(tab, 260.0, 300.0) == :mabel
  tab.pointer_up()
  tab.click("Slow")
  wait(3s)
  expect shell_at(tab, 260.0, 300.0) is none
  tab.click("Flip Mabel over")
  tab.click("Set Mabel down")
  wait(400ms)
  expect tab.texts(css(".score")) == ["0 of 1 · 0.0 s"] and shell_at(tab, 260.0, 300.0) == :mabel
}

test "the card for waking Grandpa leads back to the list too" {
  grandpa = tortoise_at(:grandpa, 480, 150, part: :asleep(own_hairdo(:grandpa)))
  course = course_of([grandpa, tortoise_at(:otto, 200, 450), lettuce_at(600, 450)], name: "Hush")
  tab = open_course_list(courses: [course])
  tab.click("Play Hush")
  expect result_of(tab, "Slow").starts_with("You woke Grandpa!")
  tab.click("Back to my courses")
  expect tab.texts(css("td .best")) == ["None yet"]
}

test "deleting asks first, and leaves the other courses in their order" {
  tab = open_course_list(courses: ["A", "B", "C"].map(name => Course { ..Course(), name }))
  for label in ["Delete A", "Cancel"] { tab.click(label) }
  expect listed(tab).size == 3
  tab.click("Delete A")
  expect tab.is_visible("Delete “A”?")
  tab.click("Delete")
  tab.reload()
  expect listed(tab) == ["B: None yet", "C: None yet"]
}

test "a long list goes on to a second page, and fits a phone" {
  tab = open_course_list(courses: List.filled_by(26, i => Course {
    ..Course(),
    name: "Course {i + 1}",
  }))

  tab.resize(360, 740)
  expect listed(tab).size == 25 and not tab.overflows_horizontally(css("html"))
  tab.click("Next page")
  expect tab.texts(css("td .name")) == ["Course 26"]
  for label in ["Delete Course 26", "Delete"] { tab.click(label) }
  expect tab.count(css("td .name")) == 25
}

test "the game's keys rest while the list is showing, and the playpen is laid afresh after it" {
  tab = open_workshop()
  tab.click(role(:tab, "My courses"))
  for key in ["1", "f"] { tab.press(key) }
  tab.click("Playpen")
  expect report(tab).starts_with("The table is still") and tab.is_visible("Flip Mabel over")
}

test "work that was saved before there were courses opens, and keeps its time" {
  tab = open_workshop()
  store_notes(tab, `{"hairdos":{},"best_steps":{"first_steps":2400}}`)
  tab.reload()
  expect not is_warning(tab) and ticked(tab) == ["First steps"]
  expect listed(tab).is_empty() and tab.has_text(css(".empty"), "Press New course")
  tab.click("New course")
  expect listed(tab) == ["My course: None yet"] and saved_notebook(tab).best(:first_steps) == 2400
}

test "saved work with a pot on a tortoise is damaged" {
  course = course_of([tortoise_at(:mabel, 260, 300), lettuce_at(680, 300), pot_at(470, 300, 40)])
  tab = open_course_list(courses: [course])
  expect not is_warning(tab) and listed(tab).size == 1
  store_notes(tab, notes_of(courses: [course]).replace("470", "260"))
  tab.reload()
  expect is_warning(tab) and listed(tab).is_empty() and is_warning(tab)
}

test "a course that another tab deletes can be played on, and doesn't come back" {
  set_time_limit(120s)
  here = open_course_list(courses: [Course()], combings: [straight_mabel])
  there = open_course_list()
  here.click("Play My course")
  for label in ["Delete My course", "Delete", "New course"] { there.click(label) }
  expect result_of(here, "Slow") == "Munch, munch! All eaten in 6.5 s."
  for label in ["Flip Mabel over", "Fresh tufts"] { here.click(label) }
  here.reload()
  expect listed(here) == ["My course: 6.5 s"]
  expect saved_notebook(here).courses.all((id, kept) => id != "0" and kept.combing.is_empty())
}

test "playing a course that has gone, before this tab has heard so, says why it can't be" {
  tab = open_course_list(courses: [Course()])
  store_notes(tab, notes_of(), is_heard: false)
  tab.click("Play My course")
  expect tab.texts(role(:alert)) == ["That course was deleted in another tab."]
  expect tab.count(css("td .name")) == 0
}

test "when one of two courses is damaged, the warning names courses, and I'm not told I have none" {
  tab = open_course_list()
  expect tab.texts(css(".empty"))
    == ["You have no courses yet. Press New course to lay one out, or open a link from a friend."]

  other = course_of([tortoise_at(:mabel, 333, 300), lettuce_at(680, 300)])
  store_notes(tab, notes_of(courses: [Course(), other]).replace("333", "5"))
  tab.reload()
  expect listed(tab).is_empty() and not tab.screen().contains("no courses")
  expect tab.texts(role(:alert))
    == ["Your saved hairdos, courses and best times can't be read, but you can still play."]
}

test "the list says that I have no courses just when what's saved can be read, and has none" {
  is_reloaded = each(true, false)
  tab = open_course_list()
  two = notes_of(courses: [Course(), Course { ..Course(), name: "Other" }], combings: [
    straight_mabel,
  ])
  texts: List<(Text?, Bool)> = [
    (two.replace("260", "5"), false),
    (none, true),
    (two.replace("Other", ""), false),
    (two.replace(`"slant":40`, `"slant":46`), false),
    (notes_of(), true),
    (two.first_bytes(two.size / 2), false),
    (damaged_notes, false),
    ("", false),
    (`{"best_steps":{"first_steps":2400}}`, true),
    (two, false),
  ]

  for (text, has_none) in texts {
    store_notes(tab, text)
    if is_reloaded { tab.reload() }
    tab.click(role(:tab, "My courses"))
    expect tab.screen().contains("no courses") == has_none
  }
}
