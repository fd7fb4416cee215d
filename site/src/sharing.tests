import test_tabs { BrowserTab, css, role, wait }
import ./helpers {
  color_on_table, comb_fresh_mabel, combed_straight, course_of, enter_text, fullest_pieces, listed,
  mabel_in_course, notes_of, open_course_list, open_editor, open_workshop, place_at, report,
  result_of, saved_notebook, shell_at, store_notes, stored_notes, straight_mabel,
}
import ./rules/piece { lettuce_at, pot_at, tortoise_at }
import ./rules/styles { hairdo_of }

with test_tabs

// Closes the dialog that Share has opened, and returns its link without the site's name.
fn copied_link(tab: BrowserTab) -> Text {
  link = tab.value("Link")
  expect tab.copied() == link and tab.is_visible("The link is copied.")
  tab.click("Done")
  (page, some(fragment)) = link.cut('#') else panic("there's no course in it")
  expect page.starts_with("http") and page.ends_with("/")
  "/#{fragment}"
}

fn shared(tab: BrowserTab, name: Str) -> Text {
  tab.click("Share {name}")
  copied_link(tab)
}

fn open_as_friend(link: Str) -> BrowserTab { open_workshop(address: link, browser: "friend") }

const sorry =
  "That link's course is cut short, can't be read or breaks a rule, so here's the playpen."

test "a friend sees a shared course, and gets it only by agreeing, with no combing or time" {
  set_time_limit(120s)
  name = "Pip & Fig's #1 100% 🐢"
  mine = open_editor(combings: [straight_mabel])
  mine.click("Add a pot")
  enter_text(mine, "Radius", "40")
  place_at(mine, 470, 370)
  enter_text(mine, "Name", name)
  mine.click("Play")
  expect result_of(mine, "Slow") == "Munch, munch! All eaten in 7.1 s."
  mine.click("Back to my courses")
  link = shared(mine, name)
  mine.close()

  tab = open_as_friend(link)
  tab.reload()
  wait(400ms)
  expect tab.texts(css("h2")) == [name] and shell_at(tab, 260.0, 300.0) == :mabel
  expect color_on_table(tab, 470.0, 370.0).a == 255 and color_on_table(tab, 680.0, 300.0).a == 255
  expect tab.stored_keys(:local).is_empty()
  tab.click("Add to my courses")
  expect tab.address() == "/" and listed(tab) == ["{name}: None yet"]
  tab.visit(link)
  comb_fresh_mabel(tab)
  expect result_of(tab, "Slow") == "Munch, munch! All eaten in 7.1 s."
  course = course_of(
    [tortoise_at(:mabel, 260, 300), pot_at(470, 370, 40), lettuce_at(680, 300)],
    name: name,
  )
  expect saved_notebook(tab).best(:course("", course)) == 3413 and listed(tab) == ["{name}: 7.1 s"]
}

test "the fullest course comes through a link whole" {
  hairdo = hairdo_of(:spin_left, :circle_right, :sidle_left)
  course = course_of(fullest_pieces(hairdo), name: "🐢".repeat(30))
  link = shared(open_course_list(courses: [course], combings: [straight_mabel]), course.name)
  tab = open_as_friend(link)
  tab.click("Add to my courses")
  expect link.size < 1500 and saved_notebook(tab).courses.values().map(it => it.course) == [course]
}

test "a link that can't be opened gives the sentence and the playpen, and saves nothing" {
  link = link_to(Course())
  tab = open_as_friend("/#{link[..link.size - 1]}")
  expect tab.texts(role(:alert)) == [sorry] and report(tab).starts_with("Buzzing")
  for broken in [link[..40], link[..8], "course=", "c", "course=%E0%A4%A", link + "A"] {
    tab.click("Roundabout")
    expect tab.count(role(:alert)) == 0
    tab.visit("/#{broken}")
    expect tab.texts(role(:alert)) == [sorry] and tab.is_visible("Grandpa") and tab.address() == "/"
  }

  expect tab.stored_keys(:local).is_empty()
}

test "an offer can be turned down or left, and is then forgotten" {
  tab = open_as_friend("/")
  tab.visit("/#{link_to(Course())}")
  expect tab.is_visible("Add to my courses")
  step = each("No thanks", "Playpen", "back")
  if step == "back" { tab.back() } else { tab.click(step) }
  expect tab.is_visible("Flip Mabel over") and tab.address() == "/"
  expect tab.stored_keys(:local).is_empty()
}

test "a link is offered unless I have both its name and its layout, even if I've only just got them" {
  moved = course_of([tortoise_at(:mabel, 260, 300), lettuce_at(681, 300)])
  near_misses: List<Course> = [Course { ..Course(), name: "My Course" }, moved]
  tab = open_course_list(courses: near_misses)
  tab.visit("/#{link_to(Course())}")
  theirs =
    notes_of(courses: near_misses + [Course()], combings: [mabel_in_course("2", combed_straight())])
  store_notes(tab, theirs, is_heard: false)
  tab.click("Add to my courses")
  expect stored_notes(tab) == theirs and tab.is_visible("Plods forward")
}

test "Share gives the newest saved course, even if this tab hasn't heard of it yet" {
  tab = open_course_list(courses: [Course()])
  lunch = course_of([tortoise_at(:mabel, 260, 300), lettuce_at(500, 300)], name: "Lunch")
  store_notes(tab, notes_of(courses: [lunch]), is_heard: false)
  tab.click("Share My course")
  expect tab.texts(css(".share h2")) == ["Share “Lunch”"]

  friend = open_as_friend(copied_link(tab))
  expect friend.texts(css("h2")) == ["Lunch"]
  expect friend.attribute(css("#table"), "aria-label")
    == "The layout: Mabel at 260, 300; Lettuce at 500, 300"
}
