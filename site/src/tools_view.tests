// Comb all alike.
import json
import test_tabs { BrowserTab, role, wait }
import ./helpers {
  Combing, comb_belly, comb_fresh_mabel, combed_straight, course_of, enter_text, forecast, listed,
  notes_of, open_course_list, open_still_workshop, place_at, result_of, saved_notebook, score,
  shell_at, store_notes, stored_notes, straight_mabel, stroke_belly, tuft_label,
}
import ./rules/cast { Character, everyone, own_hairdo }
import ./rules/course { Course }
import ./rules/piece { lettuce_at, tortoise_at }
import ./rules/styles { hairdo_of }

with test_tabs

const all_but_mabel: List<Character> = Character.all.filter(it => it != :mabel)

const like_mabel: List<Text> = ["Plods forward", "Spins right", "Backs away"]
const like_dizzy: List<Text> = ["Spins right", "Circles left", "Spins left"]
const upright: List<Text> = ["Stands still", "Stands still", "Stands still"]
const straight: List<Text> = ["Plods forward", "Stands still", "Stands still"]

fn forecast_for(tab: BrowserTab, character: Character) -> List<Text> {
  tab.click(character.label)
  forecast(tab)
}

fn is_buzzing(tab: BrowserTab) -> Bool { tab.attribute("Buzzer", "aria-pressed") == "true" }

// Whether those who are on their feet are drawn in their first places in the playpen.
fn are_in_ring(tab: BrowserTab, but_for: [Character]) -> Bool {
  everyone()
    .filter(it => not but_for.has(it.character))
    .all(it => shell_at(tab, it.body.center.x, it.body.center.y) == it.character)
}

test "one press gives all six Mabel's hairdo, moves nobody, and is saved for the playpen alone" {
  tab = open_still_workshop()
  for label in ["Flip Mabel over", "Comb all alike"] { tab.click(label) }
  wait(1s)
  expect are_in_ring(tab, [:mabel]) and tab.is_visible("Set Mabel down") and not is_buzzing(tab)
  for who in all_but_mabel {
    expect forecast_for(tab, who) == like_mabel and tab.is_visible("Flip {who.label} over")
    expect not tab.is_visible("Comb all alike")
  }

  copies: List<Combing> = all_but_mabel.map(who => (:playpen, who, own_hairdo(:mabel)))
  expect stored_notes(tab) == notes_of(combings: copies)
  tab.reload()
  for who in Character.all { expect forecast_for(tab, who) == like_mabel }
  tab.click("Remote control")
  expect forecast(tab) == ["Plods forward", "Spins left", "Spins right"]
  tab.click("Dinner for three")
  expect forecast_for(tab, :fig) == upright
}

// With their own hairdos, Brisk would walk Otto and Fig out of their places.
test "the buzzer goes on, Pip stays on her back, and the copies don't follow Mabel's next change" {
  tab = open_still_workshop()
  for label in ["Pip", "Flip Pip over", "Mabel", "Flip Mabel over", "Brisk", "Comb all alike"] {
    tab.click(label)
  }

  wait(3s)
  expect is_buzzing(tab) and tab.attribute("Brisk", "aria-pressed") == "true"
  expect are_in_ring(tab, [:mabel, :pip])
  tab.click("Fresh tufts")
  expect forecast(tab) == upright
  for who in all_but_mabel {
    expect forecast_for(tab, who) == like_mabel
    expect tab.is_visible("Set {who.label} down") == (who == :pip)
  }
}

test "two presses are one step of each other tortoise's own Undo, and none of Mabel's" {
  tab = open_still_workshop()
  for label in ["Flip Mabel over", "Comb all alike", "Comb all alike"] { tab.click(label) }
  for label in ["Dizzy", "Flip Dizzy over", "Undo"] { tab.click(label) }
  expect forecast(tab) == like_dizzy and tab.is_disabled("Undo")
  expect forecast_for(tab, :otto) == like_mabel
  tab.click("Mabel")
  expect tab.is_disabled("Undo")
}

test "Undo goes on past a press, to what was combed before it" {
  tab = open_still_workshop()
  for label in ["Dizzy", "Flip Dizzy over", "Fresh tufts"] { tab.click(label) }
  if each(true, false) { tab.click("Set Dizzy down") }
  for label in ["Mabel", "Flip Mabel over", "Comb all alike", "Dizzy"] { tab.click(label) }
  if tab.is_visible("Flip Dizzy over") { tab.click("Flip Dizzy over") }
  for gaits in [upright, like_dizzy] {
    tab.click("Undo")
    expect forecast(tab) == gaits
  }

  expect tab.is_disabled("Undo")
}

fn course_for_two() -> Course {
  course_of([
    tortoise_at(:mabel, 260, 150),
    tortoise_at(:fig, 700, 450, facing: 180),
    lettuce_at(680, 150),
    lettuce_at(200, 450),
  ])
}

fn link_shown(tab: BrowserTab) -> Text {
  for target in [role(:tab, "My courses"), "Share My course"] { tab.click(target) }
  link = tab.value("Link")
  tab.click("Done")
  link
}

test "a team wins a course with one hairdo, and only a press that changes one starts it over" {
  set_time_limit(120s)
  twin = Course { ..course_for_two(), name: "Its twin" }
  tab = open_course_list(courses: [course_for_two(), twin])
  link = link_shown(tab)
  tab.click("Play My course")
  comb_fresh_mabel(tab)
  for label in ["Flip Mabel over", "Comb all alike", "Set Mabel down"] { tab.click(label) }
  expect result_of(tab, "Slow") == "Munch, munch! All eaten in 8.0 s."
  expect saved_notebook(tab).best(:course("0", course_for_two())) == 3869
  expect saved_notebook(tab).courses["1"].combing.is_empty()

  for label in ["Flip Mabel over", "Slow"] { tab.click(label) }
  wait(2s)
  tab.click("Comb all alike")
  expect score(tab) == "0 of 2 · 2.0 s" and shell_at(tab, 615.0, 450.0) == :fig
  wait(2s)
  expect score(tab) == "0 of 2 · 4.0 s" and shell_at(tab, 505.0, 450.0) == :fig

  for label in ["Fresh tufts", "Comb all alike"] { tab.click(label) }
  wait(1s)
  expect score(tab) == "0 of 2 · 0.0 s" and shell_at(tab, 700.0, 450.0) == :fig
  expect not is_buzzing(tab) and tab.is_visible("Set Mabel down")
  expect forecast_for(tab, :fig) == upright
  expect link_shown(tab) == link and listed(tab)[0] == "My course: 8.0 s"
}

test "a lone tortoise has no such button, and in Dinner for three it combs Otto and Fig" {
  tab = open_course_list()
  for label in ["New course", "Play", "Flip Mabel over"] { tab.click(label) }
  expect tab.is_visible("Fresh tufts") and not tab.is_visible("Comb all alike")
  for label in ["First steps", "Flip Mabel over"] { tab.click(label) }
  expect tab.is_visible("Fresh tufts") and not tab.is_visible("Comb all alike")
  for label in ["Dinner for three", "Flip Mabel over"] { tab.click(label) }
  stroke_belly(tab, [(42.0, 0.0), (-42.0, 0.0)])
  tab.click("Comb all alike")
  for who in [Character.otto, :fig] { expect forecast_for(tab, who) == straight }
}

test "a press in Dinner for three outlasts a reload, and leaves the playpen's Otto as he was" {
  tab = open_still_workshop()
  for label in ["Dinner for three", "Flip Mabel over"] { tab.click(label) }
  comb_belly(tab, 180.0)
  tab.click("Comb all alike")
  tab.reload()
  expect forecast_for(tab, :otto) == ["Circles right", "Plods forward", "Spins right"]
  tab.click("Dinner for three")
  for who in [Character.otto, :fig] { expect forecast_for(tab, who) == straight }
}

test "there's no such button where the others are all asleep or on loan" {
  lent = tortoise_at(:otto, 260, 150, part: :on_loan(own_hairdo(:otto)))
  tab = open_course_list(courses: [course_of(Course().plan.pieces + [lent])])
  for label in ["Play My course", "Flip Mabel over"] { tab.click(label) }
  expect tab.is_visible("Fresh tufts") and not tab.is_visible("Comb all alike")
  for label in ["Nap time", "Flip Dizzy over"] { tab.click(label) }
  expect tab.is_visible("Fresh tufts") and not tab.is_visible("Comb all alike")
}

test "a press leaves a sleeping Grandpa alone, so it does nothing if my others are alike" {
  grandpa = tortoise_at(:grandpa, 480, 300, part: :asleep(hairdo_of(:forward, :backward, :still)))
  tab = open_course_list(courses: [course_of(course_for_two().plan.pieces + [grandpa])], combings: [
    straight_mabel,
  ])
  for label in ["Play My course", "Flip Mabel over", "Fresh tufts", "Frantic"] { tab.click(label) }
  wait(1s)
  (before, saved) = (score(tab), stored_notes(tab))
  tab.click("Comb all alike")
  expect score(tab) == before and before != "0 of 2 · 0.0 s" and is_buzzing(tab)
  expect forecast_for(tab, :grandpa) == ["Plods forward", "Backs away", "Stands still"]
  expect stored_notes(tab) == saved
}

test "a press is undone to what another tab combed, and no further" {
  (here, there) = (open_still_workshop(), open_still_workshop())
  here.click("Flip Mabel over")
  for label in ["Dizzy", "Flip Dizzy over", "Fresh tufts"] { there.click(label) }
  here.click("Comb all alike")
  expect forecast_for(here, :dizzy) == like_mabel and forecast(there) == like_mabel
  expect there.is_disabled("Undo")
  for label in ["Flip Dizzy over", "Undo"] { here.click(label) }
  expect forecast(here) == upright and here.is_disabled("Undo")
}

test "a press starts from what's saved, even if this tab hasn't heard of it yet" {
  tab = open_still_workshop()
  for label in ["Flip Mabel over", "Comb all alike"] { tab.click(label) }
  var theirs = saved_notebook(tab)
  theirs.note_hairdos(:playpen, [:mabel, :otto], combed_straight())
  theirs.note_hairdo(:playpen, :dizzy, own_hairdo(:dizzy))
  theirs.note_win(:roundabout, 4800)
  store_notes(tab, json.encode(theirs), is_heard: false)
  tab.click("Comb all alike")
  for who in Character.all { expect forecast_for(tab, who) == straight }
  expect saved_notebook(tab).best(:roundabout) == 4800

  // It was the other tab that gave Otto his.
  for label in ["Otto", "Flip Otto over"] { tab.click(label) }
  expect tab.is_disabled("Undo")
  for label in ["Dizzy", "Flip Dizzy over", "Undo"] { tab.click(label) }
  expect forecast(tab) == like_dizzy and tab.is_disabled("Undo")
}

// What keeps a press from being saved.
type Hindrance = storage_full | course_deleted

test "a press that can't be saved still combs them, and brings back no course" {
  tab = open_course_list(courses: [course_for_two()], combings: [straight_mabel])
  for label in ["Play My course", "Flip Mabel over"] { tab.click(label) }
  match each(Hindrance.all) {
    :storage_full => tab.set_storage_full(true)
    :course_deleted => store_notes(tab, notes_of(), is_heard: false)
  }

  before = stored_notes(tab)
  for label in ["Comb all alike", "Comb all alike", "Fig", "Flip Fig over"] { tab.click(label) }
  expect tuft_label(tab, 12) == "Tuft 12: long, 40° to the tail"
  expect stored_notes(tab) == before
  tab.click("Undo")
  expect forecast(tab) == upright and tab.is_disabled("Undo")
}

test "a press can be undone after the course has been renamed and rearranged" {
  pair = [tortoise_at(:mabel, 260, 150), tortoise_at(:fig, 700, 450)]
  tab = open_course_list(courses: [course_of(pair + [lettuce_at(680, 150)])])
  tab.click("Play My course")
  comb_fresh_mabel(tab)
  for label in ["Flip Mabel over", "Comb all alike", "Edit"] { tab.click(label) }
  enter_text(tab, "Name", "Lunch")
  tab.type("Piece", "Lettuce at 680, 150")
  place_at(tab, 680, 200)
  for label in ["Play", "Fig", "Flip Fig over"] { tab.click(label) }
  expect forecast(tab) == straight and tab.is_enabled("Undo")
  tab.click("Undo")
  expect tab.is_disabled("Fresh tufts") and tab.is_disabled("Undo")
  expect saved_notebook(tab).course("0") == course_of(pair + [lettuce_at(680, 200)], name: "Lunch")
}
