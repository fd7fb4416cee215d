// The Undo of the bench and of the editor, against a plain model of both.
import random
import test_tabs { BrowserTab, css, role }
import ./helpers {
  combed_straight, mabel_in_course, notes_of, open_course_list, saved_notebook, store_notes,
  stored_notes,
}
import ./rules/course { Course }
import ./rules/cut { Cut }
import ./rules/piece { lettuce_at }

with test_tabs

// What's done to one course, by this tab or by another.
table Deed               | is_theirs: Bool {
  edit_layout            | false
  undo_edit              | false
  comb                   | false
  undo_combing           | false
  their_edit             | true
  their_combing          | true
  their_edit_put_back    | true
  their_combing_put_back | true
}

// All that a course has been, and that its Mabel has worn, since another tab last changed that.
data Trail { id: Text, courses: List<Course>, hairdos: List<Hairdo> }

fn Trail.course(self) -> Course { @courses[@courses.size - 1] }
fn Trail.hairdo(self) -> Hairdo { @hairdos[@hairdos.size - 1] }

fn notes_for(trails: [Trail]) -> Text {
  notes_of(
    courses: trails.map(it => it.course()),
    combings: trails.map(it => mabel_in_course(it.id, it.hairdo())),
  )
}

// Checks that Undo is there just when there's a step to take back, and takes it back.
fn undo_in<T: Copy>(tab: BrowserTab, edit versions: List<T>) {
  expect tab.is_enabled("Undo") == (versions.size > 1)
  if versions.size == 1 { return }
  tab.click("Undo")
  _ = versions.pop()
}

fn carry_out(tab: BrowserTab, edit trails: List<Trail>, index: Int, deed: Deed) {
  before = copy trails[index]
  if deed is :edit_layout | :undo_edit {
    for target in [role(:tab, "My courses"), "Edit {before.id}"] { tab.click(target) }
  } else if deed is :comb | :undo_combing {
    for target in [role(:tab, "My courses"), "Play {before.id}", "Flip Mabel over"] {
      tab.click(target)
    }
  }

  match deed {
    :edit_layout => {
      tab.click("Add a pot")
      trails[index].courses.push(saved_notebook(tab).courses[before.id].course)
    }
    :comb => {
      tab.press_in(css(".marker:nth-child(1) .tuft"), "enter")
      trails[index].hairdos.push(saved_notebook(tab).courses[before.id].combing[:mabel])
    }
    :undo_edit => undo_in(tab, edit trails[index].courses)
    :undo_combing => undo_in(tab, edit trails[index].hairdos)
    :their_edit | :their_edit_put_back => {
      lettuce = before.course().plan.pieces.last() else panic("a course has a lettuce")
      plan = before.course().plan.replacing(lettuce, lettuce_at(lettuce.x + 1, lettuce.y))
      trails[index].courses = [Course { ..before.course(), plan }]
      store_notes(tab, notes_for(trails))
      if deed == :their_edit_put_back { trails[index].courses = [before.course()] }
      store_notes(tab, notes_for(trails))
    }
    :their_combing | :their_combing_put_back => {
      var cuts: List<Cut> = before.hairdo()
      cuts[11].bearing = (cuts[11].bearing + 1) % 360
      trails[index].hairdos = [cuts]
      store_notes(tab, notes_for(trails))
      if deed == :their_combing_put_back { trails[index].hairdos = [before.hairdo()] }
      store_notes(tab, notes_for(trails))
    }
  }

  expect stored_notes(tab) == notes_for(trails)
}

test "Undo takes back all my own steps in a course, and none of another course's or another tab's" {
  set_time_limit(120s)
  theirs = each(Deed.all.filter(it => it.is_theirs))
  mine = Deed.all.filter(it => not it.is_theirs)
  var rng = random.new(u64(Int(theirs)))
  var trails = ["0", "1"].map(id => Trail {
    id,
    courses: [Course { ..Course(), name: id }],
    hairdos: [combed_straight()],
  })

  tab = open_course_list()
  store_notes(tab, notes_for(trails))

  // Both courses are edited and combed, in any order, before another tab changes one and after.
  var steps: List<(Int, Deed)> = [(0, :edit_layout), (0, :comb), (1, :edit_layout), (1, :comb)]
  rng.shuffle(edit steps)
  steps.push((rng.below(2), theirs))
  for _ in 0..4 { steps.push((rng.below(2), mine[rng.below(mine.size)])) }
  for (index, deed) in steps { carry_out(tab, edit trails, index, deed) }

  for index in 0..2 {
    for _ in 0..trails[index].courses.size { carry_out(tab, edit trails, index, :undo_edit) }
    for _ in 0..trails[index].hairdos.size { carry_out(tab, edit trails, index, :undo_combing) }
  }
}
