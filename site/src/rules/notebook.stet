// What's kept between visits: the hairdos that have been changed, the best times and the courses.
import json { Json }
import ./cast { Character }
import ./course { Course, CourseId }
import ./plan { Plan }
import ./stages { Stage }
import ./tortoise { Hairdo }

// What's combed in a course is kept with it, so that it goes when the course does.
pub data Kept { course: Course, combing: Map<Character, Hairdo> = Map() }

// The keys are names, so a stage or a tortoise can be added or dropped without spoiling the rest.
// `best_steps` is in an attempt's ticks, and keeps the name that it's saved under. A course's best
// time is kept under its layout, and outlasts the course.
pub type Notebook {
  hairdos: Map<Text, Hairdo> = Map(),
  best_steps: Map<Text, u32> = Map(),
  pub readonly courses: Map<CourseId, Kept> = Map(),
  best_by_plan: Map<Plan, u32> = Map(),
}
  // No best time is ever lost, or replaced by a slower one.
  claim every method {
    every name, best in old @best_steps { @best_steps.get(name) is some(now) and now <= best }
  }
  claim every method {
    every plan, best in old @best_by_plan { @best_by_plan.get(plan) is some(now) and now <= best }
  }
  // Only a win sets one.
  claim every method except [note_win] {
    identical(@best_steps, old @best_steps) and identical(@best_by_plan, old @best_by_plan)
  }
  // Playing never changes a course, nor brings back one that has been deleted.
  claim every method except [add_course, revise_course, delete_course] {
    every id: CourseId { @course(id) == old @course(id) }
  }

pub Notebook is Json

pub fn Notebook.new() -> Notebook { Notebook {} }

fn page_for(stage: Stage, character: Character) -> Text { "{stage.key}/{character.name}" }

pub fn Notebook.hairdo(self, stage: Stage, character: Character) -> Hairdo? {
  if stage is :course(id, _) { return (try @courses.get(id)).combing.get(character) }
  @hairdos.get(page_for(stage, character))
}

// Whether what's noted for `stage` is found `here`. A course is the same stage through all its
// edits, and nothing is noted for one that has been deleted.
spec fn Notebook.notes_reach(self, stage: Stage, here: Stage) -> Bool {
  if stage is :course(id, _) {
    here is :course(other, _) and other == id and @courses.has(id)
  } else {
    here == stage
  }
}

pub fn Notebook.note_hairdo(edit self, stage: Stage, character: Character, hairdo: Hairdo) {
  // It's noted for that tortoise in that stage, and for no other.
  claim every here: Stage {
    every who: Character {
      is_noted = (old self).notes_reach(stage, here) and who == character
      @hairdo(here, who) == if is_noted { some(hairdo) } else { old @hairdo(here, who) }
    }
  }

  if stage is :course(id, _) {
    if edit @courses.get(id) is some(kept) { kept.combing[character] = hairdo }
  } else {
    @hairdos[page_for(stage, character)] = hairdo
  }
}

pub fn Notebook.note_hairdos(edit self, stage: Stage, characters: [Character], hairdo: Hairdo) {
  // It's noted for just those tortoises, and in no other stage or course.
  claim every here: Stage {
    every who: Character {
      is_noted = (old self).notes_reach(stage, here) and characters.has(who)
      @hairdo(here, who) == if is_noted { some(hairdo) } else { old @hairdo(here, who) }
    }
  }

  for character in characters { @note_hairdo(stage, character, hairdo) }
}

pub fn Notebook.best(self, stage: Stage) -> u32? {
  if stage is :course(_, course) { return @best_by_plan.get(course.plan) }
  @best_steps.get(stage.key)
}

pub fn Notebook.note_win(edit self, stage: Stage, ticks: u32) {
  // It counts for that puzzle, or for every course with that layout, and for no other. A slower win
  // never replaces a quicker one.
  claim every here: Stage {
    is_won = if stage is :course(_, won) {
      here is :course(_, course) and course.plan == won.plan
    } else {
      here == stage
    }

    @best(here)
      == if is_won { some(min(ticks, old @best(here) else ticks)) } else { old @best(here) }
  }

  claim identical(@hairdos, old @hairdos) and identical(@courses, old @courses)

  best = min(ticks, @best(stage) else ticks)
  if stage is :course(_, course) {
    @best_by_plan[course.plan] = best
  } else {
    @best_steps[stage.key] = best
  }
}

pub fn Notebook.course(self, id: CourseId) -> Course? { @courses.get(id)?.course }

// The first course that has this one's name and layout.
pub fn Notebook.id_of(self, course: Course) -> CourseId? {
  claim if result is some(id) {
    @course(id) == course
  } else {
    every _, kept in @courses { kept.course != course }
  }

  for id, kept in @courses {
    if kept.course == course { return id }
  }

  none
}

pub fn Notebook.add_course(edit self, id: CourseId, course: Course) {
  require not @courses.has(id)

  // It begins with no combing, and leaves all else as it was.
  claim @courses.get(id) == Kept { course } and identical(@hairdos, old @hairdos)
  claim every other: CourseId {
    other == id or @courses.get(other) == old @courses.get(other)
  }

  @courses[id] = Kept { course }
}

// Returns false, and changes nothing, unless the saved course is still the one that was edited.
pub fn Notebook.revise_course(edit self, id: CourseId, edited: Course, next: Course) -> Bool {
  claim result == (old @course(id) == edited)
  claim if result { @course(id) == next } else { identical(self, old self) }

  // Its combing is kept, and all else stays as it was.
  claim @courses.get(id)?.combing == old @courses.get(id)?.combing
    and identical(@hairdos, old @hairdos)
  claim every other: CourseId {
    other == id or @courses.get(other) == old @courses.get(other)
  }

  if @course(id) != edited { return false }
  @courses[id].course = next
  true
}

pub fn Notebook.delete_course(edit self, id: CourseId) {
  // Its combing goes with it, and all else stays as it was.
  claim not @courses.has(id) and identical(@hairdos, old @hairdos)
  claim every other: CourseId {
    other == id or @courses.get(other) == old @courses.get(other)
  }

  @courses.retain((other, _) => other != id)
}

test "a slower win leaves the best time alone" {
  var notebook = Notebook {}
  for ticks in [u32(900), 700, 800] { notebook.note_win(:roundabout, ticks) }
  expect notebook.best(:roundabout) == 700 and notebook.best(:nap_time) is none
}
