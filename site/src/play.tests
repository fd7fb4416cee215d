import test_tabs { css, wait }
import ./helpers {
  all_tufts, combed_straight, damaged_notes, forecast, is_warning, notes_of, open_still_workshop,
  store_notes, stored_notes, stroke_belly, ticked, tuft_label, unread_notes,
}
import ./rules/cut { Cut }

with test_tabs

const mabel_as_new: List<Text> = ["Plods forward", "Spins right", "Backs away"]

test "a hairdo outlasts a reload, belongs to its own stage, and can be put back as it came" {
  tab = open_still_workshop()
  tab.click("Flip Mabel over")
  tab.click("Fresh tufts")
  stroke_belly(tab, [(-42.0, 0.0), (42.0, 0.0)])
  tab.reload()
  expect forecast(tab) == ["Backs away", "Stands still", "Stands still"]
  tab.click("First steps")
  expect forecast(tab) == ["Stands still", "Stands still", "Stands still"]
  tab.click("Playpen")
  tab.click("Flip Mabel over")
  tab.click("Original tufts")
  expect forecast(tab) == mabel_as_new
}

test "a solved puzzle is ticked, and a slower win doesn't replace the best time" {
  set_time_limit(120s)
  tab = open_still_workshop()
  tab.click("First steps")
  tab.click("Flip Mabel over")
  stroke_belly(tab, [(42.0, 0.0), (-42.0, 0.0)])
  tab.click("Set Mabel down")
  expect tab.count(css(".solved")) == 0
  tab.click("Slow")
  wait(8s)
  expect tab.is_visible("That's your best yet.")
  tab.click("Try again")
  tab.click("Frantic")
  wait(2s)
  tab.click("Slow")
  wait(8s)
  expect tab.is_visible("Your best is 6.6 s.")
  tab.reload()
  expect ticked(tab) == ["First steps"]
}

// What another tab saves as it combs the playpen's Mabel.
fn their_combing() -> Text {
  theirs = all_tufts(Cut { length: :medium, bearing: 90, slant: 15 })
  notes_of(combings: [(:playpen, :mabel, theirs)])
}

// This is spelled out, since it's what players have in their browsers.
test "a hairdo is saved in the form that it always was, and a cut's missing parts are filled in" {
  cuts = List.filled(12, `{"length":"medium","bearing":90,"slant":15}`).join(",")
  expect their_combing()
    == `{"hairdos":{"playpen/mabel":[` + cuts + `]},"best_steps":{},"courses":{},"best_by_plan":[]}`

  tab = open_still_workshop()
  (cut, label) =
    each((`{"length":"short"}`, "short, upright"), (`{"slant":45}`, "long, 45° to the tail"))
  store_notes(tab, `{"hairdos":{"first_steps/mabel":[` + List.filled(12, cut).join(",") + `]}}`)
  for step in ["First steps", "Flip Mabel over"] { tab.click(step) }
  expect tuft_label(tab, 12) == "Tuft 12: {label}"
}

test "the time that's shown and saved doesn't depend on what was played before" {
  (rhythm, ending) =
    each(("Slow", List.filled(1, "Start over")), ("Frantic", ["Flip Mabel over", "Set Mabel down"]))

  tab = open_still_workshop()
  store_notes(tab, notes_of(combings: [(:first_steps, :mabel, combed_straight())]))
  for label in ["First steps", rhythm] { tab.click(label) }
  wait(1400ms)
  for label in ending { tab.click(label) }
  wait(2s)
  tab.click("Slow")
  wait(8s)
  expect tab.is_visible("All eaten in 6.5 s.")
  kept = stored_notes(tab) else panic("nothing is saved")
  expect kept.contains(`"best_steps":{"first_steps":3165}`)
}

test "a best time from an earlier visit is read in 480ths of a second" {
  (best, verdict) = each((2400, "Your best is 5.0 s."), (3360, "That's your best yet."))
  tab = open_still_workshop()
  store_notes(tab, "\{\"best_steps\":\{\"first_steps\":{best}}}")
  for label in ["First steps", "Flip Mabel over"] { tab.click(label) }
  stroke_belly(tab, [(42.0, 0.0), (-42.0, 0.0)])
  for label in ["Set Mabel down", "Slow"] { tab.click(label) }
  wait(8s)
  expect tab.is_visible("All eaten in 6.6 s.") and tab.is_visible(verdict)
}

test "a hairdo is saved for the tortoise that was combed, in the stage where it was" {
  tab = open_still_workshop()
  for label in ["Dinner for three", "Otto", "Flip Otto over"] { tab.click(label) }
  stroke_belly(tab, [(-42.0, 0.0), (42.0, 0.0)])
  tab.reload()
  tab.click("Otto")
  expect forecast(tab) == ["Circles right", "Plods forward", "Spins right"]
  tab.click("Dinner for three")
  expect forecast(tab) == ["Stands still", "Stands still", "Stands still"]
  tab.click("Otto")
  expect forecast(tab) == ["Backs away", "Stands still", "Stands still"]
}

test "waking Grandpa saves no time, and a win is saved for the puzzle that was won" {
  set_time_limit(120s)
  tab = open_still_workshop()
  tab.click("Nap time")
  tab.click("Slow")
  wait(3s)
  expect tab.is_visible("You woke Grandpa!") and tab.count(css(".solved")) == 0
  for label in ["Try again", "Flip Dizzy over", "Trim"] { tab.click(label) }
  for _ in 0..2 {
    for y in [-10.0, 10.0] { stroke_belly(tab, [(42.0, y), (-42.0, y)]) }
  }

  for label in ["Set Dizzy down", "Frantic"] { tab.click(label) }
  wait(12s)
  expect tab.is_visible("Munch, munch!")
  expect ticked(tab) == ["Nap time"]
}

test "a puzzle's clock waits while its tab is hidden, and isn't reset by choosing it again" {
  tab = open_still_workshop()
  tab.click("Remote control")
  wait(400ms)
  tab.click("Slow")
  wait(1s)
  expect tab.texts(css(".score")) == ["0 of 3 · 1.0 s"]
  tab.hide()
  wait(30s)
  tab.show()
  wait(200ms)
  tab.click("Remote control")

  // The first frame back counts for a quarter of a second, and the next for its own fifth.
  expect tab.texts(css(".score")) == ["0 of 3 · 1.4 s"]
}

test "starting over stops the buzzer in a puzzle, and leaves it on in the playpen" {
  tab = open_still_workshop()
  title = each("Playpen", "Roundabout")
  for label in [title, "Slow", "Start over"] { tab.click(label) }
  expect tab.attribute("Buzzer", "aria-pressed") == "{title == "Playpen"}"
}

test "combing a tortoise keeps the best times that an earlier visit saved" {
  tab = open_still_workshop()
  store_notes(tab, `{"hairdos":{},"best_steps":{"roundabout":4800}}`)
  tab.reload()
  tab.click("Flip Mabel over")
  tab.click("Fresh tufts")
  kept = stored_notes(tab) else panic("nothing is saved")
  expect kept.contains(`"playpen/mabel":[`) and kept.contains(`"best_steps":{"roundabout":4800}`)
  expect ticked(tab) == ["Roundabout"]
}

test "combing one tuft doesn't wipe out what was combed in another tab" {
  set_time_limit(120s)
  (here, there) = (open_still_workshop(), open_still_workshop())
  there.click("Flip Mabel over")
  stroke_belly(there, [(-42.0, 0.0), (42.0, 0.0)])
  here.click("Flip Mabel over")
  stroke_belly(here, [(11.0, 25.0), (11.0, 45.0)])
  there.reload()
  there.click("Flip Mabel over")
  expect tuft_label(there, 1) == "Tuft 1: long, 40° to the nose"
  expect tuft_label(there, 10) == "Tuft 10: short, 40° to the right"
}

// What this tab is doing while another one combs Mabel.
type Meanwhile = watching | grooming | hidden | frozen | in_a_puzzle

test "whatever a tab was doing, neither its tools nor its Undo go back past another tab's work" {
  meanwhile = each(Meanwhile.all)
  tab = open_still_workshop()
  for label in ["Flip Mabel over", "Fresh tufts"] { tab.click(label) }
  match meanwhile {
    :watching => tab.click("Set Mabel down")
    :grooming => {}
    :hidden | :frozen => tab.hide()
    :in_a_puzzle => tab.click("Roundabout")
  }

  their_notes = their_combing()
  store_notes(tab, their_notes, is_heard: meanwhile != :frozen)
  tab.show()
  tab.click("Playpen")
  if tab.is_visible("Flip Mabel over") { tab.click("Flip Mabel over") }
  expect tuft_label(tab, 1) == "Tuft 1: medium, 15° to the right" and tab.is_disabled("Undo")

  stroke_belly(tab, [(11.0, 25.0), (11.0, 45.0)])
  expect tuft_label(tab, 10) == "Tuft 10: medium, 40° to the right"
  tab.click("Undo")
  expect tab.is_disabled("Undo") and stored_notes(tab) == their_notes
}

test "a tortoise that's on its back takes another tab's combing even while it's off the bench" {
  tab = open_still_workshop()
  for label in ["Flip Mabel over", "Dizzy", "Flip Dizzy over"] { tab.click(label) }
  theirs = their_combing()
  store_notes(tab, theirs, is_heard: each(true, false))
  tab.click("Mabel")
  stroke_belly(tab, [(11.0, 25.0), (11.0, 45.0)])
  tab.reload()
  tab.click("Flip Mabel over")
  for number in 1..=12 {
    slant = if number == 10 { 40 } else { 15 }
    expect tuft_label(tab, number) == "Tuft {number}: medium, {slant}° to the right"
  }
}

// The ways to change a hairdo.
type Change = stroke | arrow_key | fresh_tufts | undo

test "every change starts from what's saved, even if this tab hasn't heard of it yet" {
  change = each(Change.all)
  tab = open_still_workshop()
  tab.click("Flip Mabel over")
  stroke_belly(tab, [(-42.0, 0.0), (42.0, 0.0)])
  theirs = their_combing()
  store_notes(tab, theirs, is_heard: false)
  match change {
    :stroke => stroke_belly(tab, [(11.0, 25.0), (11.0, 45.0)])
    :arrow_key => tab.press_in(css(".marker:nth-child(10) .tuft"), "up")
    :fresh_tufts => tab.click("Fresh tufts")
    :undo => tab.click("Undo")
  }

  if change != :undo {
    kept = if change == :fresh_tufts { "long, upright" } else { "medium, 15° to the right" }
    expect tuft_label(tab, 1) == "Tuft 1: {kept}" and stored_notes(tab) != theirs
    tab.click("Undo")
  }

  expect tab.is_disabled("Undo") and stored_notes(tab) == theirs
}

test "a saved hairdo with too few tufts is ignored" {
  tab = open_still_workshop()
  store_notes(tab, `{"hairdos":{"playpen/mabel":[{"slant":10}]}}`)
  tab.reload()
  expect forecast(tab) == mabel_as_new
}

test "the page says that saved work can't be read, until readable work has been saved" {
  tab = open_still_workshop()
  (width, height) = each((1366, 680), (360, 740))
  tab.resize(width, height)
  expect not is_warning(tab)
  store_notes(tab, damaged_notes)
  tab.reload()
  expect is_warning(tab) and tab.count(css(".solved")) == 0
  tab.click("Flip Mabel over")
  expect is_warning(tab) and stored_notes(tab) == damaged_notes
  tab.click("Fresh tufts")
  expect not is_warning(tab) and unread_notes(tab) == damaged_notes
  tab.reload()
  expect not is_warning(tab) and forecast(tab) == ["Stands still", "Stands still", "Stands still"]
}

// How the page comes upon what's saved.
type Arrival = on_opening | from_another_tab | on_thawing

test "the page warns just while what's saved can't be read, whatever it is and however it came" {
  arrival = each(Arrival.all)
  tab = open_still_workshop()
  steepest = notes_of(combings: [(:playpen, :otto, all_tufts(Cut { slant: 45 }))])
  texts: List<(Text?, Bool)> = [
    (damaged_notes, false),
    (steepest, true),
    (steepest.replace("45", "46"), false),
    (none, true),
    (`{"best_steps":{"first_steps":-1}}`, false),
    (`{"best_steps":{"first_steps":2400}}`, true),
    (`{"hairdos":{"playpen/ma`, false),
    ("", false),
  ]

  for (text, is_readable) in texts {
    if arrival == :on_thawing { tab.hide() }
    store_notes(tab, text, is_heard: arrival == :from_another_tab)
    if arrival == :on_thawing { tab.show() }
    if arrival == :on_opening { tab.reload() }
    expect is_warning(tab) == not is_readable
  }
}

test "the warning outlasts a change of stage and a save that fails, and a win ends it" {
  tab = open_still_workshop()
  store_notes(tab, damaged_notes)
  tab.set_storage_full(true)
  for label in ["First steps", "Flip Mabel over"] { tab.click(label) }
  stroke_belly(tab, [(42.0, 0.0), (-42.0, 0.0)])
  expect is_warning(tab) and stored_notes(tab) == damaged_notes
  tab.set_storage_full(false)
  for label in ["Set Mabel down", "Slow"] { tab.click(label) }
  wait(8s)
  expect not is_warning(tab) and unread_notes(tab) == damaged_notes
}

test "combing goes on working when the browser can't save it" {
  tab = open_still_workshop()
  tab.set_storage_full(true)
  tab.click("Flip Mabel over")
  tab.click("Fresh tufts")
  expect forecast(tab) == ["Stands still", "Stands still", "Stands still"]
}

test "a hairdo that couldn't be saved isn't put back by a flip, or by a look at another tab" {
  tab = open_still_workshop()
  tab.click("Flip Mabel over")
  stroke_belly(tab, [(-42.0, 0.0), (42.0, 0.0)])
  tab.set_storage_full(true)
  tab.click("Fresh tufts")
  tab.hide()
  tab.show()
  for label in ["Set Mabel down", "Flip Mabel over"] { tab.click(label) }
  expect forecast(tab) == ["Stands still", "Stands still", "Stands still"]
}
