# Tortoises on Brush Feet

Toy tortoises stand on tufts of bristle, and walk when the table shakes. Comb and trim the tufts,
rattle the table, and watch them creep, circle and jostle toward the fence. There's a playpen with
six of them, and six puzzles in which you get them to their lettuce. You can lay out courses of your
own too, and send them to friends.

It's a web page written in Stet, whose pages are experimental. It has only been tried in Chromium.

    stet run --watch                 # serves it at http://127.0.0.1:8080
    stet prove --thorough
    stet test --thorough --scripts   # needs Node 22.15 or later, and Chromium

## How to play

- **Rattle the table.** Scrub it to and fro with the pointer, or run the buzzer (keys 1, 2 and 3).
  Long tufts wake to 2 shakes a second, medium ones to 4 and short ones to 8.
- **Click a tortoise to flip it,** and drag across its belly on the bench to comb it. A tuft pushes
  away from the way that it's combed, and harder the more it slants. Trim some, and comb each length
  its own way, and one tortoise has three gaits. Dotted arrows show where each would take it on an
  empty table.
- **Comb all alike** gives the flipped tortoise's hairdo to all your others on the table. It's among
  the tools, unless no other tortoise there is yours.
- **Set it down,** and the bench shows each tuft gripping, slipping or lifted. See-through shells,
  slow motion, sound and the list of keys are in the top corner.
- **Drag a tortoise** to push it. That isn't allowed in a puzzle, and there a flip starts you over.

A click or a drag is on whatever you pressed, even if that has walked on. While one finger is on
the table or the belly, others there are ignored.

Hairdos, courses and best times are kept in the browser. A tortoise that was combed in another tab
takes that hairdo once it's on its back here, and Undo doesn't go back past it. Times and rhythms go
by the table's clock, which slow motion slows too.

In any window of at least 320 pixels each way, the whole table fits on the screen, with the three
rhythm buttons in play, and with Play and Undo in the editor. Wherever you've scrolled to, there's a
strip at least 44 pixels across where a swipe only scrolls. On a phone that's held sideways, that's
at either edge.

Where the row of tabs doesn't fit, it fades into an arrow at each end that has more. The row scrolls
to the current tab whenever that changes, or the window's width does.

If any of what's saved is damaged, none of it is used, and a sentence above the table says so until
readable work has been saved. Meanwhile the list doesn't say that you have no courses. The
sentence's room then stays empty until you change stage, so that nothing moves under the comb.
Nothing is repaired, and that save moves the old text to the key `tortoises.unread`.

## Courses of your own

- **My courses** lists them, to play, edit, share or delete. A course is played as a puzzle.
- **Drag a piece to move it.** It can be carried over the others, and stays where it was if it can't
  be put down. The panel turns, resizes, lends and removes the chosen piece. N chooses the next, the
  arrows move it, and the other keys are in the help.
- **Type its numbers,** and press Enter or leave the field. Facings go clockwise from the right, and
  -120 is 240. If a new X is refused, go straight on to Y, and the two are tried together.
- **A new piece** goes to a clear place near the middle, and a new pot has a radius of 30. To lend a
  newer hairdo, make the tortoise yours and lend it again.
- **Share** shows a link and copies it. Whoever opens it is offered the course, or goes straight to
  playing their own if they have that name and layout. The address then loses the link.

## The rules

**A tortoise moves only through its tufts' contact or a push, with no steering of its own.** A push
comes from another tortoise, a pot, the fence or your hand. A tortoise has no momentum, and its step
is told nothing but the table's shake and the push. Starting over lays a new table, with everyone
back in their first places. Each keeps its hairdo, and stays whichever way up it was.

**At every step each tuft is exactly one of gripping, slipping or lifted, as decided by its load and
slant.** A load presses down and pulls sideways. With nothing pressing down, a tuft is lifted.
Otherwise it grips if friction can hold the pull, and slips if it can't. Slant adds to the friction
of a tip that's driven point first, and takes from it the other way.

**The same hairdos, shaken the same way by the table's clock, take the same paths in the same time,**
whatever was played before the table was laid. The buzzer's wave begins afresh with each new table,
and its dial stays where it was. A pause or a change of rhythm during a try carries the wave on.

**The sentence under the dial says what a steady scrub really does.** It names every length that
would walk a tortoise 10 units in 10 s, with all twelve tufts that length and 40° to the tail, and
none that wouldn't move it at all. A scrub "fully wakes" those that walk at about 25 units a second
or more, which is under half their best, and "faintly stirs" the rest. It takes two seconds or so to
tell, and a few strokes if they're very slow. So that it doesn't flicker, a length that stops
walking stays named for ten seconds or more, unless the scrub's rhythm or width plainly changes.

**A lettuce is eaten when a tortoise's shell or head touches it, and not before.** A puzzle is won
as the last one goes, and lost if Grandpa is moved off his spot first, or in that same step. That
takes more than 24 units, about a quarter of his shell's width, and turning on the spot doesn't count.

**Combing in one tab never wipes out what another has saved.** Every tortoise that's on its back
wears its newest saved hairdo, on the bench or not, and each change starts from that.

**A tortoise that's on loan or asleep is never flipped or combed.** Comb all alike passes over it
too.

**Comb all alike never moves or turns a tortoise, except by starting a puzzle over, and changes no
hairdo in another stage or course.**

- Each of your others gets its own copy, whichever way up it is, and stays that way up. That's saved
  at once, and is one step of its own Undo, back to its newest saved hairdo.
- In the playpen the buzzer goes on as it was. A puzzle or a course starts over with the buzzer off.
- It does nothing if all your others have that hairdo already, both on this table and as saved. One
  that another tab has given it already takes it here too, with no step to undo.

**However a course arrives, by editing, a link or storage, it keeps these rules,** so nothing on it
moves or is eaten before the first shake. A change that breaks one is refused, with the reason.

- It has 1 to 6 of the cast, each once at most and facing in steps of 15°, up to 20 pots of radius
  30 to 80, and 1 to 10 lettuces. Its name has 1 to 30 characters.
- A tortoise is yours, or on loan with a copy of the hairdo that it had in the playpen when it was
  lent. Grandpa alone may be asleep, with his copied likewise. Someone must be awake.
- No shell, head, pot or lettuce overlaps another piece or crosses the fence, though edges may meet.

**A link opens as exactly the course that was shared.** It holds the name and the layout, and saves
nothing until you agree. One that's cut short, can't be read or breaks a rule opens the playpen.

**A best time is never lost, and only shows for the layout that it was won on.** A layout is the
pieces, with their places, sizes, facings, roles and copied hairdos. The name and the order of
placing are no part of it. What you comb in a course is kept for that course alone, until it's
deleted.

**A drag in the editor only moves the piece that you pressed.** If the chosen piece or the layout
changes meanwhile, by a key, another finger or another tab, the drag is called off, even if the
change is put back. Letting go then does nothing. A new name doesn't call it off.

**Each course keeps its editor's Undo, and each of its tortoises keeps theirs,** through edits and
visits elsewhere. A reload ends them, and so does deleting the course. Another tab's edit ends that
course's, and its combing ends that tortoise's, so Undo never takes back another course's or another
tab's work.

**Each edit starts from the newest saved course.** A course that you're playing keeps the layout that
you entered, and nothing that you do there brings it back once it's deleted.

## Limits

- Only a pointer pushes a tortoise, or combs in steps of 15°, where the keys go by 45°. No puzzle
  needs either.
- There's no Redo, and a reload forgets Undo.
- New tufts aren't braced against a push. So after Comb all alike, a tortoise that was leaning on
  another or on the fence gives way a little. That's usually about a third of a unit on a table of
  960, and has been seen to reach 2 in a pile-up.
- A tortoise can squeeze through a gap that's a little narrower than its shell. One of 92 gets
  between pots that are 82 apart, though not 78.
- A head may poke into the fence. In a hard pile-up, a little over half of one can.
- A browser has no lock on its storage, so if two tabs save within a few milliseconds of each other,
  one save can be lost.
- A tab that has stayed open since before there were courses knows nothing of them. It may lose
  either its own saves, or the courses and their times. If it drops those, it leaves the old text
  under `tortoises.replaced`, if there's room.
- A name's characters are Unicode's code points, so a flag or a family takes several. It's kept just
  as it's typed, even if it's all spaces.
- A place for a new piece is looked for every 10 units, so on a packed table you may have to clear a
  little more room than it needs.
- It's a toy's physics, tuned to be easy to see, and not a model of any real brush.

## What's proved

The proofs are about the game's rules. What the page tells the game, and what it shows, are only
tested. So is writing to the browser's storage and reading it back. Where a line below says "saving",
it means the change to the page's record of your work, which can still be lost if storage is full or
damaged, or in the ways under Limits. Nothing is proved of a step that stops with an error.

**Tufts**

- Every tuft always has the one contact that the rule above gives for its load and slant. All of a
  flipped tortoise's tufts are lifted.
- In each step, a standing tortoise's tuft is pressed down by its share of the weight, and pulled
  sideways by how far its tip is held from its free place. Only the table's shake flexes it.
- A gripping tuft's tip stays where it is, and the table resists its whole pull. A slipping one is
  resisted by just what friction can hold, and a lifted one does nothing to its tortoise.
- No tuft gets more from the table than friction allows, give or take 0.001, and none slips unless
  it's pulled. That's for a tuft that's pressed down by 0.001 to 1,000 units and pulled by under
  10,000, where a tortoise weighs 12. It takes the sines and cosines to be right.
- The bench's percentages for gripping, slipping and lifted total 100, and each is less than a point
  from its true share of the tape above them. A contact that's nowhere on the tape gets 0, as all
  three do while it's empty. What goes on the tape is only tested.

**Moving**

- In a step, a tortoise moves by the sum of its tufts' forces and its pushes, and by nothing else.
  The pushes are those of the pots and tortoises that it touches, the fence, and a hand that's on
  it. If nothing touches it and all its tufts are lifted, it neither moves nor turns.
- The game takes 960 of those steps for each second of the table's clock. Nothing reaches the table
  but the shake of the buzzer or your scrub, and the hand of your drag. Wherever the lettuce lies,
  the tortoises take the same paths until the puzzle is decided.
- The game never makes up a hand or moves one by itself, and there's never one in a puzzle. A hand
  takes hold of the tortoise that was pressed, however long ago that was.
- A shell is always inside the fence, though a head can poke into it.

**Flipping, combing and starting over**

- Starting over puts everyone at rest in their first places, with nothing eaten, no time on the
  clock and the buzzer's wave at its beginning. Each keeps its hairdo, and stays whichever way up it
  was.
- Two newly laid tables of one stage are exactly alike, if they have the same hairdos, the same
  tortoises on their backs, and the buzzer's switch and dial set the same. That a wait before the
  first shake changes nothing is only tested.
- A flip turns over that tortoise alone, and only if it's yours. In a puzzle it starts you over, and
  in the playpen it moves nobody. A tortoise can only be combed by hand on its back, which doesn't
  move it.
- Comb all alike gives the flipped tortoise's hairdo to all your others, changes no other, and turns
  nobody over. It starts a puzzle over with the buzzer off, and does nothing at all if they're alike
  already.
- In the playpen, that press itself leaves every place and heading, and the buzzer, as they were.
  The proof stops there, and a tortoise that's being pushed gives way just after (see Limits).
- Saving a hairdo for some tortoises changes only theirs, in that stage or course alone. Comb all
  alike works out just whose saved hairdo changes, and what each was. That the page saves those, and
  gives each one step of Undo, is only tested.
- The page looks at what's saved before each change to a hairdo. That the change then starts from
  what another tab has saved is only tested.
- The comb never changes a tuft's length, and a stroke of the scissors takes off one length at most,
  down to short.

**Puzzles**

- While a puzzle is undecided, a lettuce is eaten in just the step that leaves a tortoise touching
  it, and it's won or lost by the rule above. Its clock counts every step from the first shake. Once
  it's decided, its result and time stand until it's started over. Turning that count into the time
  that's shown and saved is only tested.
- Saving a win or a hairdo never loses a best time, replaces it by a slower one, or changes another
  tortoise's hairdo.

**Courses**

- However it arrives, a layout is accepted just when it keeps the rules above on its pieces' numbers,
  sizes and facings, on who may be asleep, and on overlaps and the fence. Working out whether a piece
  overlaps another or the fence is only tested. A name's length is checked wherever one comes in.
- A course's table has as many tortoises, pots and lettuces as its layout, and each comes from one of
  its pieces. That each has its piece's place, size and role, and that a lent or sleeping tortoise
  has the hairdo from the playpen, are only tested.
- When a course is newly laid, nothing pushes any tortoise, and none is touching a lettuce. That
  nobody then stirs on a still table is only tested.
- The same pieces make the same layout, in whatever order they were placed.
- The text that's written for a course's link reads back as exactly that course. Its length, its way
  through the address bar, and the refusal of one that's cut short or mistyped are only tested.
- A win counts for the courses with just that layout. Nothing else sets a best time, and no edit or
  deletion loses one.
- Saving a hairdo or a win never changes a course or brings one back. What's combed is saved for
  that course alone. It's kept through edits and goes with the course, and a new one has none.
- An edit is saved only if the course that it began from is still the saved one. The page deletes a
  course only after a yes.

The compiler also checks that a course is added only by New course or from the screen that offers a
shared one, that the page can change the table only by the game's rules or by laying a new one, and
that only a pointer's press and motion begin or steer a drag.

## What's only tested

- **The formulas that the proofs take as they're written.** Those are the sines and the arithmetic
  of vectors, how far a tuft flexes, presses and swings, the wave of the buzzer or a scrub, and each
  stage's layout. A slip in one could steer a tortoise and leave every proof true. So tests try
  every slant, bearing and notch, and check that nothing walks on a still table or on upright tufts,
  and that a moved, turned or mirrored tortoise takes the moved, turned or mirrored path.
- That the forces are tuned well. Each rhythm wakes its own tufts, shells don't sink far into each
  other, a huddle comes to rest on a still table, scrubbing is read at the right rhythm, and each
  puzzle is played to a win.
- That paths don't depend on the frame rate, which tufts a stroke catches, and the forecasts.
- That after Comb all alike, a recombed tortoise that nothing touches stays put on a still table.
- The sentence under the dial, against real tortoises, for smooth scrubs from 0.2 to 12 a second, at
  30, 60 and 144 frames a second, once they've gone on for four seconds and three cycles.
- The arrows on the row of tabs, and that the current tab is in sight.
- That the table fits, and leaves a strip to swipe on, in windows of 104 sizes. Touch is Chromium's
  emulation of it, and no real phone has been tried.
- **What the page tells the game, and what it shows and saves of it.** That's the pointer's place,
  when a drag ends, the time that has passed, the buzzer's controls, Undo, keeping up with other
  tabs, whose hairdo or win goes in the notebook, and the warning that it can't be read. Tests work
  the gestures and keys, and read back the figures and drawings, in Chromium. The sound is only
  tested to run without an error, and nobody has listened to it, or to a screen reader.
- **The editor, the list and the offer.** That's which change a drag, a key or a number asks for,
  when a drag is called off, which hairdo is lent, the sentences, Undo, and following another tab's
  edit or deletion. Tests also check that edges may just meet, whatever the rounding. What Share says
  when a browser refuses to copy isn't tested.

## The code

| In site/src | |
|-|-|
| rules/ | The rules and their claims, with no vars or views. Read contact, tuft, tortoise, tabletop, scene and game, in that order, and for courses piece, plan, notebook and link. |
| paint/ | The drawing, on 2D canvases. |
| play, bench, screens, courses, editor, sharing, options, sound and the keys | The page's state, and what changes it. |
| app and the `_view` files | The markup, with a style sheet beside each view. |

The page uses Stet's look, icons, tabs, dialog, tooltips, shortcuts, gestures, undo and data_table.
It leaves out toasts, since a puzzle's result has to stay until it's answered, and a warning or a
refusal mustn't cover anything. It leaves out zoomable, since a drag on the table carries a piece,
and exact places can be typed. The belly doesn't use gestures, because the scissors have to act on
the press itself. The arrows on the row of tabs are the page's own, since the widget has none.
