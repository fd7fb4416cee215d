# Tortoises on Brush Feet

This is a toy for finding out how a brush walks. Tortoises stand on tufts of bristle, and move when
the table shakes. You comb and trim the tufts, rattle the table, and watch them creep, circle and
jostle toward the fence. There's a playpen with six of them, and there are six puzzles in which you
get them to their lettuce. You can also lay out courses of your own, and send them to friends.

## Running it

It's a web page written in Stet, whose pages are experimental. You need Stet and Node 22.15 or
later. This is how to win the first puzzle.

1. Run `stet run --watch` in this folder, and open http://127.0.0.1:8080.
2. Choose the tab **First steps**, and press **Flip Mabel over**. Her belly is on the bench.
3. Comb all twelve tufts toward her tail, by dragging straight down over them. To be exact, press
   Tab and then the Down arrow for each tuft in turn.
4. Press **Set Mabel down**, and then **Slow**.

She walks to her lettuce, and a card says "Munch, munch! All eaten in 6.5 s."

To check the program, run `stet prove --thorough` and then `stet test --thorough --scripts`. The
tests need Chromium.

## How to play

- **Rattle the table** by scrubbing it with the pointer, or with the buzzer (keys 1, 2 and 3). Long
  tufts wake to 2 shakes a second, medium ones to 4 and short ones to 8.
- **Click a tortoise to flip it,** and comb it on the bench. A tuft pushes away from the way that
  it's combed, and harder the more it slants. If you trim some and comb each length its own way, one
  tortoise has three gaits. Dotted arrows show where each would take it on an empty table.
- **Set it down,** and the bench shows each tuft gripping, slipping or lifted. See-through shells,
  slow motion, sound and the list of keys are in the top corner.
- **Drag a tortoise to push it.** You can't in a puzzle, and there a flip starts you over.
- **Open My courses** to make, play, edit, share or delete a course, which is played as a puzzle. In
  the editor you drag a piece, or choose it with N and move it with the arrows. The panel turns,
  resizes, lends and removes it.

## The rules that always hold

Distances are in units, of which the table is 960 by 600 and a shell is 92 across.

**A tortoise moves only through its tufts' contact or a push, with no steering of its own.** Its
step is told nothing but the table's shake and the push, which comes from another tortoise, a pot,
the fence or your hand. Its shell doesn't coast, but its tufts are springs, so it walks on while
they ring down. When Slow stops, the Mabel of the example goes about 23 units further within a
second.

**At every step each tuft is exactly one of gripping, slipping or lifted, as decided by its load and
slant.** A load presses down and pulls sideways. With nothing pressing down, a tuft is lifted.
Otherwise it grips if friction can hold the pull, and slips if it can't. Slant adds to the friction
of a tip that's driven point first, and takes from it the other way.

**The same hairdos, shaken the same way, take the same paths in the same time,** whatever was played
before. Times and rhythms go by the table's clock, which slow motion slows too. Starting over lays a
new table, with everyone in their first places, in the same hairdos and the same way up. The
buzzer's dial stays where it was, and its wave begins afresh. A pause or a change of rhythm carries
the wave on.

**A lettuce is eaten when a shell or a head touches it, and not before.** A puzzle is won as the
last one goes, and lost if Grandpa is moved more than 24 units off his spot first, or in that same
step. Turning on the spot doesn't count.

**A tortoise that's on loan or asleep is never flipped or combed.**

**Comb all alike gives the flipped tortoise's hairdo to all your others on the table, and changes no
other hairdo.** Each gets its own copy, which is saved at once, and stays whichever way up it was.
In the playpen nobody is moved or turned, and the buzzer goes on as it was. A puzzle starts over
with the buzzer off. If they all have that hairdo already, both on the table and as saved, it does
nothing.

**No tab wipes out another's work.** Each change to a hairdo or a course starts from the newest
saved one, and every tortoise that's on its back wears its newest saved hairdo, on the bench or not.
A course that you're playing keeps the layout that you entered, and nothing that you do there brings
it back once it's deleted.

**Undo never takes back another course's or another tab's work.** Each course's editor has its own,
and so has each tortoise in each stage or course. They last through edits and visits elsewhere,
until you reload or delete the course. Another tab's edit ends just that editor's, and its combing
ends just that tortoise's, even if it's put back. Comb all alike is one step for each tortoise whose
saved hairdo it replaces, and none for one that another tab has given it already.

**A best time is never lost, and only shows for the layout that it was won on.** A layout is the
pieces, with their places, sizes, facings, roles and copied hairdos. The name and the order of
placing are no part of it.

**However a course arrives, by editing, a link or storage, it keeps these rules,** so nothing on it
moves or is eaten before the first shake. A change that breaks one is refused, with the reason.

- It has 1 to 6 of the cast, each once at most and facing in steps of 15°, up to 20 pots of radius
  30 to 80, and 1 to 10 lettuces. Its name has 1 to 30 characters.
- A tortoise is yours, or on loan with a copy of the hairdo that it had in the playpen when it was
  lent. Grandpa alone may be asleep, with his copied likewise. Someone must be awake.
- No shell, head, pot or lettuce overlaps another piece or crosses the fence, though edges may meet.

**A link opens as exactly the course that was shared, and saves nothing until you agree.** It holds
the name and the layout. One that's cut short, can't be read or breaks a rule opens the playpen.

**A drag in the editor only moves the piece that you pressed.** It's called off if the chosen piece
or the layout changes meanwhile, by a key, another finger or another tab, even if that's put back.
Letting go then does nothing. A new name doesn't call it off.

**The sentence under the dial says what a steady scrub really does.** It names every length that
would walk a tortoise 10 units in 10 s, with all twelve tufts that length and 40° to the tail, and
none that wouldn't move it at all.

## The fine print

- A scrub "fully wakes" the tufts that walk at about 25 units a second or more, which is under half
  their best, and "faintly stirs" the rest. The sentence takes about two seconds to appear, or a few
  strokes if they're very slow. So that it doesn't flicker, a length that stops walking stays named
  for ten seconds or more, unless the scrub's rhythm or width plainly changes.
- A click or a drag is on whatever you pressed, even if that has walked on. While one finger is on
  the table or the belly, others there are ignored.
- Comb all alike is left out of the tools where no other tortoise is yours.
- A piece can be carried over the others, and stays where it was if it can't be put down. A new one
  goes to a clear place near the middle, and a new pot has a radius of 30.
- A typed number counts when you press Enter or leave its field. Facings go clockwise from the
  right, and -120 is 240. If a new X is refused and you go straight on to Y, the two are tried
  together.
- To lend a newer hairdo, make the tortoise yours and lend it again.
- Share shows a link and copies it. Whoever opens it is offered the course, or goes straight to
  playing their own if they have that name and layout. The address then loses the link.
- Hairdos, courses and best times are kept in the browser. What you comb in a course is kept for
  that course alone, until it's deleted.
- If any of what's saved is damaged, none of it is used or repaired. A warning above the table says
  so, and the list doesn't say that you have no courses. The next save moves the old text to the key
  `tortoises.unread`, and ends the warning. Its room stays empty until you change stage, so that
  nothing moves under the comb.
- In any window of at least 320 pixels each way, the whole table fits on the screen, with the three
  rhythm buttons in play, and with Play and Undo in the editor. Wherever you've scrolled to, there's
  a strip at least 44 pixels across where a swipe only scrolls. On a phone that's held sideways,
  that's at either edge.
- Where the row of tabs doesn't fit, it fades into an arrow at each end that has more. It scrolls to
  the current tab whenever that changes, or the window's width does.

## Limits

- It's a toy's physics, tuned to be easy to see, and not a model of any real brush.
- The scrub's sentence can miss a faint walk for its first 4 s, and can waver under a jittery
  pointer. A long one can run off the bottom of the smallest screen, such as one of 568 × 320.
- Only a pointer pushes a tortoise, or combs in steps of 15°, where the keys go by 45°. No puzzle
  needs either.
- There's no Redo.
- New tufts aren't braced against a push. So after Comb all alike, a tortoise that was leaning on
  another or on the fence gives way. That's usually by about a third of a unit, and has been seen to
  reach 2 in a pile-up.
- A tortoise can squeeze between pots that are 82 apart, though not 78.
- A head may poke into the fence. In a hard pile-up, a little over half of one can.
- A browser has no lock on its storage, so if two tabs save within a few milliseconds of each other,
  one save can be lost.
- A tab that has stayed open since before there were courses may lose either its own saves, or the
  courses and their times. If it drops those, it leaves the old text under `tortoises.replaced`, if
  there's room.
- A name's characters are Unicode's code points, so a flag or a family takes several. It's kept just
  as it's typed, even if it's all spaces.
- A place for a new piece is looked for every 10 units, so on a packed table you may have to clear a
  little more room than it needs.

## What's proved

The proofs are about the game's rules, and say nothing of a step that stops with an error. "Saving"
here is the change to the page's record of your work, which storage can still lose.

- **Each tuft has the contact that its rule gives,** and a flipped tortoise's are all lifted. Its
  load is its share of the weight and the pull on its tip, and only the shake flexes it. A gripping
  tip stays put, a slipping one is resisted by just what friction can hold, and a lifted one does
  nothing.
- **No tuft beats friction,** give or take 0.001, and none slips unless it's pulled. That's for one
  that's pressed down by 0.001 to 1,000 and pulled by under 10,000, where a tortoise weighs 12.
- **Nothing steers a tortoise.** In each of a second's 960 steps, it moves by just its tufts' forces
  and the pushes on it, and its shell stays inside the fence. Wherever the lettuce lies, the paths
  are the same until the puzzle is decided. The game never makes up a hand or moves one. A hand
  holds the tortoise that was pressed, and never in a puzzle.
- **Starting over lays the table as described,** with everyone at rest, nothing eaten and no time on
  the clock. Two new tables of one stage are exactly alike, given the same hairdos, flips and buzzer
  settings.
- **Lettuce is eaten, and puzzles are decided, by their rule.** The clock counts every step from the
  first shake, and a result stands until you start over.
- **Only your own tortoises are flipped or combed.** A flip turns over just one, and starts a puzzle
  over, but moves nobody in the playpen. Combing by hand needs it on its back, and doesn't move it.
  The comb never changes a length, and a stroke of the scissors takes off one at most.
- **The press of Comb all alike changes the table as its rule says,** and works out whose saved
  hairdo changes and what each was. The proof doesn't cover the steps that follow.
- **Saving changes only what it should.** A hairdo is saved for just those tortoises, in that stage
  or course, and the page looks at what's saved first. Only a win sets a best time, for just that
  puzzle or layout, and none is lost or made slower. Neither changes a course or brings one back. A
  course's combing starts empty, lasts through edits and goes with it. An edit is saved only over
  the course that it began from, and deleting one takes a yes.
- **A layout is accepted just when it keeps its rules,** and is the same in any order of placing. A
  name's length is checked wherever one comes in. A course's table has as many tortoises, pots and
  lettuces as its layout, each from one of its pieces, and at first no tortoise is pushed or touches
  a lettuce.
- **The text of a link reads back as exactly its course.**
- **The bench's percentages total 100,** and each is less than a point from its true share of the
  tape. A contact that's nowhere on the tape gets 0, as all do while it's empty.

The compiler also checks that a course is added only by New course or from the offer of a shared
one, that the page changes the table only by the game's rules or by laying a new one, and that only
a pointer's press and motion begin or steer a drag in play.

## What's only tested

- **The proofs take some formulas as they're written.** Those are the sines and vectors, how a tuft
  flexes, presses and swings, the wave of the buzzer or a scrub, whether a piece overlaps another or
  the fence, and each stage's layout. A slip in one could steer a tortoise and leave every proof
  true. So tests try every slant, bearing and notch. They check that nothing walks on a still table
  or on upright tufts, and that a moved, turned or mirrored tortoise takes a path to match.
- **Tests show that the forces are tuned well.** Each rhythm wakes its own tufts, shells don't sink
  far into each other, a huddle comes to rest, and each puzzle can be won. Paths don't depend on the
  frame rate, or on a wait before the first shake.
- **Tests check what's worked out around the rules.** That's a scrub's rhythm, the forecasts, the
  tape, which tufts a stroke catches, the time that's shown and saved, which hairdo is lent, and
  each piece's place, size and role on a course's table.
- **The scrub's sentence is compared with real tortoises,** for smooth scrubs from 0.2 to 12 a
  second, at 30, 60 and 144 frames a second, once they've gone on for four seconds and three cycles.
- **All that the page tells the game, shows and stores is only tested,** in Chromium. That includes
  the pointer, the keys, the editor, Undo, keeping up with other tabs, whose hairdo or win is saved,
  the warning, a link's way through the address bar, the refusal of a broken one, and the fit in
  windows of 104 sizes.

Touch is only emulated, and no real phone or other browser has been tried. The sound is only run,
and nobody has listened to it, or to a screen reader. No test sees what Share says when a browser
refuses to copy, or what the editor says when another tab saves in the same instant.

## The code

| In site/src | What's there |
|-|-|
| rules/ | The rules and their claims, with no vars or views. Read contact, tuft, tortoise, tabletop, scene and game, in that order, and for courses piece, plan, edits, notebook and link. |
| saved_work, other_tabs | Storage, and who's told when another tab saves. |
| play, bench | The game in progress, and the tools with each tortoise's Undo. |
| editor, drafts, typing, carry | The editor's commands, each course's Undo and saving, what's half typed, and a drag. |
| screens, courses, sharing | What's showing, and making, deleting and sharing courses. |
| one_pointer, keys, editor_keys | Following a pointer, and the shortcuts. |
| wording, options, sound | The sentences, and the switches in the top corner. |
| app, the `_view` files, paint/ | The markup and the drawing. A view's style sheet is beside it, and what they share is in site/style.css. |
| the `.tests` files | The tests of the module of that name. helpers has what they share, and window_sizes tries phones and laptops. |

The page uses Stet's look, icons, tabs, dialog, tooltips, shortcuts, gestures, undo and data_table.
It leaves out toasts, since a puzzle's result has to stay until it's answered, and a warning or a
refusal mustn't cover anything. It leaves out zoomable, since a drag on the table carries a piece,
and exact places can be typed. The arrows on the row of tabs are the page's own, since the widget
has none.
