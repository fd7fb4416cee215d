# Tortoises on Brush Feet

Toy tortoises stand on tufts of bristle, and walk when the table shakes. Comb and trim the tufts,
rattle the table, and watch them creep, circle and jostle toward the fence. There's a playpen with
six of them, and six puzzles in which you get them to their lettuce.

It's a web page written in Stet, whose pages are experimental. It has only been tried in Chromium.

    stet run --watch                 # serves it at http://127.0.0.1:8080
    stet prove --thorough
    stet test --thorough --scripts   # needs Node 22.15 or later, and Chromium

## How to play

- **Rattle the table.** Scrub it to and fro with the pointer, or run the buzzer (keys 1, 2 and 3).
  Long tufts wake to 2 shakes a second, medium ones to 4 and short ones to 8.
- **Click a tortoise to flip it,** and drag across its belly on the bench to comb it. A tuft pushes
  away from the way that it's combed, and harder the more it slants. Trim some, and comb each length
  its own way, and one tortoise has three gaits. Dotted arrows show where each would take it on an
  empty table.
- **Set it down,** and the bench shows each tuft gripping, slipping or lifted. See-through shells,
  slow motion, sound and the list of keys are in the top corner.
- **Drag a tortoise** to push it. That isn't allowed in a puzzle, and there a flip starts you over.

Hairdos and best times are kept in the browser. Times and rhythms go by the table's clock, which
slow motion slows too.

## The rules

**A tortoise moves only through its tufts' contact or a push, with no steering of its own.** A push
comes from another tortoise, a pot, the fence or your hand. A tortoise has no momentum, and its step
is told nothing but the table's shake and the push. Starting over lays a new table, with everyone
back in their first places.

**At every step each tuft is exactly one of gripping, slipping or lifted, as decided by its load and
slant.** A load presses down and pulls sideways. With nothing pressing down, a tuft is lifted.
Otherwise it grips if friction can hold the pull, and slips if it can't. Slant adds to the friction
of a tip that's driven point first, and takes from it the other way.

It's a toy's physics, tuned to be easy to see, and not a model of any real brush.

## What's proved

- Every tuft always has the one contact that the rule above gives for its load and slant. One that's
  pressed down by 0.001 to 1,000 units, where a tortoise weighs 12, doesn't slip unless it's pulled.
- A gripping tuft's tip stays where it is on the table, and a lifted tuft does nothing to its
  tortoise. All of a flipped tortoise's tufts are lifted.
- In a step of the table, a tortoise's new place depends only on its old one, its tufts' forces and
  the pushes on it. One that nothing touches gets no push, and if all its tufts are lifted too, it
  neither moves nor turns.
- A shell is always inside the fence. A head can poke into it a little.
- Turning a tortoise over or restyling it doesn't move it, and it can only be restyled on its back.
  The comb never changes a tuft's length, and the scissors take off one length, down to short.
- A puzzle is never won with a lettuce uneaten. Once an attempt is decided its result and time are
  fixed, and a slower win never replaces a best time.

## What's only tested

- **The size and direction of every force,** how the loads are shared, and what counts as touching.
  The proofs would still hold if a tuft on the table pushed the wrong way. So tests check that
  nothing walks on a still table or on upright tufts, that a turned or mirrored tortoise takes the
  turned or mirrored path, and that shells don't sink far into each other.
- That each rhythm wakes its own tufts, that scrubbing is read at the right rhythm, and that paths
  don't depend on the frame rate.
- Which tufts a stroke catches, the forecasts, and when a lettuce is eaten or Grandpa wakes. Each
  puzzle is played to a win.
- The page itself: its gestures, keys, saving, figures and drawings, which tests read back in
  Chromium. The sound is only tested to run without an error, and nobody has listened to it.

## The code

| In site/src | |
|-|-|
| rules/ | The rules and their claims, with no vars or views. Read contact, tuft, tortoise and tabletop, in that order. |
| paint/ | The drawing, on 2D canvases. |
| play, bench, options, sound, keys | The page's state, and what changes it. |
| app and the `_view` files | The markup, with a style sheet beside each view. |

The page uses Stet's look, icons, tabs, dialog, tooltips, shortcuts, gestures and undo. It leaves out
toasts, since a puzzle's result has to stay until it's answered, and data_table, since the only
tabular thing is a forecast of three phrases. The belly doesn't use gestures, because the scissors
have to act on the press itself.
