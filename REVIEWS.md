# Reviews

## 2027-01-09, at cbe859e

**No bug found.**

### What I tried

I read all the rules and views, and drove the built page in Chromium by mouse, touch and keys, at
1280 and 390 px. I tried:

- **Comb all alike:** pressed twice, undone, reloaded, in mid-try, in Nap time and beside another
  tab. The ticket's team course wins in 3,869 ticks on a phone's screen. 350 random steps in two tabs
  changed no saved hairdo that they shouldn't have.
- **The editor:** odd names (a byte order mark, a NUL, half an emoji, 30 emoji), each through a
  reload and a link; numbers past 2^63; a half-typed number followed by Remove, Undo or Play; and the
  keys with the help open or a field in use.
- **Links and the list:** mangled links, one opened twice, Back, double clicks, deleting a page's
  last row, and 300 of the fullest courses, where a key or a stroke still takes under half a second.
- **Storage:** full, damaged, damaged twice, and saved by two tabs at once.
- **The physics,** by calling the rules: packed random courses stay still until they're shaken, and
  the forecasts match the real paths, for the cast and for random hairdos.

I didn't try a real phone, a screen reader, the sound, or a tab left open on the old page.

### For the owner to decide

1. **One damaged course hides all saved work, and the warning doesn't mention courses.** I saved two
   courses, and put one's tortoise over the fence in the stored text. The page said "Your saved
   hairdos and best times can't be read", and the list said "You have no courses yet". New course
   then ended the warning, and the sound course was left only under `tortoises.unread`, which a
   player can't reach. README.md gives this as the rule. Should the sound ones be kept?
2. **Editing a course hides its tortoises' Undo.** In a course, press Comb all alike, Edit, rename
   it, Play, and flip Fig. Undo is disabled, so the hairdo that the press replaced can't be had back,
   unless the rename is undone too. Undo does outlast a visit to another stage, and README.md names
   only a reload as forgetting it.
3. **After Comb all alike, a pile-up can shift by 2 units,** where README.md said about a third of
   one, and the ticket says that the press never moves a tortoise. By calling the rules, I combed all
   six long and 40°, to walk toward the top left, played Slow for 17 s and stopped. I flipped Otto,
   gave him fresh tufts, let all come to rest and pressed. He slid 1.94 units, which is under 2 px on
   a laptop. That was the worst of some 400 tries, and most were under half a unit.
4. **A tortoise squeezes through a gap that's narrower than its shell,** which may spoil a course's
   wall. With pots of radius 30 at (480, 229) and (480, 371), the gap is 82 and the shell is 92. Mabel,
   combed straight at (260, 300), goes through on Slow. A gap of 78 stops her.
5. **Two tabs that save at once lose one save, with no warning,** as README.md says. Combing two
   tortoises lost one's change in 13 of 20 tries up to 5 ms apart, and in none of 20 at 20 ms or more.
   With the second tab kept busy, it was lost at 100 ms too. One player could hardly do this.

## 2027-01-09, a second review, at e5c09f2

**Two bugs found.** Neither loses saved work.

### Bugs

1. **On a phone held sideways, the table fills the screen and swipes don't get past it.**
   - *Input:* Chromium's touch emulation at 844 × 390. Tap My courses, and then New course.
   - *Right answer:* Play, Undo and the pieces to add can be reached. The ticket for courses says
     that laying out works on a phone, and README.md gives no limit on how it's held.
   - *What it did:* The page scrolled by itself, to where the table, 535 px tall, covers the screen
     and no button, field or tab is in sight. It's so at 667 × 375, 740 × 360 and 915 × 412 too. Of
     40 swipes up and down, on the table and on the 10 px margins, 37 scrolled nothing. The other
     three began within 10 px of a top corner. Turning the phone upright gets out.
   - *In play too:* In First steps, the buzzer and the bench are below the table. A gentle flick up
     from the hint left only the table on the screen, and 12 more swipes scrolled nothing, but
     started the clock. A harder flick gets past, but with the buzzer in sight, the table's top 229 px
     are off the screen.
2. **While you scrub slowly, the sentence under the dial is wrong about which tufts wake.**
   - *Input:* At 1280 × 800, with nothing saved, open Nap time. Scrub smoothly from side to side, in
     strokes of 300 px, there and back once a second.
   - *Right answer:* The sentence names the tufts that are moving the tortoises. If it says that none
     wake, Grandpa sleeps on.
   - *What it did:* It read "Scrubbing 1.0 times a second wakes no tufts", and at 12.9 s the puzzle
     was lost with "You woke Grandpa!". At 0.9 a second, in strokes of 200 px, that took 11.0 s.
   - *It names the wrong tufts too:* In First steps, with all twelve medium and 40° to the tail,
     scrubbing 1.3 times a second read "wakes the long tufts". Mabel has none, and won in about 30 s.
     With all twelve short, 2.7 a second read "wakes the long and medium tufts", and she won in 20 s.
     The buzzer at 1.4 gives the first sentence too, and rightly leaves the medium tufts still.

### What I tried

I read the rules, the views, the style sheets and the earlier tickets, and drove the built page in
Chromium where the first review hadn't. These showed nothing wrong:

- **The sound,** by measuring its output. It follows the buzzer, and stops with it, with its own
  switch, and on leaving the table.
- **Storage** that the browser blocks, where the page plays on and says that it can't save, and
  storage that another tab clears.
- **Keys and the pointer:** keys after a slider, after a card, and after a button that's disabled by
  its press; a stroke let go off the belly; a name typed by an input method; and the fields' arrows.
- **The list:** sorting, deleting one of two namesakes while sorted, a link that arrives while Delete
  is asking, Back and Forward over an offer, and a screen 320 px wide.
- **Load:** 80 trips between Play and Edit left nothing running. The fullest course keeps true time
  on a processor slowed six times, at 10 frames a second.
- **Pile-ups among pots,** by calling the rules. Of 200 random packed courses, 198 were at rest 4 s
  after the buzzer stopped, and the other two within 30 s.

I didn't try a real phone, another browser or a screen reader, and nobody has listened to the sound.

### For the owner to decide

1. **Opening another course's editor forgets the first one's Undo.** Remove a tortoise that's on
   loan, edit another course, and come back. Undo is disabled, so its copied hairdo can't be had back
   that way. README.md names only a reload, and another tab's edit, as ending Undo.
2. **Pressing N in the middle of a drag drops another piece.** Carry the lettuce, press N and let go.
   The lettuce stays, and Mabel lands where it was carried to.
3. **A tab left open on the old page did less harm than README.md says.** I built the page from
   before courses (06c1267) with today's toolchain, and kept it open while the new one saved a course.
   Its saves were refused with "Your changes couldn't be saved on this device", and the course was
   kept, even with the new tab closed. So what's lost is that tab's combing. An old page from an
   earlier toolchain may still do as README.md says.
