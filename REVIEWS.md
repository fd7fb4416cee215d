# Reviews

## 2027-01-09, at cbe859e

**No bug found.**

### What I tried

I read all the rules and views, and drove the built page in Chromium by mouse, touch and keys, at
1280 and 390 px. I tried:

- **Comb all alike:** pressed twice, undone, reloaded, in mid-try, in Nap time and beside another
  tab. The ticket's team course wins in 3,869 ticks on a phone's screen. 350 random steps in two tabs
  changed no saved hairdo that they shouldn't have.
- **The editor:** odd names (a byte order mark, a NUL, half an emoji, 30 emoji), each through a
  reload and a link; numbers past 2^63; a half-typed number followed by Remove, Undo or Play; and the
  keys with the help open or a field in use.
- **Links and the list:** mangled links, one opened twice, Back, double clicks, deleting a page's
  last row, and 300 of the fullest courses, where a key or a stroke still takes under half a second.
- **Storage:** full, damaged, damaged twice, and saved by two tabs at once.
- **The physics,** by calling the rules: packed random courses stay still until they're shaken, and
  the forecasts match the real paths, for the cast and for random hairdos.

I didn't try a real phone, a screen reader, the sound, or a tab left open on the old page.

### For the owner to decide

1. **One damaged course hides all saved work, and the warning doesn't mention courses.** I saved two
   courses, and put one's tortoise over the fence in the stored text. The page said "Your saved
   hairdos and best times can't be read", and the list said "You have no courses yet". New course
   then ended the warning, and the sound course was left only under `tortoises.unread`, which a
   player can't reach. README.md gives this as the rule. Should the sound ones be kept?
2. **Editing a course hides its tortoises' Undo.** In a course, press Comb all alike, Edit, rename
   it, Play, and flip Fig. Undo is disabled, so the hairdo that the press replaced can't be had back,
   unless the rename is undone too. Undo does outlast a visit to another stage, and README.md names
   only a reload as forgetting it.
3. **After Comb all alike, a pile-up can shift by 2 units,** where README.md said about a third of
   one, and the ticket says that the press never moves a tortoise. By calling the rules, I combed all
   six long and 40°, to walk toward the top left, played Slow for 17 s and stopped. I flipped Otto,
   gave him fresh tufts, let all come to rest and pressed. He slid 1.94 units, which is under 2 px on
   a laptop. That was the worst of some 400 tries, and most were under half a unit.
4. **A tortoise squeezes through a gap that's narrower than its shell,** which may spoil a course's
   wall. With pots of radius 30 at (480, 229) and (480, 371), the gap is 82 and the shell is 92. Mabel,
   combed straight at (260, 300), goes through on Slow. A gap of 78 stops her.
5. **Two tabs that save at once lose one save, with no warning,** as README.md says. Combing two
   tortoises lost one's change in 13 of 20 tries up to 5 ms apart, and in none of 20 at 20 ms or more.
   With the second tab kept busy, it was lost at 100 ms too. One player could hardly do this.
