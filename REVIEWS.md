# Reviews

## 2027-01-09, at 2fc208d
No bug was found. This review looked where the one below didn't: at the map, the lanes and the
terminal.

### For the owner to decide
No rule clearly forbids these, but a player could mind. The earlier three are still open.

1. **Alt-q on a mountain quits at once, and loses the session.** On Larch Hill, type `1++ba`, and
   then Alt-q. It counts as Esc and then `q`, so a single key now does what `qq` does in question 1
   below. Alt with another letter only goes to the menu.
2. **In a tall or very wide window, a route can be drawn through a place that it doesn't visit.** At
   80 by 60, run a on Red 12 goes from Fox to the Village, but is drawn through Lynx's mark, where
   run c really ends. Only the map says where a route goes. Of the eight and each grade's first
   thousand, the map's geometry does this on 199 at 80 by 60, 27 at 200 by 24, and 3 each at 80 by 40
   and 160 by 24. It does on none at eight other sizes, such as 120 by 30 and 200 by 50. NOTES.md
   promises this only at 80 by 24. Should it hold in any window?
3. **Backspace does nothing on a terminal that sends Ctrl-H for it,** even after `stty erase ^H`. On
   the Black row, `#47`, Ctrl-H, `2`, Enter gives Black 472, and not Black 42. The usual code for
   Backspace works.
4. **The delay of a job that's never reached isn't shown.** On Larch Hill, `1ab` leaves Ada stuck
   before b. `+++` then changes nothing on the screen, but after `[` she waits fifteen minutes for b.
5. **On Black 742 at 80 by 24, run e has no line.** Its label covers all of it, between Beacon and
   Chapel. No other mountain has a route like that at this size.

### What was tried
- The built program's map, lanes and ruler, against a separate model: 16,960 screens in 288 games,
  at every tick of random plans and of near misses, in windows from 80 by 24 to 200 by 60. Each
  place's mark, shut route, leg of a lane and time on the ruler agreed. Each patroller was drawn
  within three columns or a row of where they were, and every game ended cleanly.
- The opening map of all 30,005 mountains at 80 by 24. No name is nearer to another place than to its
  own, each route's label is on its route, no run's arrow points up and no lift's down. Every lesson
  fits, and no two mountains are the same.
- Ctrl-Z during playback, then a resize and `fg`. Closing the terminal. NO_COLOR, LANG=C, and a TERM
  of dumb, vt100, linux or nothing. Function, keypad and control keys, and unknown options.
- Playback keeps a steady beat and stops at dusk, and an idle game uses no processor time. A step of
  the clock takes 1 ms at 80 by 24, and 19 ms at 480 by 135.

## 2027-01-09, at 63211e6
No bug was found.

### For the owner to decide
README.md or NOTES.md allows each of these, but a player could mind.

1. **One `q` too many loses the whole session.** On Larch Hill, type `1++ba` for three stars, and
   then `qq`. The first goes to the menu, and the second quits without asking. Nothing is saved, so
   every plan, best score and star is gone. One `q` does the same while the window is too small.
   Should it ask first, or save?
2. **Par is often beatable on numbered mountains.** A search of twelve seconds each beat it on 13 of
   the 30 that are numbered 1 to 10: four Blue, one Red and eight Black. It beat none of the eight.
   On Blue 9, `c++++++` ↓ `12++a3b` scores 140 against a par of 120. On Blue 6, `1+2+d3b4ca` scores
   220 against 195. So three stars, `S` and `H` may stop well short of the best plan. Is that close
   enough?
3. **`H` keeps a wrong job, where the ticket says "in place of what I had".** On Larch Hill, `b` and
   then `H` gives 1 and b, and not 1 alone. This is the open question in NOTES.md.

### What was tried
- The built program on a terminal, against a separate model of the rules and the editor: about
  82,000 random keys in 316 games, on the eight and on numbered mountains. They included hints, undo,
  clearing, and visits to the menu, the help and the known plan. The verdict, the clock, what each
  patroller is doing, the list of jobs, the selection and the best score agreed at all 18,960
  screens that were compared. Those had wins and every kind of trouble.
- All 29,997 numbered mountains and the eight: each known plan wins at par in that model too.
- Clearing a win and getting it back, leaving a mountain while it plays, and every job in one lane
  with the longest delay.
- Windows from 0 by 0 to 1000 by 1000, resized in the middle of a game. No terminal, a pipe, Ctrl-C,
  SIGTERM, a paste, broken UTF-8 and 30,000 random bytes.
- At `#`: nothing, 0, leading zeros, five digits, Backspace and Esc, and then wrapping past 9999.
- 20,000 edits, all undone. Keys get slower as the steps to undo pile up, but averaged half a
  millisecond.

### What's called proved
Two slips were planted, each in a copy. All 130 claims were still proved with either, and the tests
caught both. README.md now says that these parts are only tested.
- With `with_job` in polish.stet never putting a job past a lane's second position, a single edit
  can beat par. The claims about par use that same helper to say what an edit is.
- With `Desk.selected` always giving the lane's first job, a hinted job isn't the selected one. The
  hint's claim fixes the cursor's position, but no claim says which job that selects.
