# Reviews

## 2027-01-09, at 63211e6
No bug was found.

### For the owner to decide
README.md or NOTES.md allows each of these, but a player could mind.

1. **One `q` too many loses the whole session.** On Larch Hill, type `1++ba` for three stars, and
   then `qq`. The first goes to the menu, and the second quits without asking. Nothing is saved, so
   every plan, best score and star is gone. One `q` does the same while the window is too small.
   Should it ask first, or save?
2. **Par is often beatable on numbered mountains.** A search of twelve seconds each beat it on 13 of
   the 30 that are numbered 1 to 10: four Blue, one Red and eight Black. It beat none of the eight.
   On Blue 9, `c++++++` ↓ `12++a3b` scores 140 against a par of 120. On Blue 6, `1+2+d3b4ca` scores
   220 against 195. So three stars, `S` and `H` may stop well short of the best plan. Is that close
   enough?
3. **`H` keeps a wrong job, where the ticket says "in place of what I had".** On Larch Hill, `b` and
   then `H` gives 1 and b, and not 1 alone. This is the open question in NOTES.md.

### What was tried
- The built program on a terminal, against a separate model of the rules and the editor: about
  82,000 random keys in 316 games, on the eight and on numbered mountains. They included hints, undo,
  clearing, and visits to the menu, the help and the known plan. The verdict, the clock, what each
  patroller is doing, the list of jobs, the selection and the best score agreed at all 18,960
  screens that were compared. Those had wins and every kind of trouble.
- All 29,997 numbered mountains and the eight: each known plan wins at par in that model too.
- Clearing a win and getting it back, leaving a mountain while it plays, and every job in one lane
  with the longest delay.
- Windows from 0 by 0 to 1000 by 1000, resized in the middle of a game. No terminal, a pipe, Ctrl-C,
  SIGTERM, a paste, broken UTF-8 and 30,000 random bytes.
- At `#`: nothing, 0, leading zeros, five digits, Backspace and Esc, and then wrapping past 9999.
- 20,000 edits, all undone. Keys get slower as the steps to undo pile up, but averaged half a
  millisecond.

### What's called proved
Two slips were planted, each in a copy. All 130 claims were still proved with either, and the tests
caught both. README.md now says that these parts are only tested.
- With `with_job` in polish.stet never putting a job past a lane's second position, a single edit
  can beat par. The claims about par use that same helper to say what an edit is.
- With `Desk.selected` always giving the lane's first job, a hinted job isn't the selected one. The
  hint's claim fixes the cursor's position, but no claim says which job that selects.
