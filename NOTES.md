# Notes

## Open questions about the spec
None.

## Rules that must always hold
1. My plan never wins if, at any time, a place that could hold a skier has no way home, and I'm
   never told that a skier is stranded who could still get home.
2. A run that I've cleared counts as occupied again if anyone can still enter it. Skiers never just
   vanish from the map.
3. When I've won, nobody is left on the mountain at dusk, and nobody was on a run in shadow.
4. My patrollers go only by runs and working lifts, and ski the whole of each run that they clear.
5. Every mountain can be won, and its par can be reached.
6. Keeping a run open longer never scores less, and a plan that loses scores nothing.
7. Arranging my plan never doubles a job, or loses one that I didn't remove.
8. I'm never told that there's no trouble so far when, by the plan as it stands, a patroller isn't
   home at dusk.
9. I'm never told that a patroller isn't home who is home by dusk.
10. Every grade and number gives a mountain that I can win, at par, by typing in its known plan.
11. The same grade and number always give the same mountain and par, whatever the machine, the window
    or what I played before.
12. My plan and best score on one mountain never show up on another, or get lost by visiting another.
13. From an empty plan, on any mountain, pressing `H` in every lane until it changes nothing gives the
    known plan, and wins at par.
14. One press of `H` gives away one job at most, and one `u` brings back exactly the plan that I had.
15. While I have something to lose, no key quits the game but Ctrl-C, or `y` in answer to the
    question.
16. Whatever the window's size, a mountain's map never draws a route through the mark of a place
    that isn't one of its ends.

## Other rules
- Time goes in ticks of five minutes, from 15:00. Skiers may move at any speed within a tick.
- Only some runs have a gate, which the sweep shuts.
- A run is open, and scores, until its sweep, whatever the lifts do.
- Nothing is saved at quitting. Each mountain keeps its own plan, undo and best score until then.
- The question about quitting has the screen to itself, and stays there if the window is resized.
  Playback waits meanwhile. Ctrl-Z still suspends the game.
- The village could always send out more skiers, by any lift that's still open there.
- A run or lift has one job at most, since sweeping twice never helps. So a run that fills again
  loses the plan at once. Pressing the key of a job that's placed moves it, with its delay.
- A lift takes no more skiers from the moment that its last chair leaves. Other patrollers may ride
  that chair, and none after it.
- Each direction of a linking lift is a job of its own.
- A patroller takes the quickest way by the lifts that are working now, and chooses again at each
  place. They don't foresee a closing. A tie goes to the route that's listed first.
- Travel clears nothing, and patrollers may ski past a shut gate or through a shadow.
- A delay is spent at the job's start, after the travel. It's always shorter than the whole evening.
- After the last job, a patroller goes home. One who can't reach a job or home loses the plan.
- A patroller with a job left at dusk isn't home, even in the Village.
- A sweep that ends exactly at its shadow, or at dusk, is in time. So is getting home at dusk.
- Only the earliest trouble is put in words, but the map goes on showing the rest of the evening.
- With jobs still to place, "No trouble so far" means that nothing is wrong, except that the runs
  and lifts with no job yet are still open at dusk.
- A patroller who isn't home at dusk is trouble at dusk, with a `!` on the ruler unless the clock's
  mark is there. Of several, the topmost is named. One who would get stuck only after dusk isn't
  home, but being stuck at dusk itself, like a stranding, a refill or a shadow then, is told first.
- Once every job is placed, a skier who could still be out at dusk is told before a late patroller,
  and has no `!` on the ruler.
- The lanes scroll to keep a selected job in sight, even if that takes the ruler off the screen.
  Stepping, playing or jumping to the outcome brings the whole evening back.
- Writing on the map that marks a trouble, such as a stranded place's name or a refilled run's
  label, has a WCAG contrast of at least 3 to 1, in full color, 256 colors and xterm's default 16.
  No other writing there has its color.
- A delay such as `b+15` that the window's edge cuts off ends in `…`.
- A route's label may cover the whole of its line, if that's very short.
- Any win earns one star, nine tenths of par two, and par three. Looking at the known plan earns
  none, and costs none.
- A hinted job that's already in my plan, in any lane, moves, and takes the known plan's delay.
- If my lane begins with all of its known jobs and delays, `H` leaves any further jobs there, and
  the cursor and the clock too. It isn't a step to undo.
- Ctrl-H does just what Backspace does, everywhere. On a mountain, they and Delete remove a job, as
  `x` does.
- `H` does nothing in the menu, in the help, or while the known plan is showing.

### Numbered mountains
- Blue has 1 or 2 patrollers, 6 to 8 runs and lifts, no shadow and no linking lift. Red has 2
  patrollers, 9 to 11 runs and lifts, 1 or 2 shadows, and may have links. Black has 3 patrollers, 12
  to 14 runs and lifts, 1 to 3 shadows and at least one link.
- With everything open, each place can be reached from the Village and has a way home.
- On the map, runs go downhill, and lifts other than links go uphill.
- There's a run with a gate and a run without.
- There's a far valley, which is a place from which runs alone don't lead home. All such places are
  named in place of a lesson.
- No name is used twice on a mountain.
- At 80 by 24, every name and mark shows whole. So no two shadows fall at once, as they'd share a
  spot on the ruler.
- Every patroller has a job in the known plan, and the last gets home at most five minutes before
  dusk. Dusk is 16:30 at the latest.
- A shadow falls at least ten minutes before dusk, and at most five minutes after the known plan's
  sweep of its run ends.
- No win beats par that differs from the known plan only by five minutes in one delay, or by one job
  moved, with its delay, to any position in any lane. A cleverer plan may.
- Of each grade's first hundred, at least ninety differ from one another in more than names and
  drawing.
- Any mountain appears within half a second.
- `#` takes up to four digits, counting leading zeros, and ignores more. Nothing, or zero, leaves the
  number as it was. While it's asking, `?` opens the help, and `q` and the arrows do nothing.
- `n` goes to the grade's next number, from 9999 to 1, and the menu's row follows it. On the eighth
  mountain it goes to the first.
- The total "of 24 stars" counts only the eight.
