# Notes

## Rules that must always hold
1. My plan never wins if, at any time, a place that could hold a skier has no way home, and I'm
   never told that a skier is stranded who could still get home.
2. A run that I've cleared counts as occupied again if anyone can still enter it. Skiers never just
   vanish from the map.
3. When I've won, nobody is left on the mountain at dusk, and nobody was on a run in shadow.
4. My patrollers go only by runs and working lifts, and ski the whole of each run that they clear.
5. I can win every mountain at par, whether it's one of the eight or any grade and number, by typing
   in its known plan. From an empty plan, pressing `H` in every lane until it changes nothing gives
   that plan.
6. Keeping a run open longer never scores less, and a plan that loses scores nothing.
7. Arranging my plan never doubles a job, or loses one that I didn't remove.
8. If, by the plan as it stands, a patroller isn't home at dusk, I'm never told that there's no
   trouble so far. If they are home by dusk, I'm never told that they aren't.
9. The same grade and number always give the same mountain and par, whatever the machine, the window
   or what I played before.
10. My plan and best score on one mountain never show up on another, or get lost by visiting another.
11. One press of `H` gives away one job at most, and one `u` brings back exactly the plan that I had.
12. While I have something to lose, no key quits the game but Ctrl-C, or `y` in answer to the
    question.
13. Whatever the window's size, a mountain's map never draws a route through the mark of a place
    that isn't one of its ends.

## Other rules

### The evening
- The evening starts at 15:00. Skiers may move at any speed within a tick, and the Village could
  always send out more of them, by any lift that's still open there.
- A lift takes no more skiers from the moment that its last chair leaves. Other patrollers may ride
  that chair.
- Each direction of a linking lift is a job of its own.
- A patroller judges the quickest way by the lifts that are working now, and chooses again at each
  place. They don't foresee a closing. A tie goes to the route that's listed first.
- Travel clears nothing, and patrollers may ski past a shut gate or through a shadow.
- A delay is spent at the job's start, after the travel.
- A sweep that ends exactly at its shadow, or at dusk, is in time. So is getting home at dusk.
- A patroller isn't home at dusk if they have a job left, even in the Village, or would get stuck
  only after dusk. That's trouble at dusk, with a `!` on the ruler unless the clock's mark is there.
  It's told after a stranding, a refill, a shadow or a stuck patroller at dusk itself. Once every
  job is placed, it's also told after a skier who could still be out, for whom there's no `!`.
- With jobs still to place, it isn't trouble that their runs and lifts are still open at dusk.
- Any win earns one star, and nine tenths of par earns two. Looking at the known plan earns none,
  and costs none.

### Keys
- A job that's already in my plan, in any lane, moves when I press its key or it's hinted. Its key
  keeps its delay, and a hint gives it the known plan's.
- A hint that changes nothing isn't a step to undo. `H` does nothing in the menu, in the help, or
  while the known plan is showing.
- Ctrl-H does just what Backspace does, everywhere. On a mountain, they and Delete remove a job, as
  `x` does.
- `#` counts leading zeros among its four digits, and ignores any more. Nothing, or zero, leaves the
  number as it was. While it's asking, `?` opens the help, and `q` and the arrows do nothing.
- `n` goes from the eighth mountain to the first, and from 9999 to 1. The menu's row follows it.

### The screen
- The map goes on showing the rest of the evening after the first trouble.
- The lanes scroll to keep a selected job in sight, even if that takes the ruler off the screen.
  Stepping, playing or jumping to the outcome brings the whole evening back.
- A delay such as `b+15` that the window's edge cuts off ends in `…`.
- Writing on the map that marks a trouble, such as a stranded place's name or a refilled run's
  label, has a WCAG contrast of at least 3 to 1, in full color, 256 colors and xterm's default 16.
  No other writing there has its color.
- The question about quitting has the screen to itself, and stays there if the window is resized.
  Playback waits meanwhile.

### Numbered mountains
- With everything open, each place can be reached from the Village and has a way home.
- On the map, runs go downhill, and lifts other than links go uphill.
- There's a run with a gate and a run without.
- No name is used twice on a mountain.
- At 80 by 24, every name and mark shows whole, though a label may cover all of a very short route.
  So no two shadows fall at once, as they'd share a spot on the ruler.
- Every patroller has a job in the known plan, and the last gets home at most five minutes before
  dusk. Dusk is 16:30 at the latest.
- A shadow falls at least ten minutes before dusk, and at most five minutes after the known plan's
  sweep of its run ends.
- Of each grade's first hundred, at least ninety differ from one another in more than names and
  drawing.
- Any mountain appears within half a second.
