# Notes

## Open questions about the spec
- **Can a run be roped off?** The spec doesn't say. If none could, a run into a far valley would
  refill for as long as the lift out of that valley turned, and no such mountain could be won. If
  all could, no cleared run would ever refill. So some runs have a gate, which the sweep shuts, and
  the rest have none.
- **Should progress be saved?** The spec doesn't ask for it, so the game touches no files. Plans and
  best scores last until it's quit, and every mountain can be played from the start.
- **Is a patroller home who is in the Village at dusk, with a job still to do?** I took it that they
  aren't, as their lane's ⌂ comes later, and that job can't be over by dusk.
- **Should a run score while no new skier can reach it?** It does, until its sweep, and lifts score
  nothing. So on Larch Hill `1b++a`, which shuts the only lift at 15:00, earns par just as `1++ba`
  does. Counting only the time when a run can be reached from the Village would change the pars.
- **Should patrollers foresee a lift's closing?** They don't. On Last Chair Down, with `fa` for Ada
  and `13+++` for Bo, Ada heads for the Hollow Tow, misses its last chair and is stuck, though the
  Lake Chair would have served. They could instead be routed by the whole plan's closing times.

## Rules that must always hold
1. My plan never wins if, at any time, a place that could hold a skier has no way home, and I'm
   never told that a skier is stranded who could still get home.
2. A run that I've cleared counts as occupied again if anyone can still enter it. Skiers never just
   vanish from the map.
3. When I've won, nobody is left on the mountain at dusk, and nobody was on a run in shadow.
4. My patrollers go only by runs and working lifts, and ski the whole of each run that they clear.
5. Every mountain can be won, and its par can be reached.
6. Keeping a run open longer never scores less, and a plan that loses scores nothing.
7. Arranging my plan never doubles a job, or loses one that I didn't remove.
8. I'm never told that there's no trouble so far when, by the plan as it stands, a patroller isn't
   home at dusk.
9. I'm never told that a patroller isn't home who is home by dusk.

## Other rules
- Time goes in ticks of five minutes, from 15:00. Skiers may move at any speed within a tick.
- The village could always send out more skiers, by any lift that's still open there.
- A run or lift has one job at most, since sweeping twice never helps. So a run that fills again
  loses the plan at once. Pressing the key of a job that's placed moves it, with its delay.
- A lift takes no more skiers from the moment that its last chair leaves. Other patrollers may ride
  that chair, and none after it.
- Each direction of a linking lift is a job of its own.
- A patroller takes the quickest way by the lifts that are working now, and chooses again at each
  place. They don't foresee a closing. A tie goes to the route that's listed first.
- Travel clears nothing, and patrollers may ski past a shut gate or through a shadow.
- A delay is spent at the job's start, after the travel. It's always shorter than the whole evening.
- After the last job, a patroller goes home. One who can't reach a job or home loses the plan.
- A sweep that ends exactly at its shadow, or at dusk, is in time. So is getting home at dusk.
- Only the earliest trouble is put in words, but the map goes on showing the rest of the evening.
- With jobs still to place, "No trouble so far" means that nothing is wrong, except that the runs
  and lifts with no job yet are still open at dusk.
- A patroller who isn't home at dusk is trouble at dusk, with a `!` on the ruler unless the clock's
  mark is there. Of several, the topmost is named. One who would get stuck only after dusk isn't
  home, but being stuck at dusk itself, like a stranding, a refill or a shadow then, is told first.
- Once every job is placed, a skier who could still be out at dusk is told before a late patroller,
  and has no `!` on the ruler.
- The lanes scroll to keep a selected job in sight, even if that takes the ruler off the screen.
  Stepping, playing or jumping to the outcome brings the whole evening back.
- Any win earns one star, nine tenths of par two, and par three. Looking at the known plan earns
  none, and costs none.
