# Last Chair Down

A terminal puzzle of closing a mountain's lifts and runs so that no skier is left in the wrong
valley. You put closing jobs in the lanes of up to three patrollers, and step through the evening to
see where skiers could still be. There are eight mountains, and the later ones have early shadows
and linking lifts.

    stet build
    tmp/main

It needs a terminal of at least 80 by 24 that shows Unicode. To win the first mountain, press Enter
and type `1ba`: close the lift, sweep Meadow, then sweep Home Run. Space plays that plan. For three
stars, press `X` to start again and type `1++ba`, which keeps both runs open ten minutes longer.

## How to play
- Skiers could be anywhere at first. You lose if a place that could hold one ever has no way home.
- A patroller closes a lift by riding its last chair, and sweeps a run by skiing it. Either job takes
  along everyone on the route or waiting at its start.
- A sweep shuts a run's gate (‡). A run with no gate fills again if skiers can still reach its top.
- Patrollers travel to each job by themselves, but only by runs and working lifts.
- A run has to be empty when its shadow (◐) falls, and everyone has to be home by dusk.
- Each run scores a point for each minute before its sweep. Par is the known winning plan's score.

| Keys | What they do |
|-|-|
| `a` `b` … and `1` `2` … | Put that run's or lift's job after the selected job |
| Arrows | Choose a lane, and a job in it |
| `[` `]` | Move the job earlier or later in its lane |
| `+` `-` | Delay the job by five minutes more or less |
| `x`, `X`, `u` | Remove the job, remove them all, undo |
| `,` `.`, Space, Enter | Step the clock, play or pause, jump to the first trouble or to dusk |
| `S` | Show the known winning plan |
| `n`, `?`, `q` | Next mountain, help, back or quit |

## What's proved
These hold for any mountain and any plan.
- In a winning plan, every place that could hold a skier has a way home at every tick, no run could
  hold one once its shadow has fallen, and at dusk none could be outside the village.
- A plan with no trouble wins. The trouble that's reported is real, and no earlier tick had any.
- If a plan with jobs still to place is judged only to be unfinished, every patroller is home by
  dusk, and at no tick is a skier stranded or in a shadow, or a swept run filled again. Showing just
  that verdict as "No trouble so far" is only tested.
- A patroller is judged late only if they aren't home by dusk, and everyone in a lane above is.
- A place is called stranded only if it's marked as possibly holding a skier, and has no way home.
- Wherever a skier could go next is marked too, including a cleared run that they can enter. A place
  is emptied only by a job that starts there, and a run or lift only by its own job.
- Nothing else is marked: no mark could be left out without breaking one of those two rules.
- No run or lift is shown empty until its job has lasted the route's whole length.
- A win scores the minutes before each run's sweep, so one that sweeps no run sooner never scores
  less, or earns fewer stars. The best score only ever rises, to the score of a plan that wins.
- Patrollers go without a jump from their posts, take each route from end to end, and never ride a
  lift after its last chair.
- Each patroller does their lane's jobs in order, each after its delay, until they're home or stuck.
  The closing times that are judged are just the times at which those jobs start.
- A patroller is stuck only if every way on needs a lift whose last chair has left.
- A plan never has two jobs for one route. Placing, moving, delaying or removing a job keeps all
  the others, and only removing, clearing or undoing can lose one.

That each mountain's known plan wins, and scores par, is checked when the program is built.

## What's only tested
- That patrollers take the quickest way.
- The second star, undo, the keys and everything that's drawn.

Par is the best score that a search found, so it may be possible to beat it.

## The code, in src/
| Files | What they have |
|-|-|
| mountain, plan | A ski area, and the player's jobs |
| patrol, skiers, way_home, evening | The rules: where patrollers go, where skiers could be, and who wins |
| puzzle, resort | The eight mountains, and their known plans |
| desk, game | Editing a plan, the clock and the best scores |
| view, the `_view` files, key_help, report | The screens, their keys and their words |
| chart, dots, palette | The map's geometry, lines and colors |
