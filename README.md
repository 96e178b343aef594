# Last Chair Down

Last Chair Down is a puzzle for the terminal, in which you close a mountain's lifts and runs so that
no skier is left in the wrong valley. You put closing jobs in the lanes of up to three patrollers,
and step through the evening to see where skiers could still be. There are eight mountains, and the
later ones have early shadows and linking lifts. After those, the game builds new ones by grade and
number.

## Build it and win a mountain
You need Stet, and a terminal of at least 80 by 24 that shows Unicode. Run these in this folder:

    stet build
    tmp/main

Press Enter to open Larch Hill, and type `1ba`. That closes the lift, sweeps Meadow and then sweeps
Home Run, and the line under the lanes says:

    Everyone is home! ★☆☆  Score 30. Sweep later to reach 50.

Space plays that plan. Now press `X` to start again, and type `1++ba`, which keeps both runs open ten
minutes longer:

    Everyone is home! ★★★  Score 50. That's par.

To leave, type `qqy`.

## How to play
- Skiers could be anywhere at first. You lose if a place that could hold one ever has no way home.
- A patroller closes a lift by riding its last chair, and sweeps a run by skiing it. Either job takes
  along everyone on the route or waiting at its start. Each run or lift has one job at most.
- A sweep shuts a run's gate (‡). A run with no gate fills again if skiers can still reach its top,
  and then you lose.
- Patrollers travel to each job by themselves, and home after the last, but only by runs and working
  lifts. You lose if one gets stuck.
- A run has to be empty when its shadow (◐) falls, and everyone has to be home by dusk.
- Each run scores a point for each minute before its sweep. Par is the known winning plan's score,
  and earns three stars.

| Keys | What they do |
|-|-|
| `a` `b` … and `1` `2` … | Put that run's or lift's job after the selected job |
| Arrows | Choose a lane, and a job in it |
| `[` `]` | Move the job earlier or later in its lane |
| `+` `-` | Delay the job by five minutes more or less, for less than the whole evening |
| `x`, `X`, `u` | Remove the job, remove them all, undo |
| `,` `.`, Space, Enter | Step the clock, play or pause, jump to the first trouble or to dusk |
| `H` | Hint one job, in the lane that has the cursor |
| `S` | Show the known winning plan |
| `n`, `?`, `q` | Next mountain, help, back or quit |

The clock goes in ticks of five minutes, and in a lane each dot before a job is one tick of delay.
The jobs that a stuck patroller never reaches come after a ✗, each with any delay in minutes, as in
`b+15`.

Each mountain keeps its own plan, undo and best score until you quit, but nothing is saved. So if any
mountain has a job, a best score or a step to undo, a `q` that would quit first asks "Quit, and lose
your plans and stars?" `y` quits, and `n`, `q` or Esc goes back with nothing changed. Ctrl-C and
signals never ask. On any screen, Ctrl-Z suspends the game.

### Hints
`H` finds the first position where your lane has a different job or delay from the known plan's, or
no job yet. It puts the known job there, with its delay, and selects it. A different job that you had
there moves along by one. So pressing `H` again and again spells out that patroller's evening, even
if your own plan wins another way. Once the lane begins with all of its known jobs and delays, `H`
changes nothing at all. A hint is an edit like any other: `u` takes it back, and the plan still
scores and earns stars.

A right hint often shows a trouble, which the jobs still to come will cure. On Twin Bowls, `HH` shows
"! 15:45 Castor (a) fills again, as skiers can still reach The Twins." Go on with `H`, ↓ and `HHH`,
and you win at par.

### Numbered mountains
Below the eight, the menu has a row for each grade, with mountains numbered from 1 to 9999. A grade
and a number give the same mountain and par everywhere, so you can come back to `Red 42`, or
challenge a friend to it.

| Grade | Patrollers | Runs and lifts in all | Shadows | Linking lifts |
|-|-|-|-|-|
| Blue | 1 or 2 | 6 to 8 | none | none |
| Red | 2 | 9 to 11 | 1 or 2 | allowed |
| Black | 3 | 12 to 14 | 1 to 3 | at least one |

On those rows, ← and → step the number, wrapping round. `#` asks for one: type up to four digits,
with Backspace to correct, Enter to accept and Esc to cancel. Enter then plays the mountain, and
there `n` goes to the grade's next number.

Each has at least one far valley, from which runs alone don't lead home, and names them all in place
of a lesson. Their stars show on their rows, and aren't part of the total of 24.

Par is the best score that a search found. You can't beat it by one edit of the known plan, whether
you shorten a delay, add five minutes to one, or move a job with its delay to any position in any
lane. A cleverer plan often does beat it.

## What's proved
These hold for any mountain and any plan, whenever the game gives an answer.
`stet prove --list-claims` prints their exact terms.

- **A plan wins just when it has no trouble.** No skier is ever stranded or in a shadow, no swept run
  fills again, no patroller is stuck, and everyone is home by dusk.
- **The verdict is true.** The trouble that it gives is real, and no earlier tick had any. Of several
  late patrollers, it gives the topmost. The line begins "Everyone is home!" just for a win, and "No
  trouble so far" only if there are jobs to place, no skier is in trouble and no patroller is late.
- **The marks miss no skier, and none is needless.** Skiers start everywhere and go wherever they
  can, even onto a cleared run. Nothing is emptied but a job's own route and its start.
- **Patrollers follow your plan.** They take each route from end to end, never ride a lift after its
  last chair, and are stuck only if no way is left.
- **The score is fair.** A win scores the minutes before each sweep, and more points never earn fewer
  stars. Your best score only rises, and only to the score of a win.
- **Your work is safe.** No job is ever doubled, or lost unless you remove, clear or undo. Editing one
  job leaves the others as they were, and choosing a mountain leaves every plan and best score alone.
- **A hint gives one job.** It's the known plan's, at the first position where your lane differs, and
  one undo brings back the plan that you had.
- **No edit that the builder tries beats a numbered mountain's par.**
- **Only `y` in answer to the question quits** while the game finds that you have something to lose.
  This is about the screens' own keys, and not Ctrl-C or signals.

Each known plan's win at par is checked instead: for the eight when the program is built, and for a
numbered mountain each time that it's made.

## What's only tested
- **Nothing hangs or panics,** either in playing out an evening or in building a mountain.
- **The finer rules hold.** Patrollers take the quickest way, the right one of a tick's troubles is
  told, every win counts toward your best score, and the second star begins where it should.
- **The keys do what this page says.** That includes the cursor and the job that it selects, the
  clock, undo, where a job goes in its lane, and reaching par by typing or by hints.
- **The screen shows the chosen mountain's evening.** The proofs stop at the first words of the line.
  Tests read the rest back, and check that the map's writing can be read, and that no route crosses
  another place's mark.
- **The game finds all that you could lose by quitting,** and going back changes nothing.
- **Numbered mountains are as this page and NOTES.md describe,** and the builder makes each edit that
  it tries correctly. The usual tests try some of them, and pin what thirty of the numbers stand for.

Run `stet prove --thorough` for the proofs, and `stet test --thorough --scripts` for the tests. The
two scripts in slow/ check and time all 29,997 numbered mountains, and say how to run them.

## The code, in src/
| Files | What they have |
|-|-|
| main | The command line and the terminal |
| mountain, plan | A ski area, and the player's jobs |
| patrol, skiers, way_home, evening | The rules: where patrollers go, where skiers could be, and who wins |
| the `_rules` files, proofs/ | The terms that the claims about patrollers, verdicts and par use, and the lemmas |
| puzzle, resort | The eight mountains, and their known plans |
| grade, builder, dice | The numbered mountains, and the chance that they're drawn from |
| terrain, bends, names | A numbered mountain's places and routes |
| timetable, polish | Its known plan |
| desk | Editing one mountain's plan, its clock and its best score |
| game | All the desks, the menu's chosen row, and which screen is showing |
| view, the `_view` files, key_help, backspace, report | The screens, their keys and their words |
| chart, dots, palette | The map's geometry, lines and colors |

A module's tests are in the .tests file of the same name, and those of the built program are in
test/. These other .tests files have no module:

| Files | What they have |
|-|-|
| verdict_line, hints, numbered | Tests of the line under the lanes, of `H`, and of playing a numbered mountain |
| sitting, reading | Helpers that type into the game, and read its screen back |
| eight, samples | The eight mountains by name, and random mountains and plans |
| edits, maps | Helpers that edit a plan, and that draw and check a map |
| promises | What a numbered mountain has to be like |
