# Last Chair Down

A terminal puzzle of closing a mountain's lifts and runs so that no skier is left in the wrong
valley. You put closing jobs in the lanes of up to three patrollers, and step through the evening to
see where skiers could still be. There are eight mountains, and the later ones have early shadows
and linking lifts. After those, the game builds new ones by grade and number.

    stet build
    tmp/main

It needs a terminal of at least 80 by 24 that shows Unicode. To win the first mountain, press Enter
and type `1ba`: close the lift, sweep Meadow, then sweep Home Run. Space plays that plan. For three
stars, press `X` to start again and type `1++ba`, which keeps both runs open ten minutes longer.

## How to play
- Skiers could be anywhere at first. You lose if a place that could hold one ever has no way home.
- A patroller closes a lift by riding its last chair, and sweeps a run by skiing it. Either job takes
  along everyone on the route or waiting at its start.
- A sweep shuts a run's gate (‡). A run with no gate fills again if skiers can still reach its top.
- Patrollers travel to each job by themselves, but only by runs and working lifts.
- A run has to be empty when its shadow (◐) falls, and everyone has to be home by dusk.
- Each run scores a point for each minute before its sweep. Par is the known winning plan's score.

| Keys | What they do |
|-|-|
| `a` `b` … and `1` `2` … | Put that run's or lift's job after the selected job |
| Arrows | Choose a lane, and a job in it |
| `[` `]` | Move the job earlier or later in its lane |
| `+` `-` | Delay the job by five minutes more or less |
| `x`, `X`, `u` | Remove the job, remove them all, undo |
| `,` `.`, Space, Enter | Step the clock, play or pause, jump to the first trouble or to dusk |
| `H` | Hint one job, in the lane that has the cursor |
| `S` | Show the known winning plan |
| `n`, `?`, `q` | Next mountain, help, back or quit |

In a lane, each dot before a job is five minutes of delay. The jobs that a stuck patroller never
reaches come after a ✗, each with any delay in minutes, as in `b+15`.

`H` finds the first position where your lane has a different job or delay from the known plan's, or
no job yet. It puts the known job there, with its delay, and selects it. A different job that you had
there moves along by one. So pressing `H` again and again spells out that patroller's evening, even
if your own plan wins another way. A hint is an edit like any other: `u` takes it back, and the plan
still scores and earns stars.

Each mountain keeps its own plan, undo and best score until you quit, but nothing is saved. So if any
mountain has a job, a best score or a step to undo, a `q` that would quit first asks "Quit, and lose
your plans and stars?" `y` quits, and `n`, `q` or Esc goes back with nothing changed. Ctrl-C and
signals never ask. On any screen, Ctrl-Z suspends the game.

## Numbered mountains
Below the eight, the menu has a row for each grade, with mountains numbered from 1 to 9999. A grade
and a number give the same mountain and par everywhere, so you can come back to `Red 42`, or
challenge a friend to it.

| Grade | Patrollers | Runs and lifts in all | Shadows | Linking lifts |
|-|-|-|-|-|
| Blue | 1 or 2 | 6 to 8 | none | none |
| Red | 2 | 9 to 11 | 1 or 2 | allowed |
| Black | 3 | 12 to 14 | 1 to 3 | at least one |

On those rows, ← and → step the number, wrapping round. `#` asks for one: type up to four digits,
with Backspace to correct, Enter to accept and Esc to cancel. Enter then plays the mountain, and
there `n` goes to the grade's next number.

Each has at least one far valley, from which runs alone don't lead home, and names them in place of
a lesson. Their stars show on their rows, and aren't part of the total of 24.

## What's proved
These hold for any mountain and any plan, whenever the game gives an answer. A tick is one step of
the clock, which is five minutes.

**Patrollers**
- Each does their lane's jobs in order, each after its delay, until they're stuck or home with none
  left. The closing times that are judged are exactly the times at which those jobs start.
- They never jump from one place to another. They take each run or lift from end to end, and never
  ride a lift after its last chair.
- One is stuck only if every way to their next job, or home, needs a lift whose last chair has left.

**Skiers**
- At first, everywhere is marked as able to hold a skier. After that, anywhere that one could go
  next is marked, including a cleared run that they can enter.
- A place is emptied only by a job that starts there. A run or lift is emptied only by its own job,
  and not until that has lasted the route's whole length.
- Nothing else is marked: no mark could be left out without breaking those rules.

**The verdict**
- A plan wins if it has no trouble, and only then. That is, at every tick every place that could
  hold a skier has a way home, no swept run has filled again, no run in shadow could hold a skier
  and no patroller is stuck. And at dusk, every skier and patroller is home.
- In a win, every run and lift has a job, which is over by dusk and by its shadow.
- The trouble that's reported is real, and no earlier tick had any. A run that's said to fill again
  has no gate, and a skier could be at its top. A patroller who is called late is the topmost who
  isn't home by dusk.
- The line under the lanes begins "Everyone is home!" if the plan wins, and only then. It begins "No
  trouble so far" only if there are jobs to place, every patroller is home by dusk, and at no tick
  is a skier stranded or in a shadow, or a swept run filled again.

**The score**
- A win scores the minutes before each run's sweep. So of two wins, one that sweeps no run sooner
  never scores less. More points never earn fewer stars, and it takes par to earn three.
- Your best score only ever rises, and only to the score of your current plan when that wins.
  A mountain has stars exactly when it has a best score, and three exactly when that's par or more.

**Editing**
- A plan never has two jobs for one route. Placing, reordering, delaying or removing a job keeps all
  the others, with their order, lanes and delays. Only removing, clearing or undoing can lose one.
- The selected job is in the cursor's lane. Delaying it keeps it in that lane, and changes its delay
  by just what was asked, unless the delay would be negative or as long as the evening.

**Hints**
- If the cursor's lane begins with all of its known jobs and delays, a hint changes nothing at all.
- Otherwise it puts the known job and delay at the first position that differed, and moves the
  cursor there. Every other job keeps its order, lane and delay, and no other is added.
- After a hint that changed a lane, one undo brings back the plan and cursor that you had.

**Numbered mountains**
- You can't beat par by one edit of the known plan: moving a job with its delay, shortening a delay,
  or adding five minutes to one. It's proved that none of the edits that the game tries beats par.
  That it makes each of those edits correctly is only tested.
- Choosing a row or a number leaves every mountain's plan, undo and best score as they were. A
  numbered mountain that's chosen for the first time is the one built from its grade and number,
  with no plan and no best score.

**Quitting**
- If the game finds that you have something to lose, no screen quits, except at a `y` while the
  question is being asked. That it finds every job, best score and step to undo is only tested.

That each mountain's known plan wins, and scores par, is checked: for the eight when the program is
built, and for a numbered one each time that it's made.

## What's only tested
- That working out an evening always ends, and that nothing panics.
- That patrollers take the quickest way.
- Which trouble is told when one tick has several, against a plain model of the judge.
- For edits other than hints, where in its lane a job goes, and undo.
- That the selected job is the one at the cursor, even after a hint.
- How keys other than `H` move the cursor, that it's always in a patroller's lane, and the clock.
- That taking every hint ends in the known plan, and wins at par.
- That every winning edit counts toward the best score, and where the second star begins.
- That each known plan can be typed in, and all the other keys.
- That `q` asks just when there's something to lose, that going back changes nothing, and that
  Ctrl-C and signals end the game without asking.
- All that's drawn. The proofs stop at the evening and the first words of the line. That the screen
  shows this plan's evening is tested, by reading back the map's marks, the list of jobs, the ruler,
  the lanes and the line's names and time. So is that nothing on the map is hidden, by other writing
  or by the color behind it, and that writing which marks a trouble has enough contrast.
- That no route is drawn through the mark of a place that isn't one of its ends. The usual tests
  try windows of random sizes, and slow/every_mountain.sh tries nine maps of every numbered mountain.
- That the screen and the keys work on the chosen mountain's plan, and no other's.
- That building a numbered mountain ends, and all else that NOTES.md says about one, such as its
  counts, names, map, dusk and shadows. The usual tests try some, and pin what thirty of the numbers
  stand for. The two scripts in slow/ check and time all 29,997, and say how to run them. When they
  were last run, the slowest mountain appeared in 13 ms.

Par is the best score that a search found. On numbered mountains, a cleverer plan often beats it.

## The code, in src/
| Files | What they have |
|-|-|
| mountain, plan | A ski area, and the player's jobs |
| patrol, skiers, way_home, evening | The rules: where patrollers go, where skiers could be, and who wins |
| the `_rules` files, proofs/ | The terms that the claims about patrollers, verdicts and par use, and the lemmas |
| puzzle, resort | The eight mountains, and their known plans |
| grade, builder, dice | The numbered mountains, and the chance that they're drawn from |
| terrain, bends, names | A numbered mountain's places and routes |
| timetable, polish | Its known plan |
| desk, game | Editing a plan, the clock and the best scores |
| view, the `_view` files, key_help, backspace, report | The screens, their keys and their words |
| chart, dots, palette | The map's geometry, lines and colors |
