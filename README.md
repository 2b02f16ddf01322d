# Catering Countdown
Catering Countdown helps a caterer get every dish of a meal ready on time with a limited number of ovens and cooks. You enter each dish's steps, and it plans them backward from the serving time. During service it shows large countdowns, you mark each step with one key, and the remaining work rearranges itself when something runs late. It needs a terminal of 80 columns by 24 rows or more.

## Running it
    stet build                  # writes tmp/main
    tmp/main                    # keeps the meal in ./dinner, starting with a sample of nine dishes
    tmp/main supper --empty     # keeps another meal in ./supper, starting with no dishes

A new meal has three cooks and two ovens, and is served at the first 19:00 that's at least three hours away. `--empty` does nothing to a folder that already has a meal.

## An example
**Enter a meal.** Run `tmp/main supper --empty`, and press these keys, without the commas.

| Press | To |
|-|-|
| `3` | go to the Menu screen |
| `n`, `Pie`, Enter | add a pie, which can wait 10 minutes once it's ready |
| `a`, `Roll`, Tab, `10`, Enter | give it a step that takes one cook 10 minutes |
| `a`, `Bake`, Tab, `30`, Tab, Ctrl-U, `0`, Tab, `180`, Enter | give it 30 minutes at 180°, with no cook |
| `n`, `Salad`, Enter | add a salad |
| `a`, `Toss`, Tab, `5`, Enter | give it a step that takes one cook 5 minutes |

**Read its plan.** Press `1`. The top of the screen says "On time for 19:00." Below that is a lane for every oven and cook, and then the running order, in which both dishes are ready five minutes early:

     Start Dish                   Step               Takes      With
     18:15 A Pie                  Roll               10 min     Ana
     18:25 A Pie                  Bake               30 min     Oven 1 at 180°
     18:50 B Salad                Toss               5 min      Ben

**Mark its steps.** You may start a step before it's due, so there's no need to wait for 18:15.

| Press | The screen says | What has happened |
|-|-|-|
| `s` | Pie: Roll is started. | The countdowns come up, and its ten minutes begin. |
| `l` | Pie: Roll is running late. | Its timer gets five more minutes. |
| `d` | Pie: Roll is done. | The next step, Bake, is chosen. |
| `s` | Pie: Bake is started in Oven 1. | The top warns that the pie will now wait too long. |
| `u` | Undone: Pie: Bake is started in Oven 1. | The bake is planned for 18:25 again. |

Press `q` to quit. The meal is already saved, and `tmp/main supper` carries on with it. To try a whole service without waiting for seven o'clock, open the sample, press `t`, and set dinner for two and a half hours from now.

## Screens and keys
| Screen | What it shows | Keys |
|-|-|-|
| `1` Plan | A lane for every oven and cook, with each course marked, and the running order | `↑` `↓` choose a step, `+` `-` zoom |
| `2` Countdown | A card with a large timer for what's underway and what's next | The arrows choose a step |
| `3` Menu | The serving time, kitchen, courses, dishes and steps | `Enter` edit, `c` new course, `n` new dish, `a` add step, `x` remove, `[` `]` move a step, or a dish to another course, `C` clear every mark |

On the first two screens, `s` marks the chosen step started, `d` marks it done, and `l` marks it five minutes late. On any screen, `t` changes the serving time, `u` undoes and `q` quits. The top of every screen gives the next course, how late each will be, and what holds up the one that adds the most delay.

## Fine points
**Cards that say NOW.** A step's card says NOW when it's time to begin. Everything that says NOW can be done together, and `s` records the cooks and oven on the card. If two steps are due and there's only a cook, a rack or an oven for one, the other's card says what it's waiting for, though you may still start it.

A cook may already have begun a step that says NOW, so it keeps its oven and no other step is put ahead of it, whichever screen is showing. **Ignoring a NOW card can therefore make dinner later than another order would.** If nobody is going to begin that step, press `l` so that the rest can be planned around it.

**The oven is only kept until** you mark that step late, start another that leaves it no room, make an edit, undo or restart. So if food has gone in, press `s` before any of those, or else give its oven with `S`.

**A busy oven.** If a step's oven is busy, `s` names another and says if that would make a course later, and a second `s` starts it there. A step whose card doesn't say NOW may be given another oven at any moment, even just as you press `s`, so read the message, which always names the oven.

**A forgotten mark.** `S` and `D` ask how many minutes ago a step was started or done, from 1 to 999, and record that time. The `S` box also asks how many minutes ago the step was done, which you leave blank if it's still underway. For an oven step it has the oven's number too, which you can change. Tab moves between them. A time that doesn't fit what's already marked is refused.

**Courses.** A meal begins with one course, Dinner, and all of its courses share the kitchen. `c` adds another after the chosen line's, or a first one if that line is above them all. The first course is asked for at the serving time, and each other at its gap after the one before, so a late course pushes back those that follow. An edit that asks for a dish earlier cancels the late marks on those of its steps that haven't started.

**Saving.** Each change is saved at once, in meal.json in the meal's folder. After an interruption, run the program again on the same folder. The timers will have kept running, and the remaining work is planned from that moment. The plan as it was at your last mark or edit is saved too, and is carried on with if a new one would do worse. If the folder is renamed while it's in use, the program goes on saving there. meal.json may be a link, but only to another file in its folder, by its plain name.

**The clock.** The timers follow the computer's clock, so setting that forward or back moves them too. If it's set back to before the latest start or finish that you've marked, they stop until it has caught up, and every screen warns you of that. Time the food some other way until then. A smaller setback gets no warning.

NOTES.md has the finer rules.

## How it plans
For one order of the steps, a forward pass finds a time that each course can meet, and a backward pass moves each step as late as it can go. If a later course then has the cook or oven that a dish needed at the last minute, it gives way. A search tries thousands of orders. It aims first to keep food from waiting too long, then to serve the first course on time, then the second and so on, and last for a short day with a little slack. It isn't exhaustive, so it may be late where a better plan exists.

If a course is late, the unstarted steps are moved earlier until it's on time or can't gain another second without leaving another course's dish waiting too long. The steps that then can't move are what's reported as holding it up.

During service, the plan on the screen is carried on with, and a delay only moves its steps later. Another plan replaces it only if food then waits too long by less, or by the same with no course later.

## What's proved and what's only tested
The proofs are about the plan and the marks that the program holds. They don't cover the screen, the saved files or the real kitchen.

**These are proved:**
- No plan double-books a cook, overfills an oven or has one at two temperatures. Every step is booked once, in its dish's order, and has its full time unless it's marked done.
- No course is planned before its dishes are ready, or sooner than its gap after the one before.
- Replanning and edits never change when a step was started or finished, or its cooks or oven. The exceptions are removing its whole dish and clearing every mark.
- A mark that's accepted changes only its own step. `S` and `D` record just the times and oven in the box, and `s` only records the planned oven or the one on offer.
- The steps that say NOW can all begin together. Each keeps its oven as time passes, and through marks on other steps, apart from a start in that same oven.
- If any course is late, the plan explains one late course by a chain of holdups, each of which can be seen in the plan.
- The plan warns of just those finished dishes that will wait at least a minute too long, with the right minutes.
- Time that passes makes a course later by no more than its own length, and a late mark by five minutes at most. Finishing a step, or starting it when it's due in its planned oven, makes none later. The exception is a plan whose food waits too long by less than if the work had simply slipped. That may be later by any amount.

**This is checked every time:** the marks have to fit the kitchen and each dish's order. A mark, an edit or a saved meal that doesn't is refused.

**These are only tested:**
- Each key does its job, an edit does what you asked, and the timers, cards and messages show what the plan holds.
- Planning finishes without a crash, and a meal or a mark that's possible isn't refused.
- The plans are good. They're compared with an exhaustive search on small menus, and no course is late if beginning the same work sooner would help.
- A step that's due says NOW when it can, the right one wins where several compete, and `s` records the cooks on its card.
- An undo, an edit or a restart costs no more time than NOTES.md allows.
- The meal survives a kill, a power cut or a full disk, and one copy of the program never overwrites another's.

`stet prove --list-claims` lists every claim, and `stet test --scripts` runs the tests.

## Where things are
| In src/ | What it has |
|-|-|
| meal, marks | What's entered, and what has happened to each step |
| rules, plan | The rules, and the plan that has to keep them |
| calls | Which cards say NOW, and what those bind |
| room | Which cooks and oven a start can have, and what it lacks if there are none |
| planner/ | The layout, the search, the cooks' jobs, the holdups, and the schedule that outlasts an edit or a restart |
| loads, proofs/, and in planner/ usage, soundness, delays and proofs/ | Only proofs, which aren't built into the program |
| app, edits, forms, fields | What the user can do, and the boxes that ask for it |
| view, screens/, wording | What's shown, and the keys |
| main, storage | Starting, saving and resuming |
| view_tests/ | Tests that press keys and read the screen, with a file for each subject |
