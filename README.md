# Catering Countdown
Plans a meal backward from serving time around limited ovens and cooks, and then runs live countdowns that adjust when a step runs late. It fills a terminal of 80 by 24 or more.

    stet build                  # writes tmp/main
    tmp/main                    # keeps the meal in ./dinner, starting with a sample of nine dishes
    tmp/main wedding --empty    # keeps another meal in ./wedding, starting with no dishes

To try a service without waiting for seven o'clock, press `t` and set dinner for two and a half hours from now.

| Screen | What it shows | Keys |
|-|-|-|
| `1` Plan | A lane for every oven and cook, and the running order | `↑` `↓` choose a step, `+` `-` zoom |
| `2` Countdown | Large timers for what's underway and what's next | The arrows choose a step |
| `3` Menu | The serving time, kitchen, dishes and steps | `Enter` edit, `n` new dish, `a` add step, `x` remove, `[` `]` move a step, `C` clear every mark |

On the first two screens, `s` marks the chosen step started, `d` done and `l` five minutes late. Anywhere, `t` changes the serving time, `u` undoes and `q` quits.

If a step's oven is busy and taking another would make dinner later, `s` says so first, and a second `s` starts it there. Moving dinner earlier cancels the late marks on steps that haven't started.

Each change is saved at once. After an interruption, run the program again on the same folder. The timers will have kept running, and the remaining work is planned from that moment. The plan that you were following is saved too, and is carried on with if a new one would do worse.

The timers follow the computer's clock, so setting that forward or back moves them too. If it's set back to before the last step that you started or finished, they stop until it has caught up, and every screen warns you of that. Time the food some other way until then. A smaller setback gets no warning.

## How it plans
For one order of the steps, a forward pass finds a serving time that can be met, and a backward pass moves each step as late as it can go. A search tries thousands of orders. It aims first to keep food from waiting too long, then to serve on time, and then for a short day with a little slack. It isn't exhaustive, so it may be late where a better plan exists.

If the chosen plan is late, its unstarted steps are moved earlier until it's on time or can't gain another second. The steps that then can't move are what's reported as holding dinner up.

During service, the plan on the screen is carried on with, and a delay only moves its steps later. Another plan replaces it only if food then waits too long by less, or by the same with dinner no later.

## What's proved, checked and tested
The proofs are about planning that finishes. That it always does, with no other panic such as an index or a sum out of range, is only tested.

**Every plan is proved to keep these rules,** at every instant:
- No cook is double-booked, no oven is overfilled, and no oven has two temperatures.
- Every step is booked once, and nothing else is. Each is in its dish's order, with the cooks and oven that it needs. Unless it's marked done, it has its full time.
- Started and finished steps are where they were marked.
- Dinner is planned for the time that you asked for, or else for when its last step ends.
- A late plan has holdups, which lead to the serving time with no time to spare. A step that's blamed for having yet to start is due when the plan is made. One that waits for an oven goes in as the named dish leaves it, and one that waits for a cook starts as one of its cooks comes free. A dish for which dinner is held back will have waited as long as it can.

Each plan is also checked against them before it's shown, and it's proved that the planner never fails that check.

**Also proved:**
- **Marks.** A mark that the plan accepts is recorded on that step, and on no other. Marking a step or replanning never changes a finished step, the start, cooks or oven of one that's underway, or the minutes that you entered. That a key marks the chosen step, and that a fair mark is accepted, are only tested.
- **Other ovens.** A start in an oven other than the planned one only makes dinner later if that oven was on offer for that step, or if the step is due on the countdowns and the plan can spare the oven. That the screen then names the oven, in the message or on a card that says NOW, is only tested. So are that any other key withdraws the offer, and that other starts take one press.
- **The chosen step** stays chosen as time passes, unless the Plan screen gives way to the countdowns as service begins.
- **Edits.** An edit leaves every started or finished step as it was, and starts no other, unless it removes a whole dish or clears every mark. Those two change nothing else. A change of the clock leaves those steps as they were too. After an edit that makes dinner earlier, no step is put off. That an edit does what you asked, and that a later dinner keeps its put-offs, are only tested.
- **Delays.** Time that passes makes dinner later by no more than its length, and a late mark by five minutes at most. Finishing a step costs nothing, and nor does starting it when it's due and in its planned oven. Dinner can only be later than that if food then waits too long by fewer minutes than if every unstarted step had simply slipped with it, and the food never waits too long by more. For a mark, this takes a plan that has caught up with the time on the screen, as the plan there always has. That this time follows the clock, and what an undo, an edit or a restart costs, are only tested.
- **Waiting too long.** There's a warning just when some dish goes a whole minute past its limit. The list behind it has each such dish once, with the right minutes, and they add up to the count that can excuse a later dinner. Putting that list into words is only tested.

**Only tested:** that dinner isn't late if beginning the remaining work sooner would help, that dinner is said to be held back only when no other reason is true, how good the plans are (against an exhaustive search on small menus, and on full-sized ones that are known to be possible), that a meal which can be made isn't refused, that a step says NOW only when starting it costs dinner nothing, the screens and their wording (including the warning about the clock, the red timer and that an oven's heat is never cut off a card or the running order), and saving and resuming after a kill, a power cut or a full disk.

## Where things are
| In src/ | What it has |
|-|-|
| meal, marks | What's entered, and what has happened to each step |
| rules, plan | The rules, and the plan that has to keep them |
| planner/ | The layout, the search, the cooks' jobs, the holdups, and the schedule that outlasts an edit or a restart |
| loads, proofs/, and in planner/ usage, soundness, delays and proofs/ | Only proofs, which aren't built into the program |
| app, edits, forms | What the user can do |
| view, screens/, wording | What's shown, and the keys |
| main, storage | Starting, saving and resuming |
