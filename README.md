# Catering Countdown
Plans a meal backward from serving time around limited ovens and cooks, and then runs live countdowns that adjust when a step runs late. A meal may have several courses, which share the kitchen. It fills a terminal of 80 by 24 or more.

    stet build                  # writes tmp/main
    tmp/main                    # keeps the meal in ./dinner, starting with a sample of nine dishes
    tmp/main wedding --empty    # keeps another meal in ./wedding, starting with no dishes

To try a service without waiting for seven o'clock, press `t` and set dinner for two and a half hours from now.

| Screen | What it shows | Keys |
|-|-|-|
| `1` Plan | A lane for every oven and cook, with each course marked, and the running order | `↑` `↓` choose a step, `+` `-` zoom |
| `2` Countdown | Large timers for what's underway and what's next | The arrows choose a step |
| `3` Menu | The serving time, kitchen, courses, dishes and steps | `Enter` edit, `c` new course, `n` new dish, `a` add step, `x` remove, `[` `]` move a step, or a dish to another course, `C` clear every mark |

On the first two screens, `s` marks the chosen step started, `d` done and `l` five minutes late. Anywhere, `t` changes the serving time, `u` undoes and `q` quits.

If you forgot to mark a step, `S` and `D` ask how many minutes ago it was started or done, from 1 to 999, and record that time. A time that doesn't fit what's already marked is refused, such as a start from before the step ahead of it was done, or from when its cooks or oven were all busy.

A meal begins with one course, Dinner. `c` adds another after the chosen line's, or a first one if you press it on the serving time. The first course is asked for at the serving time, and each other at its gap after the one before, so a late course pushes back those that follow. The top of every screen gives the next course, how late each will be, and what holds up the one that adds the most delay.

If a step's oven is busy and taking another would make any course later, `s` says so first, and a second `s` starts it there. After `S`, it takes a second Enter. An edit that asks for a dish earlier cancels the late marks on those of its steps that haven't started.

Each change is saved at once. After an interruption, run the program again on the same folder. The timers will have kept running, and the remaining work is planned from that moment. The plan that you were following is saved too, and is carried on with if a new one would do worse.

The timers follow the computer's clock, so setting that forward or back moves them too. If it's set back to before the latest start or finish that you've marked, they stop until it has caught up, and every screen warns you of that. Time the food some other way until then. A smaller setback gets no warning.

## How it plans
For one order of the steps, a forward pass finds a time that each course can meet, and a backward pass moves each step as late as it can go. If a later course then has the cook or oven that a dish needed at the last minute, it gives way. A search tries thousands of orders. It aims first to keep food from waiting too long, then to serve the first course on time, then the second and so on, and last for a short day with a little slack. It isn't exhaustive, so it may be late where a better plan exists.

If a course is late, the unstarted steps are moved earlier until it's on time or can't gain another second without leaving another course's dish waiting too long. The steps that then can't move are what's reported as holding it up.

During service, the plan on the screen is carried on with, and a delay only moves its steps later. Another plan replaces it only if food then waits too long by less, or by the same with no course later.

## What's proved, checked and tested
The proofs are about planning that finishes. That it always does, with no other panic such as an index or a sum out of range, is only tested.

**Every plan is proved to keep these rules,** at every instant:
- No cook is double-booked, no oven is overfilled, and no oven has two temperatures.
- Every step is booked once, and nothing else is. Each is in its dish's order, with the cooks and oven that it needs. Unless it's marked done, it has its full time.
- Started and finished steps are where they were marked.
- The first course is planned for the serving time, and each other for its gap after the one before, or else for when its own last step ends. So none is planned before its dishes are ready, or sooner than its gap.
- A plan with a late course has holdups, which lead to one course's time with no time to spare. Of the courses with work left, that's the one that adds the most delay of its own, and the earliest on a tie. If none adds any, it's the last that did. A step that's blamed for having yet to start is due when the plan is made. One that waits for an oven goes in as the named dish leaves it, and one that waits for a cook starts as one of its cooks comes free. A dish for which a course is held back will have waited as long as it can.

Each plan is also checked against them before it's shown, but for which course is explained, and it's proved that the planner never fails that check.

**Also proved:**
- **Marks.** A mark that the plan accepts is recorded on that step, and on no other. Marking a step or replanning never changes a finished step, the start, cooks or oven of one that's underway, or the minutes that you entered. That a key marks the chosen step, and that a fair mark is accepted, are only tested.
- **Recording afterwards.** If an answer to "Minutes ago" marks anything, it's a whole number from 1 to 999, and the step that the box is about starts or ends exactly that many minutes before the time on the screen. No other step's marks change. A recorded start is due to end its full time after that, even if that has gone by. That the box opens on the chosen step and names it, that the timer's figures count to that end, and that a time is accepted just when it could have happened, are only tested.
- **Other ovens.** A start in an oven other than the planned one only makes a course later if that oven was on offer for that step, or if the step is due on the countdowns and the plan can spare the oven. One that's recorded afterwards always needs the offer. That the screen then names the oven, in the message or on a card that says NOW, is only tested. So are that any other key withdraws the offer, and that other starts take one press.
- **The chosen step** stays chosen as time passes, unless the Plan screen gives way to the countdowns as service begins.
- **The next course.** No course is passed over as served while it has work left, or before its planned time. What the top of the screen then says is only tested.
- **Edits.** An edit, to the courses or anything else, leaves every started or finished step as it was, and starts no other, unless it removes a whole dish or clears every mark. Those two change nothing else. A change of the clock leaves those steps as they were too. After an edit that asks for a dish earlier, none of its steps is put off. Adding or removing a course leaves each dish in a course of the same name. That an edit does what you asked, and that other dishes keep their put-offs, are only tested.
- **Delays.** Time that passes makes each course later by no more than its length, and a late mark by five minutes at most. Finishing a step costs nothing, and nor does starting it when it's due and in its planned oven, even if you say that either was some minutes ago. A course can only be later than that if food then waits too long by fewer minutes than if every unstarted step had simply slipped, along with each course from the first that has work left. The food never waits too long by more. For a mark, this takes a plan that has caught up with the time on the screen, as the plan there always has. That this time follows the clock, and what an undo, an edit or a restart costs, are only tested.
- **Waiting too long.** There's a warning just when some dish goes a whole minute past its limit, counted to its own course. The list behind it has each such dish once, with the right minutes, and they add up to the count that can excuse a later course. Putting that list into words is only tested.

**Only tested:** that no course is late if beginning the remaining work sooner would help, that one is said to be held back only when no other reason is true, how good the plans are (against an exhaustive search on small menus, and on full-sized ones that are known to be possible), that a meal which can be made isn't refused, that a step says NOW only when starting it costs dinner nothing, that a meal saved before there were courses opens as one, the screens and their wording (including the warning about the clock, the red timer and that an oven's heat is never cut off a card or the running order), and saving and resuming after a kill, a power cut or a full disk.

## Where things are
| In src/ | What it has |
|-|-|
| meal, marks | What's entered, and what has happened to each step |
| rules, plan | The rules, and the plan that has to keep them |
| planner/ | The layout, the search, the cooks' jobs, the holdups, and the schedule that outlasts an edit or a restart |
| loads, proofs/, and in planner/ usage, soundness, delays and proofs/ | Only proofs, which aren't built into the program |
| app, edits, forms | What the user can do |
| view, screens/, wording | What's shown, and the keys |
| main, storage | Starting, saving and resuming |
