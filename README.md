# Catering Countdown
Plans a meal backward from serving time around limited ovens and cooks, and then runs live countdowns that adjust when a step runs late. A meal may have several courses, which share the kitchen. It fills a terminal of 80 by 24 or more.

    stet build                  # writes tmp/main
    tmp/main                    # keeps the meal in ./dinner, starting with a sample of nine dishes
    tmp/main wedding --empty    # keeps another meal in ./wedding, starting with no dishes

To try a service without waiting for seven o'clock, press `t` and set dinner for two and a half hours from now.

| Screen | What it shows | Keys |
|-|-|-|
| `1` Plan | A lane for every oven and cook, with each course marked, and the running order | `↑` `↓` choose a step, `+` `-` zoom |
| `2` Countdown | Large timers for what's underway and what's next | The arrows choose a step |
| `3` Menu | The serving time, kitchen, courses, dishes and steps | `Enter` edit, `c` new course, `n` new dish, `a` add step, `x` remove, `[` `]` move a step, or a dish to another course, `C` clear every mark |

On the first two screens, `s` marks the chosen step started, `d` done and `l` five minutes late. Anywhere, `t` changes the serving time, `u` undoes and `q` quits.

If you forgot to mark a step, `S` and `D` ask how many minutes ago it was started or done, from 1 to 999, and record that time. The `S` box also asks how many minutes ago the step was done, which you leave blank if it's still underway, and for an oven step it has the oven's number, which you can change. `Tab` moves between them. A time that doesn't fit what's already marked is refused, such as a start from before the step ahead of it was done, or from when that oven or too many cooks were busy.

Everything that says NOW can be done together, and `s` records the cooks and oven on the card. If two steps are due and there's only a cook, a rack or an oven for one, the other's card says what it's waiting for. You may still start it.

Once a card says NOW, whichever screen is showing, its step keeps that oven and no other step is put ahead of it, even if that would get dinner out sooner. **The oven is only kept until** you mark that step late, start another that leaves it no room, make an edit, undo or restart. So if food has gone in, press `s` before any of those, or else give its oven with `S`. If nobody is going to begin a step that says NOW, press `l` so that the rest can be planned around it.

A meal begins with one course, Dinner. `c` adds another after the chosen line's, or a first one if you press it on the serving time. The first course is asked for at the serving time, and each other at its gap after the one before, so a late course pushes back those that follow. The top of every screen gives the next course, how late each will be, and what holds up the one that adds the most delay.

If a step's oven is busy, `s` names another and says if that would make a course later, and a second `s` starts it there. The message for a start always names its oven. An edit that asks for a dish earlier cancels the late marks on those of its steps that haven't started.

Each change is saved at once. After an interruption, run the program again on the same folder. The timers will have kept running, and the remaining work is planned from that moment. The plan that you were following is saved too, and is carried on with if a new one would do worse. If the folder is renamed while it's in use, the program goes on saving there.

The timers follow the computer's clock, so setting that forward or back moves them too. If it's set back to before the latest start or finish that you've marked, they stop until it has caught up, and every screen warns you of that. Time the food some other way until then. A smaller setback gets no warning.

## How it plans
For one order of the steps, a forward pass finds a time that each course can meet, and a backward pass moves each step as late as it can go. If a later course then has the cook or oven that a dish needed at the last minute, it gives way. A search tries thousands of orders. It aims first to keep food from waiting too long, then to serve the first course on time, then the second and so on, and last for a short day with a little slack. It isn't exhaustive, so it may be late where a better plan exists.

If a course is late, the unstarted steps are moved earlier until it's on time or can't gain another second without leaving another course's dish waiting too long. The steps that then can't move are what's reported as holding it up.

During service, the plan on the screen is carried on with, and a delay only moves its steps later. Another plan replaces it only if food then waits too long by less, or by the same with no course later.

## What's proved, checked and tested
The proofs are about the plan and the marks, and not the real kitchen. They stop short of the screen, so it's only tested that each key does its job on the chosen step, that the time follows the clock, and that the timers, cards and messages show what the plan holds. It's also only tested that planning always finishes, without a crash.

**Every plan is proved to keep these rules,** at every instant:
- No cook is double-booked, no oven is overfilled, and no oven has two temperatures.
- Every step is booked once, and nothing else is. Each is in its dish's order, with the cooks and oven that it needs. Unless it's marked done, it has its full time.
- Started and finished steps are where they were marked.
- The first course is planned for the serving time, and each other for its gap after the one before. If a course's last step ends later than that, it's planned for then.
- If any course is late, the plan has a chain of holdups that leads to one course's time with no time to spare. Of the courses with work left, it's the one that adds the most delay of its own, the earliest on a tie. If none of them adds any, it's the last course that did.
- Each holdup can be seen in the plan. A step that has yet to start is due when the plan is made. One that waits for an oven goes in as the named dish leaves it, and one that waits for a cook starts as one of its cooks comes free. If a course is held back for a dish, that dish will have waited as long as it can.

**Checked every time:** that the marks themselves fit the kitchen and each dish's order. A mark, an edit or a saved meal that doesn't is refused. Each plan is also checked against the rules above, apart from which course it explains, and it's proved never to fail that check.

**Also proved:**
- **Marks.** A mark that's accepted is recorded on that step, and on no other. No mark or replanning changes a finished step, the start, cooks or oven of one that's underway, or the minutes that you entered. That a start gets its planned cooks and oven when they're free is only tested.
- **Recording afterwards.** If the box's answers are accepted, each time is a whole number of minutes from 1 to 999, and the step starts or ends exactly that long ago, in the oven that the box has. No other step's marks change. A start that's given no end is due to end its full time later, even if that has gone by.
- **Ovens.** `s` only records a step in the oven that you've just been offered, or else in its planned one, which is also the one on a card that says NOW. That any other key withdraws an offer is only tested. A step whose card doesn't say NOW may be given another oven at any moment, even just as you press `s`, so read the message.
- **Cards that say NOW** are for steps that are due and next in their dishes. They can all begin together beside what's underway: no cook has two jobs, and no oven is overfilled or at two temperatures. Calling a step into a spare oven makes no course later, and adds nothing to the minutes that food waits too long.
- **A step keeps the oven that it was called into** as time passes, and through every mark on another step, apart from a start in that same oven. That such a start only frees it if there's no room left is only tested.
- **The chosen step** stays chosen as time passes, unless the Plan screen gives way to the countdowns as service begins.
- **The next course.** No course is passed over as served while it has work left, or before its planned time.
- **Edits.** No edit or change of the clock alters a started or finished step, or starts another. The exceptions are removing a whole dish and clearing every mark, which change nothing else. After an edit that asks for a dish earlier, none of its steps is put off. Adding or removing a course leaves each dish in a course of the same name. That an edit does what you asked, and that other dishes keep their put-offs, are only tested.
- **Delays.** Time that passes makes each course later by no more than its length, and a late mark by five minutes at most. Finishing a step makes no course later, and nor does starting it when it's due and in its planned oven, even with `D` or `S`. Food never goes further past its waiting limits than if the remaining work had simply slipped by that delay. The one exception to those times is a plan that keeps food fresher than that. To save even a minute of waiting too long, it may make a course later by any amount. That `S` wins back the time that seemed lost, and what an undo, an edit or a restart costs, are only tested.
- **Waiting too long.** The plan has a warning just when a finished dish will go a whole minute past its limit, counted to its own course. It has each such dish once, with the right minutes. A pause between a dish's steps doesn't count as waiting, however long it is.

**Only tested:**
- How good the plans are, against an exhaustive search on small menus, and on full-sized ones that are known to be possible.
- That no course is late if beginning the remaining work sooner would help, and that one is said to be held back only when no other reason is true.
- That a meal which can be made, or a mark that fits, isn't refused. A recorded start only fits if the same cooks and oven were free from then until the end that you give, or else until now.
- That a step which is due does say NOW when it can, which one wins where they compete, and that its card then stays the same as time passes. That `s` records the card's cooks, and that starting it costs dinner nothing.
- The warning about the clock, the red timer, and that an oven's heat is never cut off a card or the running order.
- Saving and resuming after a kill, a power cut or a full disk, opening a meal that was saved before there were courses, and that one copy never overwrites another's meal.

## Where things are
| In src/ | What it has |
|-|-|
| meal, marks | What's entered, and what has happened to each step |
| rules, plan | The rules, and the plan that has to keep them |
| calls | Which cards say NOW, with which cooks and oven |
| planner/ | The layout, the search, the cooks' jobs, the holdups, and the schedule that outlasts an edit or a restart |
| loads, proofs/, and in planner/ usage, soundness, delays and proofs/ | Only proofs, which aren't built into the program |
| app, edits, forms | What the user can do |
| view, screens/, wording | What's shown, and the keys |
| main, storage | Starting, saving and resuming |
