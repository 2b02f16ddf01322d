# Notes

## Rules that must always hold
1. No cook is given two jobs at once, no oven holds more than it has racks for, and dishes never share an oven at different temperatures. That goes for the plan, and for everything that says NOW being done together.
2. Replanning never moves a step that I've started or finished, and nor does a change of the serving time, the courses or the clock.
3. The planner never trims a step's time, drops a step or takes a dish's steps out of order.
4. No course is planned before its dishes are ready, or sooner after the one before than the gap that I set.
5. No course is late if beginning the same remaining work sooner would help.
6. If any course will be late, I'm told how late, and what's holding up the one that adds the most delay. Whatever is said to hold it up can be seen doing so in the plan.
7. A delay never costs any course more than its own length, and doing just what the plan says costs nothing, unless being later keeps food from waiting too long.
8. A step is only recorded in an oven that the screen named for it, or that I chose.
9. A step that I record afterwards has exactly the start and end that I gave, and its timer runs out just when it would have if I'd pressed `s` at that time. No other step's marks change.
10. The timers never stand still without my being told.
11. An interruption doesn't lose what I've entered or marked, and no copy of the program overwrites the meal that another has open.

## Other rules
These are the ones that SPEC.md and README.md don't give. Whatever they say of dinner holds for each course.

### Planning
- A step holds its cooks and its racks in one oven from start to end. Any cook can do any step, and an oven changes its heat at once.
- A dish may pause between its steps, which doesn't count as waiting. The planner keeps such pauses short where it can.
- A finished dish's wait counts to its own course's planned time, and only whole minutes count as too long. Dinner is planned late to keep a limit, but a gap is never shortened for one. Where it can, a dish is planned to be ready early by half of its limit, and ten minutes at most.
- A course's turn is the serving time, or its gap after the planned time of the one before. If its last step ends later, it's planned for then, and the difference is its own delay. Its lateness counts from the serving time plus the gaps up to it.
- When a late course is brought forward, none of its dishes waits longer for it, but one may lose the minutes by which it was to be ready early.

### What a delay may cost
- No replanning, edit or restart leaves any course later than carrying on would, even to help an earlier one, unless food then waits too long by fewer minutes in total. To carry on, the delayed steps push back what they have to, and the other unstarted steps either stay or slip with their course, whichever does better.
- With that exception, an undo or a restart costs no more than the time since the plan that it goes back to. Renaming something, adding a cook or an oven, or removing a dish costs nothing. A mark that's recorded afterwards has the same limits as one that's made at the time. A step that's started early or in another oven can cost more.
- While dinner is on time, a mark only pushes back the steps that it has to. Their order changes only if that saves a minute of lateness or of waiting too long.
- An edit or a restart plans afresh, unless carrying on does better, even for one course. A restart carries on from meal.schedule.json, which is saved just after the meal. If that's missing, damaged or out of date, the plan is a fresh one, or one that does better for waiting or for some course.

### Marks
- Nothing starts or ends by itself. A step that isn't started slides later, and one whose time runs out keeps its cooks and oven until it's marked done.
- A step can be marked done early. A start is refused until the step before it is done, and while too few cooks or no suitable oven is free. If the planned cooks are busy, it takes others.
- Marking a step late before it starts puts it off by five minutes, and it stays selected. After a start or a finish, the selection moves to whichever step is due first.
- When `s` offers another oven, nothing is marked yet. I'm told both ovens, and the first course that would be later, with how late. It offers one that no NOW card needs, if there is one. A second `s` during the six seconds that this shows takes that oven, even if the plan or its card has changed meanwhile. Any other key, or choosing another step with the mouse, withdraws the offer and does its usual job.
- Undo goes back through every mark and edit since the program was started.

### Cards that say NOW
- A step that's due says NOW only if starting it costs dinner nothing, with rule 7's exception. If its oven is busy, it's called into another only if no other step has to move for it, and that becomes its planned oven. Otherwise it says that its oven isn't free.
- Where steps compete, one that already says NOW wins, then one whose planned cooks and oven are free, then the earlier in the running order. A card that's left waiting for cooks names its oven too. If a start leaves room for only some of the NOW cards in its oven, the first in the running order keep it.
- A card goes on saying NOW as time passes and the others are obeyed, and keeps its cooks unless I start another step with them. A late mark on another step or a start out of turn may still push it back, and it then keeps its oven.

### Recording afterwards
- The minutes in an `S` or `D` box are whole, and count back from the time on the screen at the Enter that marks it. The mark goes on the step that the box names, even if the countdowns have come up meanwhile. One undo takes back a start together with its end, and Esc marks nothing.
- `S` is refused at once, with no box, if the step has started or the one ahead of it isn't done, and `D` wherever `d` would be. An answer that's refused leaves the box open, and it says why. If it's an earlier mark that's wrong, I have to undo that first.
- A finish can't be before the step's start, nor a start before the end of the step ahead of it in its dish. The same second will do. A start needs the same cooks and oven free from then until the end that I give, or else until now, even if its time has run out. Steps that are done by now count too. It's no longer put off.
- The `S` box's oven begins as the one on the step's card, or else the planned one. One Enter records that oven, or is refused. If it was taken, the box says until when, or until which step is done if that's running over.

### Editing
- Numbers go up to 99,999, and lengths are whole minutes. A step that needs more cooks or racks than the kitchen has is refused as it's entered.
- A step that has started can't be edited, moved or removed, though its whole dish can be removed. From then on, cooks and ovens can only be added.
- A new dish joins the course of the Menu's chosen line, or else the first, and keeps its letter when it's moved. Two courses may have the same name.
- A course can't be removed if it has dishes or is the only one. Whichever is first takes the serving time, and one that stops being first gets a gap of 30 min.
- A dish is asked for earlier by an earlier serving time, a shorter gap, a course that's removed or a move to an earlier course. The message says if that cancelled any put-offs, and one undo brings back both the edit and them. Asking for it later, or saving the time that's shown, leaves them. Extra time for a step that's underway always stays.

### The top of the screen
- A course is still to come until its steps are done and the clock has reached its planned time.
- A lone course shows its own name. With several, the top gives the next one and its planned time, or the last if none is to come. It has two rows for how late those to come will be. If they don't fit, it gives the first late one, or else the next, and the last. Names are cut before times are.
- A delay of under a minute is shown in seconds, and a longer one is rounded up.
- It explains the course to come that has the most delay of its own, the earliest on a tie. If none has any, it names the late course just before them, and the one that made that late.
- A step that's blamed for having yet to start is due now. One that's said to wait for an oven goes in as the named dish leaves it, and one that's said to wait for a cook is given a cook who comes free just as it starts. If several start together just then, that's a true reason even if enough cooks or racks stood idle, unless the step ends a dish that can't wait any longer, and making that dish early would bring dinner forward.
- If dinner is held back to keep a dish from waiting too long, and no other reason is true, I'm told that, and which dish. It may be a dish of another course.
- The dishes that will wait too long are named, with how much, even after their course is served. The warning has two rows for them, and the Menu screen has them all.
- While the timers are stopped, the warning says until when. It gives the seconds unless they're zero, and the date if it isn't the clock's. A mark that's recorded afterwards counts, for this, at the time that I gave.

### The screens
- The Plan screen gives way to the countdowns five minutes before the first step, or when the first step is started. A meal that has started reopens on them. One that's opened or edited with less than five minutes to go stays on its Plan screen until a step is started. The step that I choose stays chosen as time passes, unless the countdowns come up by themselves.
- With several courses, the lanes mark only their planned times. A lone course is also marked where it was asked for. Steps that need no cook or oven are in a last lane, Standing, which is left out if there are none.
- Each column of countdowns shows the steps that are due first, and says how many more there are. If the selected step isn't among them, it takes the last place.
- A timer turns yellow for its last minute, and red once its time has run out. That's the only alarm.
- An oven's number and heat are whole on a card and in the running order, at any size from 80 by 24. The wording is shortened first, as in "Chloe, Oven 1 180°". Only then are the cooks' names cut, and they end in "…". A card that's waiting for any oven gives the heat whole too, and the message for a start cuts the names of the dish and step to leave room for its oven.

### Files
- A meal that was saved with no courses has one, named Dinner.
- One copy of the program can use a folder at a time. A meal.json that can't be read or planned is left alone, and the program exits with 1.
- If a save fails, the program says so and tries again each second. If it still fails on quitting, the meal is printed and the exit code is 1.
