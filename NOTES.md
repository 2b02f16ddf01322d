# Notes

## Rules that must always hold
1. No cook is given two jobs at once.
2. No oven holds more than it has racks for.
3. Dishes never share an oven at different temperatures.
4. Replanning never moves a step that I've started or finished, and nor does a change of the serving time, the courses or the clock.
5. The planner never trims a step's time, drops a step or takes a dish's steps out of order.
6. If any course will be late, I'm told how late, and what's holding up the one that adds the most delay.
7. An interruption doesn't lose what I've entered or marked.
8. No course is late if beginning the same remaining work sooner would help.
9. Whatever is said to hold a course up can be seen doing so in the plan.
10. A delay never costs any course more than its own length, unless that keeps food from waiting too long.
11. Doing just what the plan says never makes a course later, with that same exception.
12. A step is only recorded in an oven that the screen named for it, or that I chose.
13. The timers never stand still without my being told.
14. No course is planned before its dishes are ready, or sooner after the one before than the gap that I set.
15. A step that I record afterwards has exactly the start and end that I gave.
16. Its timer runs out just when it would have if I'd pressed `s` at that time.
17. Recording one step changes no other step's marks.
18. Everything that says NOW can be done together.
19. No copy of the program overwrites the meal that another has open.

## Other rules
Whatever these say of how late dinner is, or of what holds it up, holds for each course.

- The first course is planned for the serving time, and each other for its gap after the planned time of the one before. If its last step ends later, it's planned for then, and the difference is its own delay. Its lateness counts from the serving time plus the gaps up to it.
- A dish's wait counts to its own course's planned time. A gap is never shortened for it. After waiting, the first course's lateness matters most, then the second's, and so on.
- A course is still to come until its steps are done and the clock has reached its planned time.
- Waiting aside, no course is made later than carrying on would leave it, even to help an earlier one. That holds after an edit or a restart too.
- A lone course shows its own name at the top.
- With several courses, the top of the screen gives the next one and its planned time, or the last if none is to come. It has two rows for how late those to come will be. If they don't fit, it gives the first late one, or else the next, and the last. Names are cut before times are.
- It explains the course to come that has the most delay of its own, the earliest on a tie. If none has any, it names the late course just before them, and the one that made that late.
- A new course goes after the one that the Menu's chosen line is in, or first if that line is above them all. A new dish joins that line's course, or else the first. A dish keeps its letter when it's moved. Two courses may have the same name.
- A course can't be removed if it has dishes or is the only one. Whichever is first takes the serving time, and one that stops being first gets a gap of 30 min.
- A dish that waited too long stays in the warning after its course is served.
- With several courses, the lanes mark only their planned times. A lone course is also marked where it was asked for.
- A meal that was saved with no courses has one, named Dinner.
- A dish's waiting limit outranks the serving time, so dinner is planned late if that keeps food from waiting too long. If no plan that's found keeps every limit, the plan names the dishes that will wait too long, and by how much. The warning at the top has two rows for them, and the Menu screen has them all.
- A dish may pause between its steps. The planner keeps such pauses short where it can.
- An oven changes its heat at once. A caterer who needs time for that adds it to the step.
- A step holds its cooks and its oven racks from start to end. It uses one oven, and any cook can do any step.
- A step that needs more cooks or racks than the kitchen has is refused as it's entered. Numbers go up to 99,999, and lengths are whole minutes.
- Where it can, a dish is planned to be ready early by half of its waiting limit, and ten minutes at most. Waiting too long counts only in whole minutes.
- A late course is brought forward even if that only wins a second. None of its dishes waits longer for it, but one may lose the minutes by which it was to be ready early. A dish of another course may be made sooner to let it through, but only within its waiting limit.
- A step that's blamed for having yet to start is due now. One that's said to wait for an oven goes in as the named dish leaves that oven. One that's said to wait for a cook is given a cook who comes free just as it starts.
- When several steps start together just as a cook comes free, "waits for a cook" is a true reason even if enough cooks stood idle, and likewise with an oven's racks. It isn't if the step ends a dish that can't wait any longer, and making that dish early would bring dinner forward.
- If dinner is held back to keep a dish from waiting too long, and no other reason is true, I'm told that, and which dish. It may be a dish of another course.
- A delay of under a minute is shown in seconds, and a longer one is rounded up.
- Nothing starts or ends by itself. A step that isn't started slides later, and one whose time runs out keeps its cooks and oven until it's marked done.
- A step can be started early, and marked done early. A start is refused until the step before it is done, and while too few cooks or no suitable oven is free. If the planned cooks are busy, it takes others. Its message names its oven, and the names of the dish and step are cut to leave room for that.
- If `s` would take any oven but the one that the screen gives for that step, nothing is marked yet. I'm told both ovens, and if any course would then be later, the first such course and how late it would be. It offers an oven that no NOW card needs, if there is one. A second `s` during the six seconds that this shows starts the step in that oven, even if the plan or its card has changed meanwhile. Any other key, or choosing another step with the mouse, withdraws the offer and does its usual job.
- Once a card says NOW, whichever screen is showing, that's its step's planned oven, and it keeps it even if another would get dinner out sooner. Only a late mark on that step, another start that leaves it no room, an edit, an undo or a restart frees it. If a start leaves room for only some of the cards that say NOW, the first in the running order keep the oven.
- `S` and `D` ask how many minutes ago a step was started or done. That's a whole number from 1 to 999, counted back from the time on the screen at the Enter that marks it. The mark goes on the step that the box names, even if the countdowns have come up meanwhile. Esc marks nothing.
- The `S` box also asks how many minutes ago the step was done, from 1 to 999. Left blank, it's still underway. Otherwise it has exactly that start and end, and one undo takes back both.
- `S` is refused at once, with no box, if the step has started or the one ahead of it isn't done, and `D` wherever `d` would be. An answer that's refused leaves the box open, and it says why.
- A start or finish that I record afterwards is refused if it clashes with marks that are already there. If it's the other mark that's wrong, I have to undo that first.
- A recorded finish can't be before the step's start, nor a recorded start before the end of the step ahead of it in its dish. The same second will do.
- A recorded start needs cooks and an oven that have been free from then until now, counting steps that are done by now. That's so even if its time has run out, since it's running over until I mark it done. If I give its end too, it only needs them between the two. It's no longer put off.
- For an oven step, the `S` box also has the oven's number. It begins as the one on the step's card, or else the planned one. One Enter records that oven, or is refused. If the oven was taken, the box says until when, or until which step is done if that's running over.
- A step that's due says NOW only if starting it costs dinner nothing, unless a later dinner keeps food from waiting too long. If its oven is still busy, it's called into another only if no other step has to move for it. Otherwise it says that its oven isn't free, and I may still start it.
- `s` records the cooks and oven on a card that says NOW, on either screen. The card keeps its cooks unless I start another step with them.
- Where steps that are due compete for a cook, a rack or an oven, one that already says NOW wins, then one whose planned cooks and oven are free, then the earlier in the running order. The other's card says what it's waiting for, and I may still start it. If that's cooks, it names its oven too.
- A card that says NOW goes on saying it as time passes and the other cards are obeyed, even if another order would get dinner out sooner. That binds the planner too, since a cook may already have begun. A late mark or a start out of turn may still push it back, and it then keeps its oven.
- Marking a step late before it starts puts it off by five minutes.
- An edit that asks for a dish earlier cancels that dish's put-offs, and says so if there were any. That may be an earlier serving time, a shorter gap, a course that's removed or a move to an earlier course. One undo brings back both the edit and the put-offs. Asking for it later, or saving the time that's shown, leaves them. Extra time for a step that's underway always stays.
- After a step is started or done, the selection moves to whichever step is due first. One that's marked late stays selected.
- Where a card or the running order gives a step's oven, its number and heat are whole at any size from 80 by 24. The wording is shortened first, as in "Chloe, Oven 1 180°". Only then are the cooks' names cut, and they end in "…". A card that's waiting for any oven gives the heat whole too.
- The step that I choose stays chosen as time passes, unless the countdowns come up by themselves.
- A timer turns yellow for its last minute, and red once its time has run out. That's the only alarm.
- Each column of countdowns shows the steps that are due first, and says how many more there are. If the selected step isn't among them, it takes the last place.
- Replanning never leaves dinner later than carrying on with the plan on the screen would, unless its dishes then wait too long by fewer minutes in total. To carry on, the delayed steps push back what they have to, and the other unstarted steps either stay or slip with their course, whichever does better.
- With that same exception, dinner gets later by no more than the time that passes, by five minutes at most for a late mark, and not at all when a step is marked done, or started when it's due and in its planned oven. That goes for one that's recorded afterwards too. A step that's started early or in another oven can cost more.
- An undo gives back the earlier serving time, later by no more than the time that has passed since, again with that exception.
- While dinner is on time, a mark only pushes back the steps that it has to. Their order changes only if that saves a minute of lateness or of waiting too long.
- An edit plans the remaining steps afresh, unless carrying on with the plan on the screen does better, even for one course. So renaming something, adding a cook or an oven, or removing a dish costs dinner nothing, with the same exception for food that would wait too long.
- A restart also plans afresh, unless carrying on with the plan as it was at the last mark or edit does better. Dinner is later by no more than the time that has passed since, with that exception. That takes meal.schedule.json, which is saved just after the meal. If it's missing, damaged or out of date, the plan is a fresh one, or one that does better for waiting or for some course.
- The Plan screen gives way to the countdowns five minutes before the first step, or when the first step is started. A meal that has started reopens on them. One that's opened or edited with less than five minutes to go stays on its Plan screen until a step is started.
- A step that has started can't be edited, moved or removed, though its whole dish can be removed. From then on, cooks and ovens can only be added.
- Undo goes back through every mark and edit since the program was started.
- If the clock is set back to before the last start or finish, the marks stay where they are, and time stands still until it has caught up. One that's recorded afterwards counts at the time that I gave. Meanwhile all three screens warn of it, and say until when. They give the seconds unless they're zero, and the date if it isn't the clock's.
- A new meal is served at the first 19:00 that's at least three hours away. `--empty` does nothing to a folder that already has a meal.
- One copy of the program can use a folder at a time, and goes on saving there if it's renamed. A meal.json that can't be read or planned is left alone, and the program exits with 1.
- If a save fails, the program says so and tries again each second. If it still fails on quitting, the meal is printed and the exit code is 1.
