# Catering Countdown
Plans a meal backward from serving time around limited ovens and cooks, and then runs live countdowns that adjust when a step runs late. It fills a terminal of 80 by 24 or more.

    stet build                  # writes tmp/main
    tmp/main                    # keeps the meal in ./dinner, starting with a sample of nine dishes
    tmp/main wedding --empty    # keeps another meal in ./wedding, starting with no dishes

To try a service without waiting for seven o'clock, press `t` and set dinner for two and a half hours from now.

| Screen | What it shows | Keys |
|-|-|-|
| `1` Plan | A lane for every oven and cook, and the running order | `↑` `↓` choose a step, `+` `-` zoom |
| `2` Countdown | Large timers for what's underway and what's next | The arrows choose a step |
| `3` Menu | The serving time, kitchen, dishes and steps | `Enter` edit, `n` new dish, `a` add step, `x` remove, `[` `]` move a step, `C` clear every mark |

On the first two screens, `s` marks the chosen step started, `d` done and `l` five minutes late. Anywhere, `t` changes the serving time, `u` undoes and `q` quits.

Each change is saved at once. After an interruption, run the program again on the same folder. The timers will have kept running, and the remaining work is planned from that moment.

## How it plans
For one order of the steps, a forward pass finds a serving time that can be met, and a backward pass moves each step as late as it can go. A search tries thousands of orders. It aims first to keep food from waiting too long, then to serve on time, and then for a short day with a little slack. It isn't exhaustive, so it may be late where a better plan exists.

If the chosen plan is late, its unstarted steps are moved earlier until it's on time or can't gain another second. The steps that then can't move are what's reported as holding dinner up.

During service, the plan on the screen is carried on with, and a delay only moves its steps later. Another plan replaces it only if food then waits too long by less, or by the same with dinner no later.

## What's proved, checked and tested
**Checked on every plan,** before it's shown. It's proved that no plan skips the check, and that one which passes keeps these rules at every instant:
- No cook is double-booked, no oven is overfilled, and no oven has two temperatures.
- Every step is there once, and nothing else is. Each is in its dish's order, with the cooks and oven that it needs. Unless it's marked done, it has its full time.
- Started and finished steps are where they were marked.
- Dinner is planned for the time that you asked for, or else for when its last step ends.
- The holdups lead to the serving time with no time to spare. A step that's blamed for having yet to start is due when the plan is made. One that waits for an oven goes in as the named dish leaves it, and one that waits for a cook starts as one of its cooks comes free. A dish for which dinner is held back will have waited as long as it can.

That the planner always passes this check is only tested.

**Proved:** marking a step or replanning never changes a finished step, the start, cooks or oven of one that's underway, or the minutes that you entered. An edit leaves every started or finished step as it was, unless it removes that step's whole dish or clears every mark. A late plan always has a holdup to report. The warning about waiting too long lists just the dishes that go a whole minute past their limits, and its minutes add up to the planner's count. After a mark or as time passes, the plan that's chosen is no later than the one worked out by carrying on, unless by the planner's count its food waits too long by less.

**Only tested:** that carrying on costs dinner no more than the delay, and nothing if you do just what the plan says, that dinner isn't late if beginning the remaining work sooner would help, how good the plans are (against an exhaustive search on small menus, and on full-sized ones that are known to be possible), the screens and their wording, that an edit does what was asked, and saving and resuming after a kill, a power cut or a full disk.

## Where things are
| In src/ | What it has |
|-|-|
| meal, marks | What's entered, and what has happened to each step |
| rules, plan | The rules, and the plan that has to keep them |
| planner/ | The layout, the search, the cooks' jobs and the holdups |
| app, edits, forms | What the user can do |
| view, screens/, wording | What's shown, and the keys |
| main, storage | Starting, saving and resuming |
