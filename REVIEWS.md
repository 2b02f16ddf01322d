# Reviews

## 2027-01-07, of 0bbdfca
I ran the built program on a terminal, and its screens in a `Session` with a clock that I set. Dinner is at 19:00 and the screen is 80 by 24.

Tried, with nothing wrong:
- About 88,000 random marks, edits, undos and restarts, on meals of up to nine dishes and four courses. None panicked. No NOW card, rename or restart cost a course more than NOTES.md allows.
- The sample, opened at each minute from 16:25 to 16:52, with two cooks and with three. Opening it earlier never made it later.
- Odd answers to "Minutes ago", pasted control characters, wide and right-to-left names, and other time zones.
- A meal.json that's cut short, empty, from a newer version or a link out of its folder, and a second copy of the program through a link. Each is refused.
- 1,000 dishes in seven courses, even a week late. Opening takes about 3 s, and a mark under 1 s.

I also followed plans exactly but for one forgotten mark, and recorded that 3 to 15 min later, about 6,300 times. In 14 of them the step was recorded in another oven, which is bug 2.

### Bugs
Bugs 1 and 2 fit the letter of the ticket, "It gets its planned cooks and oven, or others". I count them because a cook who does just what the screen says is then told to put two temperatures in one oven, with no warning. SPEC.md rules that out.

**1. `S` silently records another oven if the whole minutes reach a few seconds too far back.** Seen in a `Session`.
- Input: open the sample at 14:00, and make each mark as it falls due, until Apple tart's Bake in Oven 2. Mark that done at 18:00:20. Leek gratin's card says NOW, "Oven 2 at 180°". Put it in, and forget `s`. At 18:04:10 its card still says that. Choose it, and press `S`, 4 and Enter.
- Right: the gratin is in Oven 2, which its card named throughout. If 18:00:10 can't be taken, since the tart was marked done 10 s after it, the box should say so, or name the other oven.
- What it did: it recorded Oven 1, at one Enter, and said only "Leek gratin: Bake was started at 18:00:10." The gratin's card is hidden under "1 more". The roast potatoes move from Oven 1 to Oven 2, at 220° from 18:08, where the gratin really is until 18:35. The same keys at 18:04:25 record Oven 2.

**2. `S` records the oven that's planned now, though the screen named another when the step began.** Seen in a `Session`, and the first input on a terminal too, up to the `S`.
- Input: Oven 1 has two racks and Oven 2 has one. No step needs a cook. Gratin can wait 30 min, and takes 30 at 180°. Potatoes can wait 60, and take 40 at 220°. Meringue can wait 30, and takes 30 at 160° on two racks. At 17:40 the potatoes' card says NOW, "Oven 1 at 220°". Put them in, and forget `s`. At 17:52 press `S`, 12 and Enter.
- Right: the potatoes are in Oven 1, as the plan had them at 17:40, and as `s` would have recorded. At the least, the box should name the oven that it's about to record.
- What it did: the plan had moved them to Oven 2 at 17:50:01, and it recorded that. Neither the box nor the message names an oven. At 18:00 the gratin's card says NOW, "Oven 1 at 180°", where the potatoes are at 220° until 18:20. There's no key to choose or correct an oven.
- A restart does the same. Follow the sample from 14:00 as in bug 1, mark the tart done at 18:00:00, and put the gratin in Oven 2 as told. Restart before marking it, and at 18:04 press `S`, 4 and Enter. It's recorded in Oven 1, and the potatoes are planned for Oven 2 at 220° at 18:08.

**3. Two copies can share a folder, and one overwrites the other's meal, if the folder is renamed while in use.** This is unlikely to happen. Seen on a terminal.
- Input: run `tmp/main a`, rename `a` to `a2`, and press `l`. It says "Not saved". Run `tmp/main a` in a second window, and add a dish there. Press `l` in the first window.
- Right: the second copy's meal is kept. NOTES.md says that one copy can use a folder at a time, and that what I've entered isn't lost.
- What it did: the first copy saved its own meal over the second's, and the dish was gone from a/meal.json.

### For the owner to decide
Each of these follows NOTES.md or README.md, and could hurt a user.
- **A forgotten step can't be recorded once its cook or oven has done something else.** Ana, the only cook, sears the beef from 17:45 to 18:00 with no marks. She then chops a salad from 18:00 to 18:10, which is marked. `S` with 25 on the sear is refused: "Too few cooks have been free for all of that time." The roast can't be marked until the sear is, so the true times can only be entered by undoing the salad. Should a step be recorded with its start and end together?
- **A wrong mark can't be mended after a restart,** since the undo history is gone. With rice and beef underway, pressing `d` twice finishes both, and the top says "Everything is ready" with 50 min of roasting left. `C` clears every mark at one press. After a restart, `u` takes back neither.
- **Half-made food can stand for hours with no warning.** Soufflé can wait 2 min, bakes for 20 at 200°, and is dusted for 1. Beef can't wait, and roasts for 120 at 180° in the same oven. The soufflé comes out at 17:00, is dusted at 18:58, and the top says only "On time". Should a long pause be warned of?
- **One minute of waiting outranks any lateness.** There's one oven. Soufflé, in Starter, can wait 5 min, and bakes for 20 at 200°. Lamb, in Main 30 min later, roasts for 120 at 150°. If the lamb can wait 50 min, both are on time. If it can wait 49, Main is 1 h 25 min late, and the reason given is the soufflé's limit.
- **A clock that's set back, but not past the last mark, adds cooking time with no warning.** Beef is started at 18:00 for 60 min. At 18:50 the clock is set to 18:20, and the timer goes from 10:00 to 40:00, under "On time".

## 2027-01-07, of 5e743ac
A second look at the same code. It's mostly about plain `s`, in a kitchen where people take some seconds to obey a card, and where several obey theirs at once. Dinner is at 19:00, the screen is 80 by 24, and a meal is opened at 14:00 in a `Session`, unless I say otherwise. Each oven step takes one rack and no cook.

I followed 400 random meals of six to nine dishes to their end, and the sample 160 times, making each mark 2 to 30 s after it fell due. The sample had two cooks or three, and was opened early or late. I also let each of its steps overrun by 10 min in turn. None panicked.

Tried on a terminal, with nothing wrong:
- Up to 60 courses and 100 dishes, in a kitchen that's far too small. Opening and marking take under 2 s, and an edit under 3 s.
- A closed window, Ctrl-C, a window of 10 by 3, and several forms typed in one burst, with names that are made of command keys.
- Folders such as `.`, `-x`, `a/b/c` and one inside another meal's, and TZ as a rule, a path or empty.

### Bugs
In both, cooks who do just what a card says break rules 1 to 3 of NOTES.md, though the plan itself keeps them. Neither needs `S` or a forgotten mark.

**1. A step can change ovens a second after its card says NOW, and `s` then records the new one without a word.** It happened in 32 of the 400 random meals, and never in the sample.
- Input: two ovens have two racks each. Potatoes can wait 30 min, and take 30 at 220°. Meringue can't wait, and takes 10 at 180°. Chicken can wait 15, and takes 60 at 220°. Start the chicken at 17:53:00, in Oven 2. The potatoes' card counts down with "Oven 1 at 220°", and at 18:20:00 says NOW. Put them in Oven 1, and press `s` at 18:20:10.
- Right: the potatoes are recorded in Oven 1, where the card sent them and which was free, or I'm told that their oven has changed. Nobody can load an oven and press a key within the same second.
- What it did: at 18:20:01 the card's small print changed to "Oven 2 at 220°", with no message, and `s` recorded Oven 2. The top said "On time" throughout. At 18:50:00 the meringue's card says NOW, "Oven 1 at 180°", while the potatoes are really still in there at 220°. No key corrects an oven.
- A longer clash, seen on a terminal: with the same ovens, A can't wait and takes 10 min at 180°, B can wait 10 and takes 60 at 180°, C can wait 30 and takes 60 at 180°, and D can wait 10 and takes 20 at 160°. Open it 70 min 5 s before dinner. C's card counts down to "Oven 1 at 180°". Press `s` about 4 s after it's due. C is recorded in Oven 2, and D is planned for Oven 1 at 160°, for the last 20 min of C's time there.

The last review's bug 2 has the same harm, but needs a mark to be forgotten for minutes.

**2. Cards that say NOW at the same time can give out the same cook, rack or oven.** It happens while another step is running over, or is due and not yet marked done. The cooks' clash came up in 26 of 40 runs of the sample as it's shipped.
- Input, for a cook: follow the sample, making each mark as it falls due. At 17:35:00 mark the gratin's "Slice leeks" done, and leave the rolls' "Knead" underway.
- What it did: two cards say NOW. One is "Roast potatoes, Peel, Ben, Chloe", and the other "Leek gratin, Make sauce, Chloe". They still do at 17:37. Once the sauce is started, the other card changes to "Too few cooks are f…".
- Input, for heat, seen on a terminal too: three ovens have one rack each. Rolls and Buns can wait 60 min, and take 10 at 200° and 190°. Meringue and Potatoes can't wait, and take 5 at 120° and 220°. Start the rolls and buns at 18:40, in Ovens 1 and 2, and leave them until 18:55:20.
- What it did: the meringue's card says NOW, "Oven 3 at 120°", and the potatoes' says NOW, "Oven 3 at 220°". The second `s` is refused, but only once the food is in.
- Input, for racks: one oven has two racks. Rolls can wait 60 min and take 10, Pie and Gratin can't wait and take 30, and all are at 180°. Start the rolls at 18:20, and leave them until 18:30:20.
- What it did: the pie and the gratin both say NOW, "Oven 1 at 180°", which has one free rack.
- Right, in each case: everything that says NOW can be done together, and the other card says what it's waiting for. Rule 1 is "No cook is given two jobs at once", and the cards are how cooks are given their jobs.

### For the owner to decide
These are in addition to the last review's, and each follows NOTES.md or README.md.
- **Pressing `s` before `d` at an oven's changeover records another oven, unannounced.** Follow the sample until 18:00, take the tart out of Oven 2, and put the gratin in, as planned. At 18:00:10 press `s` on the gratin before `d` on the tart. Its card says "Oven 2 isn't free.", but one press records Oven 1, since dinner is no later. The message names no oven. The potatoes are then sent to Oven 2 at 220° at 18:08, where the gratin really is. Should `s` always ask before it takes another oven?
- **An oven that breaks, or a cook who leaves, can't be taken out once any step has started.** At 18:00 in the sample, changing Racks to "3" is refused, so the plan goes on using Oven 2. The only way round is `C`, which loses every timer.
- **The Plan screen doesn't say which day a step is on.** Turkey can wait 30 min, is brined for 1,440 and roasts for 180, for Wednesday. On Monday the running order has "15:50 Brine" and "15:50 Bake", and neither it nor the axis says that the brine starts on Tuesday.
- **A meal.json that's changed from outside isn't noticed.** If it's deleted while the program runs, `q` exits with 0 and the meal is gone. If a backup is copied over it, the next mark overwrites that.
