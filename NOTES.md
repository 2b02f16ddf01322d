# Notes

## Open questions
- **Which gives way, the serving time or a dish's waiting limit?** The spec doesn't say. Here the limit wins: dinner is planned late if that keeps food from waiting too long. If no plan that's found keeps every limit, the plan names the dishes that will wait too long, and by how much.
- **May a dish pause between its steps?** The spec limits only the wait of finished food. Here it may, and the planner keeps such pauses short where it can.
- **Does an oven take time to change its heat?** The spec doesn't say, so it takes none. A caterer who needs that time adds it to the step.

## Rules that must always hold
1. No cook is given two jobs at once.
2. No oven holds more than it has racks for.
3. Dishes never share an oven at different temperatures.
4. Replanning never moves a step that I've started or finished.
5. The planner never trims a step's time, drops a step or takes a dish's steps out of order.
6. If dinner will be late, I'm told how late and what's holding it up.
7. An interruption doesn't lose what I've entered or marked.
