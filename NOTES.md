# Notes

## Open questions
- **Are the map's edges walls?** The spec doesn't say. They are, unless the planner opens one, since
  a wall errs toward deeper water.
- **Does the flood lower the river?** It doesn't here. The river follows the given levels however
  much it loses, which is fair for a large river and overstates the flood from a small one.
- **Is a village that gets a road back still cut off?** The report gives the first time that it was
  cut off, and says separately whether it has a road at the end.

## Rules that must always hold
1. No water appears or vanishes. In whole units, what entered equals what remains plus what left.
2. No depth is ever negative.
3. Water never crosses ground that is above its surface.
4. A village is called cut off only when every road route to every shelter is impassable at the
   same moment.
5. A village that has no passable route is always called cut off, so nobody is told that they can
   still leave when they can't.
6. A mistake in the input is refused, with its place. It never turns into a map that looks safe.
