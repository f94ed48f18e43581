# Notes

## Open questions
None.

## Rules that must always hold
1. No water appears or vanishes. In whole units, what entered equals what remains plus what left.
2. No depth is ever negative.
3. Water never crosses ground that is above its surface.
4. A village is called cut off if, and only if, every road route to every shelter whose room isn't 0
   is impassable at the same moment. So nobody is told that they can still leave when they can't.
5. A road that isn't raised is exactly as deep as the deepest of its cells on the map.
6. A mistake in the input is refused, with its place, and no value on the command line is silently
   dropped. Neither ever turns into a map that looks safe.
7. Every shelter that goes under is named in a warning, and no other is.
8. The output folder never holds results of two different runs, however a run ends. Two runs at once
   into one folder are outside this rule.
9. People who leave at their row's time in the plan, or earlier, and follow its route, are never on
   a road after it has closed, and reach their shelter in time.
10. Everyone in a village that must leave is in exactly one row. No shelter gets more than its room,
    and nobody is told `no room` while a shelter that roads join them to has some.
11. With `--together`, no shelter that had room for all of a village at its turn would have let it
    leave later.
12. `--walk` and `--together` change nothing but the plan: no cut-off, warning or other result.

## Other rules

### The input
- Levels are from -500 to 9,000 m, cells from 1 m to 10 km, and a run lasts at most 500,000 hours.
- A grid's lines may break anywhere, but it's refused as swapped if `ncols` and `nrows` differ and
  its values lie in exactly `ncols` lines of `nrows` each. Blank lines don't count.
- An option that's given twice is refused even if the value is the same. `--together` has no value,
  and may be repeated.
- A CSV column that the program doesn't know is refused, since it may be a misspelled optional one.
- A village is refused where the ground has no data.
- `people` is written in digits alone, so `1,200`, `+5` and `5.0` are refused, even without
  `--walk`. With it, even a village that turns out to be safe needs its `people`.

### The water and the breach
- The land starts dry, and the breach opens fully at hour 0. The river's level goes in a straight
  line between readings. The flood doesn't lower it, however much water it loses.
- The river never fills a cell of the gap above its own level, but a surge on the land can run up
  higher than the river.
- Water falls freely over an open edge, so the cells near one drain more than real land might.
- The breach lowers its cells to the sill, including those with no data, and raises none. Water goes
  back through it when the river is the lower of the two.
- `--thickness` cuts straight across from every part of the gap, and takes each cell that it
  crosses, even a little.
- A breach is refused if any part of it, with its thickness, is more than a cell from ground that
  has data, or if it only meets that ground at corners.
- The breach's flow is rounded to a whole unit for each cell and step. With cells of 2 km or more, a
  small breach can be out by 20% or more, either way.

### Roads and villages
- Roads go both ways, meet only at places, and open again when the water drops below the limit. A
  road doesn't hold water back unless it's in the ground grid too.
- A road that crosses a cell of the breach is washed out from hour 0, whatever its level.
- A road or a breach that runs exactly through a corner between cells also counts the western of the
  two cells that it only touches.
- A village's last road is one that closed in the step that cut it off, on a route that was open
  until then. If every shelter's room is 0, every village "never had a route".
- For *Cut off*, *Route back* and *Last road*, a shelter whose room is 0 is just a junction, with or
  without `--walk`. In all else it's a shelter: it gets its warning, and it's on the maps and in the
  plan's table. Any other shelter counts for them even if the plan fills it.
- *Route back* is only given for a village that has a route at the end.
- A village's depth is that of the one cell that it's in. A road's is that of its deepest point. A
  depth that equals `--under` or `--impassable` has reached it.
- Every greatest depth, and every time of going under, goes by the water between two steps. What a
  cell of the breach holds within a step, before the river takes it back, doesn't count.

### Warnings
- Warnings come before anything is saved or printed, in this order: that no water got past the
  breach, that it's on an open edge, that part of it is blocked, that it has ground on both sides,
  each road that crosses a cell with no data, and each shelter that goes under. The third is left
  out where the first is given.
- A part of the breach is blocked if, of the first cells beyond the cut on its two sides, at least
  one has data, and none that has is lower than the river's highest reading, even one that's after
  `--hours`. The parts are the gap's ends, and points at most half a cell apart between them.
- The breach has ground on both sides if both of those cells have data at every part, whatever their
  heights. A cell off the map has no data.
- A shelter's warning gives the time at which its cell reached `--under`, and they're in the order
  of the places file. One that's on no data gets none, unless it's in the breach.

### The saved files
- Times are rounded down. Depths in the grids and the CSV files are rounded up to a millimetre.
- depth.svg draws water that's shallower than `--under` as not under. depth.asc has every depth.
- A map that's over 600 cells across is drawn in blocks, and each shows its worst cell.
- A run is refused if one of its inputs is one of the seven results. evacuation-plan.csv counts as
  one even without `--walk`, so that run removes an old plan. No folder or other file is removed.
- A run that's refused, or is stopped during the flood, leaves all the old results. If one can't be
  removed, as when a folder has its name, nothing is saved, and those that were removed before it
  stay removed.
- An old result is removed even if it's read-only, and the new one doesn't take its permissions. If
  it's a link to another name in the same folder, only the link is removed.
- A run that's killed as it saves may leave a hidden, unfinished file that ends in `.saving~`.
  It isn't one of the results, and stays until that result is next saved.

### The plan
- The plan uses whole minutes, and the flood's times as they're printed. A road takes its length
  along its bends, to the nearest metre, over the speed, rounded up, and at least a minute.
- Walkers may pass through any place, even one that's under water or a shelter that's full. They may
  leave a village, get off a road or reach a shelter in the very minute that's printed for it.
- A road that's closed from the start still joins its ends, for people who leave before the breach.
  So `no road` means that the roads file has no way to any shelter, even one whose room is 0.
- A route is the quickest that works from its leave-by. Of equally quick ones, it's the one whose
  first differing road, from the village, comes first in the roads file.
- Between shelters with the same leave-by, a village takes the shorter walk. Other ties, of villages
  or shelters, go by the places file.
- A village's turn goes by the leave-by that it would get if it chose first, without `--together`.
  So a shelter whose room is 0 doesn't count toward it, but one that's too small for it does.
- With `--together`, a village goes whole to a shelter that has room for it, even if it then has to
  leave before the breach. A shelter that it passes over keeps its room for later villages. If it
  has to be split, that's done at its own turn.
- A village of 0 people gets no row. The rows with dashes come first, and then the rest by Leave by.
  Ties go by the places file, village and then shelter.
- A route gives a name that repeats consecutively once.
- In evacuation-plan.csv, a row with a negative time has quotes around its cells. They read the
  same.
