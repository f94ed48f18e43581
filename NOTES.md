# Notes

## Open questions
None.

## Rules that must always hold
1. No water appears or vanishes. In whole units, what entered equals what remains plus what left.
2. No depth is ever negative.
3. Water never crosses ground that is above its surface.
4. A village is called cut off only when every road route to every shelter whose room isn't 0 is
   impassable at the same moment.
5. A village that has no passable route to such a shelter is always called cut off, so nobody is
   told that they can still leave when they can't.
6. A mistake in the input is refused, with its place. It never turns into a map that looks safe.
7. Every shelter that goes under is named in a warning, and no other is.
8. The output folder never holds results of two different runs, however a run ends. Two runs at once
   into one folder are outside this rule.
9. People who leave at their row's time in the plan, or earlier, and follow its route, are never on
   a road after it has closed, and reach their shelter in time.
10. Everyone in a village that must leave is in exactly one row. No shelter gets more than its room,
    and nobody is told `no room` while a shelter that roads join them to has some.
11. The plan changes no cut-off, warning or other result.
12. With `--together`, no shelter that had room for all of a village at its turn would have let it
    leave later.
13. `--together` changes nothing but the plan.
14. No value on the command line is silently dropped.
15. A road that isn't raised is exactly as deep as the deepest of its cells on the map.

## Other rules
- The land starts dry, and the breach opens fully at hour 0. The river's level goes in a straight
  line between readings. The flood doesn't lower it, however much water it loses.
- The map's edges are walls unless they're opened.
- The breach lowers its cells to the sill, including those with no data, and raises none. Water goes
  back through it when the river is the lower of the two.
- `--thickness` cuts straight across from every part of the gap, and takes each cell that it crosses,
  even a little.
- A breach is refused if any part of it, with its thickness, is more than a cell from ground that
  has data, or if it only meets that ground at corners.
- The breach's flow is rounded to a whole unit for each cell and step. With cells of 2 km or more, a
  small breach can be out by 20% or more, either way.
- A road that crosses a cell of the breach is washed out from hour 0, whatever its level.
- Roads go both ways, meet only at places, and open again when the water drops below the limit.
- A road or a breach that runs exactly through a corner between cells also counts the western of the
  two cells that it only touches.
- A road doesn't hold water back unless it's in the ground grid too.
- A road is taken to be dry where the ground has no data, and gets a warning.
- A village's cut-off time is its first. The report also says whether it has a road at the end.
- A village is refused where the ground has no data.
- For cut-offs, a shelter whose room isn't 0 counts even when it's full or under water, but the
  roads to it can close. If every shelter's room is 0, every village "never had a route".
- A shelter's warning gives the time at which its cell reached `--under`. These come after all other
  warnings, in the order of the places file. One that's on no data gets none, unless it's in the
  breach.
- A village's last road is one that closed in the step that cut it off, on a route that was open
  until then.
- A village's depth is that of the one cell that it's in. A road's is that of its deepest point.
- Every greatest depth, and every time of going under, goes by the water between two steps. What a
  cell of the breach holds within a step, before the river takes it back, doesn't count.
- A depth that equals `--under` or `--impassable` has reached it.
- Water falls freely over an open edge, so the cells near one drain more than real land might.
- There's a warning if no water gets past the breach, if the breach is on an open edge, if part of
  it is blocked, or if it has ground on both sides, in that order. The third is left out where the
  first is given. Warnings come before anything is saved or printed.
- A part of the breach is blocked if, of the first cells beyond the cut on its two sides, at least
  one has data, and none that has is lower than the river's highest reading, even one that's after
  `--hours`. The parts are the gap's ends, and points at most half a cell apart between them.
- A run that's refused, or is stopped during the flood, leaves all the old results. If one can't be
  removed, as when a folder has its name, those that were removed before it stay removed.
- An old result is removed even if it's read-only, and the new one doesn't take its permissions. If
  it's a link, only the link is removed.
- A run that's killed as it saves may leave a hidden, unfinished file that ends in `.saving~`.
  It isn't one of the results, and stays until that result is next saved.
- Times are rounded down. Depths in the grids and the CSV files are rounded up to a millimetre.
- Levels are from -500 to 9,000 m, cells from 1 m to 10 km, and a run lasts at most 500,000 hours.
- A grid's lines may break anywhere, but it's refused as swapped if `ncols` and `nrows` differ and
  its values lie in exactly `ncols` lines of `nrows` each. Blank lines don't count.
- A CSV column that the program doesn't know is refused, since it may be a misspelled optional one.
- depth.svg draws water that's shallower than `--under` as not under. depth.asc has every depth.
- A map that's over 600 cells across is drawn in blocks, and each shows its worst cell.
- `people` is written in digits alone, so `1,200`, `+5` and `5.0` are refused. It's checked even
  without `--walk`. With it, every village needs one, even a village that turns out to be safe.
- The plan uses whole minutes, and the flood's times as they're printed. A road takes its length
  along its bends, to the nearest metre, over the speed, rounded up, and at least a minute.
- Walkers may pass through any place, even one that's under water or a shelter that's full. They may
  leave a village, get off a road or reach a shelter in the very minute that's printed for it.
- A route is the quickest that works from its leave-by. Of equally quick ones, it's the one whose
  first differing road, from the village, comes first in the roads file.
- Between shelters with the same leave-by, a village takes the shorter walk. Other ties, of villages
  or shelters, go by the places file.
- A village's turn goes by the leave-by that it would get if it chose first, without `--together`.
  So a shelter whose room is 0 doesn't count toward it, but one that's too small for it does.
- With `--together`, a village goes whole to a shelter that has room for it, even if it then has to
  leave before the breach.
- A village of 0 people gets no row in the plan.
- A road that's closed from the start still joins its ends, for people who leave before the breach.
  So `no road` means that the roads file has no way to any shelter, even one whose room is 0.
- The plan's rows with dashes come first, and then the rest by Leave by. Ties go by the places file,
  village and then shelter. A route gives a name that repeats consecutively once.
- evacuation-plan.csv counts as a result even without `--walk`. So that run removes an old one, and
  is refused if the file is one of its inputs.
- In that file, a row with a negative time has quotes around its cells. They read the same.
