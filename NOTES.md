# Notes

## Rules that must always hold
1. Every patch is in the results once, and is labeled exactly one of imposed, stuck or sliding. The imposed ones are those that the model names, and have the slip that it gives. A stuck patch has exactly zero slip.
2. No patch but an imposed one is left above the strength at its own depth. A sliding patch is at that strength, and slips the way that its stress pushes it.
3. Traces that overlap, or that cross once their ends are joined, are refused. That holds at a listed point too, at any slant and in any order. No trace is moved by more than 2 mm to join it.
4. A map point, a point of the ground's profile or a station is blank if it's too close to a patch's end, whether or not that patch slipped, and only then.
5. Slips and stresses are those of antiplane elasticity, with the right signs and units, in a half-space if the model has a `surface` and otherwise in an unbounded solid. The stresses and displacements that are reported come from the slips that are reported.
6. No slip changes the yz stress on the surface, and no trace or map point is above it. A trace touches it only with its ends.
7. A model that's refused, or that has no answer, writes nothing, so an earlier run's files stay as they were.
8. The check of resolution only adds warnings. It never changes the files, the summary or the exit code.
9. With `event_only`, the results are only what the event adds. So an imposed slip of 0 moves nothing and changes no stress, and the field changes no result where the background alone overloads no fault at either patch length.
10. With `event_only`, a fault that the event unloads locks, even if it slid in the resting state. Its patches slide again only where the event pushes them to their strength.

## Other rules
### The model
- Coordinates must be within 100,000 km of the origin. Stresses, their rates, a station's `x_km`, friction, slip, the modulus and the patch length are at most 1e9 in size, and the last two are at least 0.000001. The map's `points` is at most 1e9, however high `--max-map-points` is.
- Fault names are unique, aren't blank and have no control characters. The same goes for stations' names, but a station may share a fault's.
- `shear_yz_mpa` has to be given even with `surface`, where it's 0.
- A `surface` or a rate that's `null` counts as left out, but an `event_only` that's `null` is refused.
- The advice to list fewer points is given only if the listed segments outnumber `--max-patches`. If junctions take them over it, the advice is the usual one.

### Crossings, overlaps and rings
- Traces may only meet where one of them ends, so a shared point that both go on from is refused. An X is accepted if one stroke is given as two traces that end on the other. The same goes within a trace, which can't cross itself, double back or repeat a point twice in a row. A model with a stretch that's traced twice is refused for that, even if traces cross too.
- Since a ring has no ends, it can't touch the surface or end on another trace, though another may end on it. To hang a loop on a fault, give it as two traces.

### Joining
- An end is joined in one place: its own other end if that closes a ring, or else the nearest listed point or junction, or else the nearest segment. A segment whose trace ends within 4 mm comes last, so that the halves of an X meet on the third trace.
- An end that's joined to a segment moves to the whole millimeter that's nearest to straight across, and the segment bends to meet it. It stops short of that if a later end couldn't otherwise follow it.
- The 2 mm are measured from where an end is listed. It doesn't follow another end that has moved further away than that.
- An end isn't joined if that would leave its own segment with no length, nor to a segment that its own trace leads into within 2 mm.
- Ends are joined with no regard to the surface, so joining one to another trace can move it onto the surface or off it.

### Solving
- Friction doesn't drop once a patch slides, so the answer doesn't depend on the order in which patches fail.
- A patch that's exactly at its strength, and needs no slip to stay there, is stuck.
- An unstable guess at which patches slide doesn't end the search. The faults then creep, and the command exits with 4 if they keep running away.
- A block inside a ring of faults, or a wedge that they cut off against the surface, is left where it first stops as it creeps. With little or no strength around it, it may have no answer, and the command exits with 4. It does so too if the search met an unstable guess and ends with a block or a wedge carried away. That means that the faults around it all slip the same way round, but for an imposed stretch that's shorter than a patch beside it. With `event_only`, a block is judged by the event's slip alone, so a ring with no strength may exit with 4 after a slip of millimeters, though it has an answer without the field.

### Warnings
- Coarse patches are warned of, and never refused. That warning is given when another patch's end is within 0.4 of a patch's length from its center, or within 0.2 of it from one of its ends with a gap between them. Mirror images in the surface count too, and can only add warnings. So a tip that's buried by less than 0.1 of its patch's length gets it. An imposed patch never gets it, even at such a tip.
- For the coarse warning at a junction just inside the imposed stretch, the distance to the stretch's end is a straight line, once ends are joined. A trace that's imposed whole is one stretch, whose bends aren't ends, and if it's a ring it has none.
- The warnings about resolution come after the others, and give totals to three significant digits.

### Results
- By default the map goes beyond the faults on every side, by a fifth of their longer extent, but for its top under a `surface`.
- If a bent trace is imposed whole, the map's planes are parallel to the line from its first point to its last.
- With `event_only`, the Coulomb change is all in the sense of the imposed slip. A run with `slip_m` 0 gives it in the positive sense, so for negative slip that column is the two runs' sum.
- Without `event_only`, the displacement from sliding includes any slip that the background alone causes.
- Each slip profile has a scale of its own. The map's colors are logarithmic, and their scale follows the results.
- The curves in surface.svg break even where a stuck trace reaches the surface. A point that's left alone is a dot. A blank station in range is marked and named, with no dots for its values.
- Each file is replaced whole, but after exit code 3 some may be old and some new.
- The command refuses to overwrite the model with a result, and exits with 2.
