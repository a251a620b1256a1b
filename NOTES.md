# Notes

## Open questions about the spec
- Should a carried wedge always exit with 4? It does if the search met an unstable guess. Otherwise it's still reported, since models that had results must keep them. That's rare, and was only seen with coarse patches at a junction just inside the imposed stretch, with two splays or very weak faults. But the slip can be over a hundred meters.

## Rules that must always hold
1. Every patch is in the results once, and is labeled exactly one of imposed, stuck or sliding. The imposed ones are those that I named, and have the slip that I gave.
2. A stuck patch has exactly zero slip.
3. No patch but an imposed one is left above the strength at its own depth. A sliding patch is at that strength, and slips the way that its stress pushes it.
4. Traces that cross, once their ends are joined, are refused, even if they cross at a listed point. No trace is moved by more than 2 mm to join them.
5. A map point, a point of the ground's profile or a station is blank if it's too close to a patch's end, and only then.
6. Slips and stresses are those of antiplane elasticity, with the right signs and units, in a half-space if the model has a `surface`. The stresses and displacements that are reported come from the slips that are reported.
7. A model that's refused, or that has no answer, leaves no results.
8. A model with no end to join is solved just as it's listed.
9. The check of resolution only adds warnings. It never changes the files, the summary or the exit code.
10. No slip changes the yz stress on the surface, and no trace or map point is above it. A trace touches it only with its ends.
11. A model without `surface` is solved in an unbounded solid under uniform stress, and neither writes nor removes surface.csv or surface.svg.
12. With `event_only`, an imposed slip of 0 moves nothing and changes no stress.
13. Where the background alone overloads no fault at either patch length, `event_only` changes no result.
14. With `event_only`, a fault that the event unloads locks, even if it slid in the resting state. Its patches slide again only where the event pushes them to their strength.
15. Traces that overlap are refused, whichever way they slant and in whichever order they're listed.

## Other rules
- Coordinates are rounded to the millimeter, and must be within 100,000 km of the origin. Crossings are judged exactly on the rounded and joined points.
- An end that's joined to a segment moves to the whole millimeter that's nearest to straight across, and the segment bends to meet it. It stops short of that if a later end couldn't otherwise follow it.
- An end is joined in one place: its own other end if that closes a ring, or else the nearest listed point or junction, or else the nearest segment. A segment whose trace ends within 4 mm comes last, so that the halves of an X meet on the third trace.
- The 2 mm are measured from where an end is listed. It doesn't follow another end that has moved further away than that.
- An end isn't joined if that would leave its own segment with no length, nor to a segment that its own trace leads into within 2 mm.
- A trace may end on another, so faults can branch or join end to end. Any other contact is refused, including a shared stretch, or a shared point that both traces go on from. An X is accepted if one stroke is given as two traces that end on the other.
- A model with a stretch that's traced twice is refused for that, even if traces cross too. The overlap is judged a pair of segments at a time, so a copy whose points are 1 m apart or less can be missed.
- A ring has no ends. Another trace may end on it, but it can't end on another trace. To hang a loop on a fault, give it as two traces.
- A trace can't repeat a point twice in a row, cross itself or double back. It may end on itself.
- A ring can't touch the surface, since it has no ends. Ends are joined with no regard to the surface, so joining one to another trace can move it onto the surface or off it.
- Fault names are unique, aren't blank and have no control characters. The same goes for stations' names, but a station may share a fault's.
- `shear_yz_mpa` has to be given even with `surface`, where it's 0. A `surface` or a rate that's `null` counts as left out.
- Stresses, their rates, a station's `x_km`, friction, slip, the modulus and the patch length are at most 1e9 in size, and the last two are at least 0.000001.
- Friction doesn't drop once a patch slides, so the answer doesn't depend on the order in which patches fail.
- If the background stress alone is above a fault's strength, the fault slides under it, and the command warns that this slip isn't all due to the imposed slip. With `event_only`, that slip belongs to the resting state, and there's no warning.
- With `event_only`, a patch's label says what it does in the event. So one that slid only in the resting state is stuck.
- With `event_only`, the resolution is unchecked if more than 1,000 patches slide in the first resting state, or in the first event. The two counts aren't added.
- With `event_only`, the Coulomb change is all in the sense of the imposed slip. A run with `slip_m` 0 gives it in the positive sense, so for negative slip that column is the two runs' sum.
- With `event_only`, a block is judged by the event's slip alone. So a ring with no strength may exit with 4 after a slip of millimeters, though it has an answer without the field.
- An `event_only` that's `null` is refused.
- A patch that's exactly at its strength, and needs no slip to stay there, is stuck.
- A closed ring of faults with little or no strength may have no answer, and exit with 4, since nothing holds the block inside it. Where a block could rest in several places, it's left where it first comes to rest as it creeps. Both go for a wedge that faults cut off against the surface too.
- An unstable guess at which patches slide doesn't end the search. The faults then creep, and the command exits with 4 if they keep running away, or if they stop with a block or a wedge carried away. That means that the faults around it all slip the same way round, but for an imposed stretch that's shorter than a patch beside it.
- Coarse patches are warned of, and never refused. That warning is given when another patch's end is within 0.4 of a patch's length from its center, or within 0.2 of it from one of its ends with a gap between them. Mirror images in the surface count too, and can only add warnings. So a tip that's buried by less than 0.1 of its patch's length gets it. An imposed patch never gets it, even at such a tip.
- For the coarse warning at a junction just inside the imposed stretch, the distance to the stretch's end is a straight line, once ends are joined. A trace that's imposed whole is one stretch, whose bends aren't ends, and if it's a ring it has none.
- The warnings about resolution come after the others, and give totals to three significant digits.
- A map point near a patch's end is blank whether or not the patch slipped.
- The advice to list fewer points is given only if the listed segments outnumber `--max-patches`. If junctions take them over it, the advice is the usual one.
- The map's `points` is at most 1e9, however high `--max-map-points` is.
- By default the map goes beyond the faults on every side, by a fifth of their longer extent. With `surface` its top is y = 0, however deep the faults are.
- If a bent trace is imposed whole, the map's planes are parallel to the line from its first point to its last.
- Each slip profile has a scale of its own. The map's colors are logarithmic, and their scale follows the results.
- Without `event_only`, the displacement from sliding includes any slip that the background alone causes.
- The curves in surface.svg break wherever a trace reaches the surface, even a stuck one. A point that's left alone is a dot. A blank station in range is marked and named, with no dots for its values.
- A run that fails before writing leaves an earlier run's files as they were. Each file is replaced whole, but after exit code 3 some may be old and some new.
- The command refuses to overwrite the model with a result, and exits with 2.
