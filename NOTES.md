# Notes

## Open questions about the spec
- **Is touching a kind of crossing?** Taken as no: a trace may end on another, so faults can branch or join end to end. Any other contact is refused, including a shared stretch, or a shared point that both traces go on from.
- **What is "one segment"?** Either one straight piece of a trace or a whole trace, as the model chooses. The slip on it is uniform.
- **Does friction drop once a patch slides?** Taken as no. There's one coefficient, so the answer doesn't depend on the order in which patches fail.
- **What if the background stress alone is above a fault's strength?** The fault slides under it, and the command warns that this slip isn't all due to the imposed slip.
- **How close is "too close to a patch's end"?** Less than a quarter of that patch's length, whether or not the patch slipped.

## Rules that must always hold
1. Every patch is labeled exactly one of imposed, stuck or sliding. The imposed ones are those that I named, and have the slip that I gave.
2. A stuck patch has exactly zero slip.
3. No patch but an imposed one is left above its strength. A sliding patch is at its strength, and slips the way that its stress pushes it.
4. Crossing traces are refused.
5. A map point is blank if it's too close to a patch's end, and only then.
6. Slips and stresses are those of antiplane elasticity, with the right signs and units.
7. A model that's refused, or that has no answer, leaves no results.
