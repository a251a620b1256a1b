# Reviews

## 2027-01-08, of 9947590
One bug was found.

### Bug: exit code 4 for a splay that meets its fault just inside the imposed segment
**Input.** examples/section.json, with only Splay's trace changed, to `[[1.5, 0], [0, -4.01]]`. It then meets Main at 21°, 10 m below the top of the imposed segment.

**Right answer.** Exit code 0 and results, with a warning if they haven't settled. The model is valid, every patch has strength, and the branch is twice as wide as the 10° that README.md warns of. It has an equilibrium on these very patches: a separate solver, which relaxes one patch at a time, settles to 0.001 Pa in 250 sweeps. That moves the ground at x = 0.75 by −0.727 m. With the junction at −4 or −3.99, the program itself gives −0.71 m.

**What it did.** It exits with 4, `no stable equilibrium was found on "Splay"`, with or without `event_only`. Following its advice to shorten the patches takes a long time to help, and can make things worse:

| Splay's trace | `patch_length_km` that exits with 4 | That gets an answer |
|-|-|-|
| `[[1.5, 0], [0, -4.01]]` | 1, 0.5, 0.25, 0.125, 0.0625, 0.03 | 0.015, 0.008 |
| `[[1, 0], [0, -4.001]]` | 1, 0.5, 0.25, 0.1, 0.05, 0.025, 0.015, 0.008, 0.004 | 0.125, 0.002 |
| `[[2, 0], [0, -4.01]]` | 0.125, 0.1, 0.05 | 0.5, 0.25, 0.025 |
| `[[2, 0], [0, -4.05]]` | 0.5, 0.25 | 0.1, 0.05, 0.025 |

Of 3,000 random sections with two splays that end within 100 m of an end of the imposed segment, 210 exited with 4.

### For the owner to decide
README.md or NOTES.md names each of these gaps, but they could hurt.
- **`event_only` can be far from subtracting, and nothing says when.** In examples/section.json, give Splay a friction of 0.4, and impose the slip on segment 1. West moves by −0.33 m and Wedge by 0.63, with no warning, where subtracting gives −0.09 and 1.25. The event unloaded a patch that slid at rest in 31% of my random models. This is the open question in NOTES.md. If the rule stays, should such a run say so?
- **A wedge's displacement can be 10% off with no warning of resolution.** In examples/section.json, make Splay `[[2, 0], [0, -4.01]]` and the patches 0.5 km. The ground at x = 1 moves by −0.667 m, against −0.602 with 4 m patches.
- **Old surface files stay beside new results.** Run examples/section.json and then examples/stepover.json into one folder. surface.csv and surface.svg are still the section's, and nothing says so.

### What was tried, with no other bug
- 12,000 random models with bends, branches, lenses and wedges, and 1,200 flower structures, each also with its faults reordered and its traces reversed. The slips or displacements agreed wherever both were solved. About 1% of the valid ones exited with 4. Nearly all of those had a branch sharper than 10° or two faults with no strength, and the other three were solved with shorter patches.
- 3,000 with `event_only`, against stresses and displacements from separate formulas, against subtracting, and with a slip of 0. I didn't meet the ring that NOTES.md says may exit with 4 only with that field.
- 2,000 against patches a sixth as long, where there was no warning of resolution. The only large misses were stretches too short for either answer, as README.md says.
- Slip that spreads along a fault which is just below, at and above its strength.
- Japanese names, names with quotes and markup, a byte order mark, a repeated field, and a model that's cut short or given twice.
- A model through a pipe or a link, a folder through a link, and a model that a result would overwrite.
- 19,980 patches with a map of 2,001 points. That takes 65 s though only 20 patches slip, against 5 s for 201 points.
