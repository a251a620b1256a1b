# Reviews

## 2027-01-08, of 9947590
One bug was found.

### Bug: exit code 4 for a splay that meets its fault just inside the imposed segment
**Input.** examples/section.json, with only Splay's trace changed, to `[[1.5, 0], [0, -4.01]]`. It then meets Main at 21°, 10 m below the top of the imposed segment.

**Right answer.** Exit code 0 and results, with a warning if they haven't settled. The model is valid, every patch has strength, and the branch is twice as wide as the 10° that README.md warns of. It has an equilibrium on these very patches: a separate solver, which relaxes one patch at a time, settles to 0.001 Pa in 250 sweeps. That moves the ground at x = 0.75 by −0.727 m. With the junction at −4 or −3.99, the program itself gives −0.71 m.

**What it did.** It exits with 4, `no stable equilibrium was found on "Splay"`, with or without `event_only`. Following its advice to shorten the patches takes a long time to help, and can make things worse:

| Splay's trace | `patch_length_km` that exits with 4 | That gets an answer |
|-|-|-|
| `[[1.5, 0], [0, -4.01]]` | 1, 0.5, 0.25, 0.125, 0.0625, 0.03 | 0.015, 0.008 |
| `[[1, 0], [0, -4.001]]` | 1, 0.5, 0.25, 0.1, 0.05, 0.025, 0.015, 0.008, 0.004 | 0.125, 0.002 |
| `[[2, 0], [0, -4.01]]` | 0.125, 0.1, 0.05 | 0.5, 0.25, 0.025 |
| `[[2, 0], [0, -4.05]]` | 0.5, 0.25 | 0.1, 0.05, 0.025 |

Of 3,000 random sections with two splays that end within 100 m of an end of the imposed segment, 210 exited with 4.

### For the owner to decide
README.md or NOTES.md names each of these gaps, but they could hurt.
- **`event_only` can be far from subtracting, and nothing says when.** In examples/section.json, give Splay a friction of 0.4, and impose the slip on segment 1. West moves by −0.33 m and Wedge by 0.63, with no warning, where subtracting gives −0.09 and 1.25. The event unloaded a patch that slid at rest in 31% of my random models. This is the open question in NOTES.md. If the rule stays, should such a run say so?
- **A wedge's displacement can be 10% off with no warning of resolution.** In examples/section.json, make Splay `[[2, 0], [0, -4.01]]` and the patches 0.5 km. The ground at x = 1 moves by −0.667 m, against −0.602 with 4 m patches.
- **Old surface files stay beside new results.** Run examples/section.json and then examples/stepover.json into one folder. surface.csv and surface.svg are still the section's, and nothing says so.

### What was tried, with no other bug
- 12,000 random models with bends, branches, lenses and wedges, and 1,200 flower structures, each also with its faults reordered and its traces reversed. The slips or displacements agreed wherever both were solved. About 1% of the valid ones exited with 4. Nearly all of those had a branch sharper than 10° or two faults with no strength, and the other three were solved with shorter patches.
- 3,000 with `event_only`, against stresses and displacements from separate formulas, against subtracting, and with a slip of 0. I didn't meet the ring that NOTES.md says may exit with 4 only with that field.
- 2,000 against patches a sixth as long, where there was no warning of resolution. The only large misses were stretches too short for either answer, as README.md says.
- Slip that spreads along a fault which is just below, at and above its strength.
- Japanese names, names with quotes and markup, a byte order mark, a repeated field, and a model that's cut short or given twice.
- A model through a pipe or a link, a folder through a link, and a model that a result would overwrite.
- 19,980 patches with a map of 2,001 points. That takes 65 s though only 20 patches slip, against 5 s for 201 points.

## 2027-01-08, of 8a90d1c
This review looked where the one above didn't. It found two bugs, both of time. The code hasn't changed since, so the bug above is still open. Times are on four cores.

### Bug: `event_only` can take twelve times as long, where README.md says about twice
**Input.** Two straight faults, with no branch, block or wedge:

    {
      "patch_length_km": 0.004,
      "background": { "shear_xz_mpa": 0, "shear_yz_mpa": 11, "normal_mpa": 20 },
      "faults": [
        { "name": "Main", "trace_km": [[0, 0], [10, 0], [11, 0], [22, 0]], "friction": 0.5 },
        { "name": "Weak", "trace_km": [[18, 8], [31, 8]], "friction": 0.05 }
      ],
      "imposed": { "fault": "Main", "segment": 2, "slip_m": 1 },
      "event_only": true
    }

**Right answer.** Results in under a minute. README.md says that the field makes a run about twice as long. It also says that 11,000 sliding patches take a minute, and names only blocks and wedges as slower. This model has 8,750 patches in all.

**What it did.** It takes nearly five minutes. The run with `slip_m` 0 is slow too, without the field. Longer patches show the same thing sooner:

| Run | Sliding patches | Time | With 0.0125 km patches |
|-|-|-|-|
| Without `event_only` | 8,500 | 22 s | 0.7 s |
| Without it, and with `slip_m` 0 | 8,379 | 155 s | 3.5 s |
| With it | 8,015 | 280 s | 7.0 s |

Of 189 random models of 3,000 patches, two took nine times as long with the field, and seven more took over three times as long.

### Bug: a trace with too many points takes minutes to be refused
**Input.** examples/stepover.json with one more fault, 200 km long and mapped at every meter: a friction of 0.7, and the points `[i / 1000, 30]` for i from 0 to 200,000.

**Right answer.** Exit code 1 within seconds. Each segment is at least one patch, so the file is plainly ten times over the limit, which is there to stop a long run that was asked for by mistake.

**What it did.** It prints nothing for 248 s, and then refuses the model. A curved trace of 100,000 points takes 61 s. The first advice that it gives, `raise patch_length_km`, can't help: the 248 s were with 1,000 km patches.

### For the owner to decide
README.md or NOTES.md allows each of these, but they could hurt.
- **The summary's peak slip can be 25% low with no warning, even in README.md's example.** examples/section.json gives Splay a peak of 0.169 m. It's 0.207 with 50 m patches, again with no warning, and 0.226 with 5 m. The check of resolution compares only totals. The stations are within 1%.
- **A stretch that's traced twice on a slanted fault is usually accepted.** Rounding leaves its middle point under a millimeter off the line, so it doesn't overlap. To examples/stepover.json, add `[[7, -0.545455], [8, -1.090909], [10, -2.181818]]` with a friction of 0.55, which lies along Splay. That exits with 4, and says to shorten the patches. With 0.05 km it gives results, with warnings of coarse patches and unchecked resolution, and 26 of Splay's patches slide in place of 78. Of 600 such copies on another fault, 113 were refused, 78 exited with 4, and 409 got results with the coarse warning.
- **Two runs into one folder at once can leave a mix of their files,** and neither says so. That happened in 4 of 20 tries with the two examples. Each file was whole.
- **A map that's zoomed in can lose a fault's name.** Give examples/section.json a map with `x_km` of `[-5, 5]` and `y_km` of `[-6, 0]`. Main runs down the middle of stress_map.svg, but its name is outside the frame.

### What was tried, with no other bug
- 640 digitized traces, with uneven spacing and up to 20° of roughness, against 10 m patches. All were solved. Five of the roughest were 20 to 25% off in total slip, with no warning of resolution.
- The 189 models above, with and without a surface. None exited with 4.
- 16,000 imposed patches beside a small fault (7 s), 9,500 under a small wedge (32 s), 15,000 faults (9 s), a trace of 19,000 points (11 s), and 50,000 stations.
- The colors of 12 maps against their tables and keys, with zoomed, distant and UTM ranges, and negative, tiny and zero slip. The labels' places in all three pictures were checked from their coordinates. There was no browser, so still nobody has looked at the pictures in a review.
- A write that fails partway, a folder where a result belongs, a result that's a hard link to the model, and an OUT that's empty, a file or reached through `..`. A result that's a link out of its folder exits with 3. A full standard output exits with 101, which README.md doesn't list.
- Shift JIS and UTF-16 files, names with variation selectors and odd spaces, points with three coordinates, NaN and −0. One core gives the same bytes as four.
