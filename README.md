# faultslip

When one fault slips, it loads some of its neighbors and unloads others. faultslip is a command that gives earthquake researchers a quick model of that. You give it the faults' traces, their friction, the background stress and the slip on one segment. It divides the traces into patches, finds which patches stay stuck and which must slide, and writes out their slip and a map of the change in stress.

The model is two-dimensional. Traces lie in the x-y plane, and slip is out of that plane, which is called antiplane shear. The plane may be [a vertical section](#a-vertical-section) under the ground surface. Read the [known limits](#known-limits) before you rely on an answer, and see [how sure it is](#how-sure-it-is) for what is proved and what is only tested.

## A first run
A model is a JSON file. In [examples/stepover.json](examples/stepover.json), the middle segment of Main slips by a meter, near three weaker faults:

    {
      "shear_modulus_gpa": 30,
      "patch_length_km": 0.25,
      "background": { "shear_xz_mpa": 0, "shear_yz_mpa": 11, "normal_mpa": 20 },
      "faults": [
        { "name": "Main", "trace_km": [[-22, -2], [-8, 0], [6, 0], [14, 0]], "friction": 0.6 },
        { "name": "Stepover", "trace_km": [[12, 3], [22, 4], [32, 7]], "friction": 0.56 },
        { "name": "Splay", "trace_km": [[6, 0], [17, -6]], "friction": 0.55 },
        { "name": "Shadowed", "trace_km": [[-8, 7], [3, 8]], "friction": 0.56 }
      ],
      "imposed": { "fault": "Main", "segment": 2, "slip_m": 1.0 }
    }

From the project's top folder, build the program, and give it the model and a folder for the results:

    stet build
    tmp/main examples/stepover.json tmp/results

That prints a summary:

    fault     imposed  sliding  stuck  peak slip (m)
    Main           56       57     32              1
    Stepover        0       35     48        0.02761
    Splay           0       16     35         0.2603
    Shadowed        0        0     45              0

The first three numbers count each fault's patches. Here the slip spreads along Main and sets off parts of Stepover and Splay, while Shadowed stays stuck.

The command also writes four files in the folder, replacing any from an earlier run:

| File | Contents |
|-|-|
| patches.csv | A row for each patch: its center, length, state, slip, shear stress before and after, and strength |
| slip_profiles.svg | Slip along each fault |
| stress_map.csv | A row for each map point: the change in the xz and yz shear stresses, and in Coulomb stress |
| stress_map.svg | The Coulomb stress change, with the faults on top |

A map point that's nearer to a patch's end than a quarter of that patch's length is blank. Its stress cells are empty, and it's white in the picture.

The exit code is 1 for a refused model, 2 for a wrong command line or an unreadable file, 3 if the results couldn't be written, and 4 if no stable equilibrium was found. Warnings go to standard error, and most of them ask for shorter patches.

## Writing a model
A model has these fields, and any other is refused.

| Field | Meaning |
|-|-|
| `shear_modulus_gpa` | 30 if it's left out |
| `patch_length_km` | The greatest length of a patch. Each segment is divided evenly, between any junctions on it |
| `background` | `shear_xz_mpa`, `shear_yz_mpa` and `normal_mpa`, the effective normal stress, with compression positive. With `surface`, also `shear_xz_mpa_per_km` and `normal_mpa_per_km` (0) |
| `faults` | Each has a `name`, a `trace_km` of two or more `[x, y]` points, and a `friction`. It may have a `cohesion_mpa`, and a `normal_mpa` or `normal_mpa_per_km` of its own |
| `imposed` | A `fault` by name, a uniform `slip_m`, and a `segment`. Segment 1 joins the trace's first two points. Leave it out to slip the whole trace |
| `map` | Optional, as are its fields: `x_km` and `y_km` as `[low, high]`, and `points`, the number along the longer side (201) |
| `surface` | Optional, as are its fields: `x_km`, the range of the ground's profile, and `stations`, each with a `name` and an `x_km` |
| `event_only` | `true` to [show only what the event adds](#only-what-the-event-adds). It's `false` if it's left out |

Traces that cross or overlap are refused, but one may end on another, or on itself. [Where traces meet](#where-traces-meet) has the exact rules.

In case of a typo, a model of more than 20,000 patches is refused unless you raise `--max-patches`. Each segment needs a patch, so a model that lists more segments than that is refused at once. A model whose map's `points`, given or default, is above 2,001 is also refused before it's solved. `--max-map-points N` sets another limit, of at least 2.

## A vertical section
A `surface` object, even `{}`, makes y = 0 a free surface with rock below it. Depth is −y. In [examples/section.json](examples/section.json), a strike-slip fault slips from 4 km deep to 12, and a weaker splay cuts off a wedge above that:

    {
      "patch_length_km": 0.25,
      "background": {
        "shear_xz_mpa": 1, "shear_xz_mpa_per_km": 5.8, "shear_yz_mpa": 0,
        "normal_mpa": 2, "normal_mpa_per_km": 10
      },
      "faults": [
        { "name": "Main", "trace_km": [[0, 0], [0, -4], [0, -12], [0, -20]], "friction": 0.6 },
        { "name": "Splay", "trace_km": [[3, 0], [0, -4]], "friction": 0.6, "normal_mpa_per_km": 8 }
      ],
      "imposed": { "fault": "Main", "segment": 2, "slip_m": 1.5 },
      "map": { "x_km": [-15, 15] },
      "surface": {
        "x_km": [-30, 30],
        "stations": [
          { "name": "West", "x_km": -8 },
          { "name": "Wedge", "x_km": 1.5 },
          { "name": "East", "x_km": 8 }
        ]
      }
    }

`tmp/main examples/section.json tmp/results` prints the stations after the faults:

    fault  imposed  sliding  stuck  peak slip (m)
    Main        32       32     16            1.5
    Splay        0       10     10         0.1692

    station  displacement (m)  from sliding (m)
    West              -0.4285           -0.1806
    Wedge              0.5192            0.4073
    East               0.4261            0.1782

Displacement is toward +z, and is zero far away. The second number is the part of it that's due to sliding patches. There are two more files, which a model without `surface` neither writes nor removes:

| File | Contents |
|-|-|
| surface.csv | Both displacements at `map.points` evenly spaced points, with `station` empty, and then at each station |
| surface.svg | Both curves, and the stations in range. The curves break at blank points, and where a trace reaches the surface |

- **Depth.** Each stress at a patch is its given value, plus its rate times the depth of the patch's center. A fault's own `normal_mpa` replaces only the background's value, and its own `normal_mpa_per_km` only the rate. Without `surface`, any rate is refused.
- **Traces** may touch the surface only with their ends, once they're rounded and joined. A buried tip isn't joined to the surface, however near, so give it y = 0 if it's meant to break the ground.
- `shear_yz_mpa` must be 0, and `map.y_km` can't go above 0, which is the default map's top.
- **The profile** goes beyond the faults on each side by three times their greatest depth, unless you give `surface.x_km`. A station may be outside it. A point or a station is blank just where a map point would be.

## Only what the event adds
The event is the imposed slip and all that it sets off. A fault that the background alone overloads slides with no event at all. That slip is mixed into the results, and the command warns of it. `"event_only": true` leaves it out, with or without `surface`.

The command first finds the **resting state**, which is the answer for the same model with `slip_m` 0. It stands for the faults just before the event, so the event starts from its stresses. If it has no equilibrium, the exit code is 4.

- Every slip, stress change and displacement is what the event adds, in the summary and in all of the files. Their names and columns are the same.
- `initial_shear_mpa` is the patch's stress in the resting state. A patch is sliding only if it slides in the event.
- There's no warning that the background is above a fault's strength. If it overloads no fault at either patch length, the field changes nothing.

The results are what you'd get by subtracting the run with `slip_m` 0, **unless the event unloads a patch that slid in the resting state.** Subtracting would have that patch slip backward, though nothing pushes it back. Here friction holds it, and its stress drops. Its neighbors' slips, the map and the ground then differ from subtracting too.

## The physics
- The solid is uniform and elastic. It's a half-space if the model has a `surface`, and otherwise unbounded. A patch has uniform slip, so it acts as a pair of screw dislocations, and its stress is taken at its center. A surface adds their mirror images, which are never shown or counted as patches.
- **Signs.** Looking along a trace from its first point, slip is positive if the left side moves toward +z relative to the right. A patch's shear stress is positive if it drives positive slip. So on a trace drawn toward +x, it's the yz stress.
- **Strength** is cohesion + friction × normal stress. Antiplane slip doesn't change the normal stress, so a patch's strength stays as it was. A sliding patch ends at its strength, and a stuck one at or below it, to within 1 Pa. Imposed patches ignore their strength.
- **The map's Coulomb change** is the change in shear stress on planes parallel to the imposed segment, in the sense of its slip. It includes the slip that was triggered. For a fault at another angle, read `shear_change_mpa` in patches.csv.

## Are the patches short enough?
The error in slip shrinks with the patch length, so keep patches shorter than the gap between faults. The command gives two warnings to help with that.

**A fault's patches are too coarse** if another segment, or the surface, comes close to one of them for its length. They're also too coarse if the fault's trace ends on the imposed stretch, not at an end of that stretch, but nearer to one than the length of its own patch there. Such patches can move a wedge the wrong way.

**A fault's slip hasn't settled** if it changes when the command solves the model again with half of `patch_length_km`. That second answer is never written, and `--max-patches` doesn't apply to it. A fault's total is the sum of |slip| × length over its patches that aren't imposed. The fault gets a warning, with both totals, if they differ by more than 10% of the larger, and also by more than 1% of the larger of the two answers' sums over all faults. Shorten `patch_length_km` until the warning goes.

If more than 1,000 patches slide in the first answer, there's no second. Then, or if the second finds no equilibrium, a warning says that the resolution is unchecked.

With `event_only`, the totals are the event's, and each patch length has its own resting state. The resolution is also unchecked if more than 1,000 patches slide in the first resting state, or if the second has no equilibrium. The resting state's count isn't added to the event's.

## Where traces meet
A trace whose last point is its first is a ring, which has no ends.

Points are rounded to the millimeter. An end that's then within 2 mm of another segment, short of it or past it, is joined to it, as if both traces listed the junction. Segments keep their numbers, and an imposed one slips along its whole length. If a listed point is within 2 mm, that's the junction, and of two ends the one listed later moves. So a ring that misses closing by 1 mm is a ring. A wider gap stays a gap. Crossings are judged exactly, on the rounded and joined points.

A stretch that's traced twice overlaps, even if rounding leaves the copies slightly apart. Two segments, of two traces or one, overlap if two of their four ends, more than 1 m apart, are each within 2 mm of the other segment. That's judged on the listed points, once they're rounded, and exactly 2 mm counts as within.

## Known limits
### An answer can be poor
- A peak slip can be a quarter too low with no warning. The section example gives Splay a peak of 0.169 m, and patches of 5 m give it 0.226 m.
- Where the patches around a wedge are warned of as coarse or unsettled, its slip can be many times too large, so shorten them before using the answer.
- Patches that are much longer than the gap between faults, or a branch sharper than about 10°, may give a warning, exit code 4, or a poor answer with neither. Shorter patches are the remedy, though a branch sharper than 6° keeps its warning. A trace's mirror image counts as a neighbor, so the same goes for a barely buried tip, or a dip of half those angles.
- Weak faults around a block or a wedge need short patches. So may a junction on the imposed stretch, even if it's too far in to be warned of.
- Slip that hasn't settled can go without a warning, since the comparison of two answers misses these cases:
  - A segment, or a stretch between junctions, is already no longer than half a patch, so it's one patch in both answers. For a trace with closely spaced points, make the patches shorter than that spacing.
  - The slip changes by under 10% at each halving, but goes on changing.
  - A fault's change is small beside the slip on all the others.
  - The slip moves along a fault, or changes its sign or its peak, while the total stays the same.
  - A stretch should slide, but is too short for the patches of either answer.
- `event_only` doesn't say when it differs from subtracting.
- A copy of a trace whose points are 1 m apart or less can escape the overlap rule, which judges a pair of segments at a time.

### A valid model may get no answer
- Exit code 4 means only that the search found no equilibrium, and there may still be one. A splay sharper than about 16° that ends just inside the imposed stretch can get it at some patch lengths, even short ones.

### The output can mislead
- A zoomed map can lose a fault's name.
- Old surface files stay in the folder after a run without `surface`, and two runs at once can mix their files. Give each run a folder of its own.
- If the summary can't be written, the exit code is 101.

### A large model is slow
- Time grows as the cube of the number of sliding patches. On four cores, 1,800 take a quarter of a second, and 11,000 take a minute and 1 GB.
- Weak faults that slide all around a block are slower, at up to 20 seconds for 2,000. So are faults around a wedge: the section example takes most of a minute when it's cut so finely that 8,500 slide.
- The second answer can take eight times as long as the first. `event_only` leaves twice as much to solve, so a run takes two or three times as long, if about as many patches slide in the resting state as in the event.
- The map's memory and files grow as the square of its `points`, to about 500 MB and 300 MB for a square map of 2,001.

## How sure it is
The program is written in Stet, whose compiler proves claims about the code for every input. The proofs are about the patches as they're cut. They don't say that the patches are short enough or that a valid model gets an answer, and they take the elastic formulas on trust.

### What is proved
These hold for any run that gives results.
- **The model** has every fault and every point that the decoded JSON lists, to the nearest millimeter, and each fault's friction, cohesion, normal stress and rate. Slip is imposed on the fault and segment that it names.
- **Joining** moves no trace by more than 2 mm. Each end stays within 2 mm of its rounded point, the other points don't move, and a segment only bends through points that are within 2 mm of it. Each piece keeps its segment's number.
- **Crossings.** The check for crossings sees every segment of every trace, once the ends are joined. It refuses the traces exactly when some spot is passed through twice, by two traces or by one, whether that's inside a segment or at a listed point. Ending at a spot isn't passing through it.
- **The surface.** Each joined trace is below it, but for ends that may lie on it, and no map point is above it. No slip changes the yz stress on it, wherever the formulas give a number, and the background has none. A model without `surface` has no rates, and is solved with no surface.
- **Patches.** Each belongs to a segment of a trace, and no segment is left without one.
- **Stresses.** Each patch's final stress is its initial stress, plus the change from every slip that's reported. The initial stress is the background's at its center's depth, or with `event_only`, the resting state's.
- **The event.** A resting state is used with `event_only`, and never without it. It has the same patches, with the imposed ones held at zero slip, and its stresses are the background's plus the change from its own slips. With `event_only` and a `slip_m` of 0, no patch slips, and so no stress changes.
- **patches.csv** reads back as one row for each patch, with its own fault, segment, center, label, slip, initial and final stresses, their difference, and strength. The label is one of three, and a stuck patch's slip is written as `0`.
- **stress_map.csv** reads back as one row for each point of the grid, with its own coordinates. A point is blank exactly when it's nearer to an end of any patch than a quarter of that patch's length, as worked out in floating point. Any other has the xz and yz change from all of the reported slips.
- **surface.csv** reads back as `map.points` rows with no station, and then one for each station, with its name and x, in the model's order. A row is blank by the map's rule. Any other has the displacement from all of the reported slips, and from the sliding ones alone.
- **The pictures and the summary** are made from that same map and those same displacements, and from each fault's own patches, each once and in order.

These hold for every run.
- Nothing is written until the model has been accepted and solved. All that's saved is those results, and a run that succeeds has saved all four, or all six with `surface`.
- No model is solved or mapped if its `points` is above `--max-map-points`.
- No traces are joined, or checked for overlaps or crossings, if they list more segments than the limit on patches.
- The check of resolution can't refuse a model or leave it unsolved, and the files and the summary are made from the first answer.

### What is checked on every run
The command checks its own answer against the friction law, and it's proved that no results can skip that check. The patches of the named fault and segment are labeled imposed and have the given slip, and no others are. No other patch is above its own fault's strength at its center's depth. Each sliding patch is at that strength, and has slipped the way that it's pushed. Stresses are compared to within 1 Pa. The same goes for a resting state.

### What is only tested
The proofs take the first three of these on trust.
- **The patches.** Tests check where each patch lies and which way it faces, and that the patches cover each segment just once and are no longer than `patch_length_km`.
- **The elastic formulas.** The stresses and their units are compared with the gradient of the displacement, and the ground's displacement with the closed form for a vertical fault.
- **Numbers.** Tests check that a number which is written as digits reads back exactly.
- **Reading a model.** Tests check the decoding of the JSON, the limits on numbers, and that a valid model is accepted. They check which ends are joined and where, and that a stretch which is traced twice within 2 mm is refused, at random slants and in any order.
- **Finding an answer.** Tests check that a valid model gets one, with no panic. The solver is compared with closed forms for a crack, for one that breaks the surface and for slip that spreads along a fault. It's also compared with a slow model on random faults, with and without a surface, and on splays that end near an end of the imposed segment.
- **What the friction law can't see.** Tests check how far a block or a wedge moves when faults slide all around it, which changes no stress. They also check that a patch which needs no slip is labeled stuck, even at its strength.
- **The event.** Tests on random faults check that `event_only` gives the difference of two runs wherever that obeys friction, that it changes nothing if no fault is overloaded, and that the ground is still after a slip of 0.
- **The rest of the tables.** Tests check the columns for a patch's length and its distance along the trace, and the value of the Coulomb change. They check the range and spacing of the map and of the ground's profile, and that the map has no more than `points` along either side.
- **What you're shown.** Tests check the pictures, the summary, the messages, the warnings and the exit codes. The faults that are called unsettled are compared with two runs of random faults, one with half the patch length.
- **Saving.** Tests check that each result goes to its own name in your folder, and that none overwrites the model. They check that each file is the old one or the new one, and whole, after a kill, a power loss or a failing disk.
- **Speed.** A script times `event_only` and a slip of 0 against a plain run, and the refusal of 200,000 points.

## Working on the code
`stet prove --thorough` proves the claims, and `stet test --thorough --scripts` runs all of the tests. [NOTES.md](NOTES.md) has the rules that a change must keep.

Start with src/study.stet, which is one whole run. Only src/main.stet touches files.

| Job | Modules in src/ |
|-|-|
| Reading a model | `model`, `tracing`, `junctions`, `route`, `network`, `surface`, `geometry` |
| Setting the problem | `patches`, `patch_limit`, `problems`, `elastic`, `friction`, `vector` |
| Solving it | `solution`, `equilibrium`, `guessing`, `blocks`, `subsystem`, `linear` |
| Working out the results | `grouping`, `stress_map`, `ground`, `axes`, `blanking`, `imposed_stretch`, `warnings`, `resolution` |
| Writing them | `tables`, `svg` and the three `_picture` modules |

A module's tests are beside it, and those of the whole command are in src/command/. They write their models with src/sketches.tests, and some of them start from the files in examples/.

The scripts in test/ run the built program on large models. run.py and section.py recompute its stresses and displacements with the separate formulas in formulas.py, and check its pictures against its tables. event.py checks `event_only` against subtracting, and speed.py checks the times.
