# faultslip

Solves which patches of neighboring faults stick or slide after an imposed slip, and how the stress is redistributed. The model is two-dimensional: traces lie in the x-y plane, and slip is out of that plane (antiplane shear). The plane may be [a vertical section](#a-vertical-section), under the ground surface.

    stet build
    tmp/main examples/stepover.json tmp/results

That prints a summary:

    fault     imposed  sliding  stuck  peak slip (m)
    Main           56       57     32              1
    Stepover        0       35     48        0.02761
    Splay           0       16     35         0.2603
    Shadowed        0        0     45              0

It also writes four files in the folder, replacing any from an earlier run:

| File | Contents |
|-|-|
| patches.csv | A row for each patch: its center, length, state, slip, shear stress before and after, and strength |
| slip_profiles.svg | Slip along each fault |
| stress_map.csv | A row for each map point: the change in the xz and yz shear stresses, and in Coulomb stress |
| stress_map.svg | The Coulomb stress change, with the faults on top |

A map point that's nearer to a patch's end than a quarter of that patch's length is blank. Its stress cells are empty, and it's white in the picture.

The exit code is 1 for a refused model, 2 for a wrong command line or an unreadable file, 3 if the results couldn't be written, and 4 if no stable equilibrium was found. Warnings go to standard error.

## The model
A model is a JSON file such as [examples/stepover.json](examples/stepover.json). Unknown fields are refused.

| Field | Meaning |
|-|-|
| `shear_modulus_gpa` | 30 if it's left out |
| `patch_length_km` | The greatest length of a patch. Each segment is divided evenly, between any junctions on it |
| `background` | `shear_xz_mpa`, `shear_yz_mpa` and `normal_mpa`, the effective normal stress, with compression positive. With `surface`, also `shear_xz_mpa_per_km` and `normal_mpa_per_km` (0) |
| `faults` | Each has a `name`, a `trace_km` of two or more `[x, y]` points, and a `friction`. It may have a `cohesion_mpa`, and a `normal_mpa` or `normal_mpa_per_km` of its own |
| `imposed` | A `fault` by name, a uniform `slip_m`, and a `segment`. Segment 1 joins the trace's first two points. Leave it out to slip the whole trace |
| `map` | Optional, as are its fields: `x_km` and `y_km` as `[low, high]`, and `points`, the number along the longer side (201) |
| `surface` | Optional, as are its fields: `x_km`, the range of the ground's profile, and `stations`, each with a `name` and an `x_km` |
| `event_only` | `true` to [show only what the event adds](#only-what-the-event-adds). It's `false` if it's left out |

Traces that cross or overlap are refused, but one may end on another, or on itself. A trace whose last point is its first is a ring, which has no ends.

Points are rounded to the millimeter. An end that's then within 2 mm of another segment, short of it or past it, is joined to it, as if both traces listed the junction. Segments keep their numbers, and an imposed one slips along its whole length. If a listed point is within 2 mm, that's the junction, and of two ends the one listed later moves. So a ring that misses closing by 1 mm is a ring. A wider gap stays a gap.

A stretch that's traced twice overlaps, even if rounding leaves the copies slightly apart. Two segments, of two traces or one, overlap if two of their four ends, more than 1 m apart, are each within 2 mm of the other segment. That's judged on the listed points, once they're rounded, and exactly 2 mm counts as within.

## A vertical section
A `surface` object, even `{}`, makes y = 0 a free surface with rock below it. Depth is −y. In [examples/section.json](examples/section.json), a strike-slip fault slips from 4 km deep to 12, and a weaker splay cuts off a wedge above that:

    {
      "patch_length_km": 0.25,
      "background": {
        "shear_xz_mpa": 1, "shear_xz_mpa_per_km": 5.8, "shear_yz_mpa": 0,
        "normal_mpa": 2, "normal_mpa_per_km": 10
      },
      "faults": [
        { "name": "Main", "trace_km": [[0, 0], [0, -4], [0, -12], [0, -20]], "friction": 0.6 },
        { "name": "Splay", "trace_km": [[3, 0], [0, -4]], "friction": 0.6, "normal_mpa_per_km": 8 }
      ],
      "imposed": { "fault": "Main", "segment": 2, "slip_m": 1.5 },
      "map": { "x_km": [-15, 15] },
      "surface": {
        "x_km": [-30, 30],
        "stations": [
          { "name": "West", "x_km": -8 },
          { "name": "Wedge", "x_km": 1.5 },
          { "name": "East", "x_km": 8 }
        ]
      }
    }

`tmp/main examples/section.json tmp/results` prints the stations after the faults:

    fault  imposed  sliding  stuck  peak slip (m)
    Main        32       32     16            1.5
    Splay        0       10     10         0.1692

    station  displacement (m)  from sliding (m)
    West              -0.4285           -0.1806
    Wedge              0.5192            0.4073
    East               0.4261            0.1782

Displacement is toward +z, and is zero far away. The second number is the part of it that's due to sliding patches. There are two more files, which a model without `surface` neither writes nor removes:

| File | Contents |
|-|-|
| surface.csv | Both displacements at `map.points` evenly spaced points, with `station` empty, and then at each station |
| surface.svg | Both curves, and the stations in range. The curves break at blank points, and where a trace reaches the surface |

- **Depth.** Each stress at a patch is its given value, plus its rate times the depth of the patch's center. A fault's own `normal_mpa` replaces only the background's value, and its own `normal_mpa_per_km` only the rate. Without `surface`, any rate is refused.
- **Traces** may touch the surface only with their ends, once they're rounded and joined. A buried tip isn't joined to the surface, however near, so give it y = 0 if it's meant to break the ground.
- `shear_yz_mpa` must be 0, and `map.y_km` can't go above 0, which is the default map's top.
- **The profile** goes beyond the faults on each side by three times their greatest depth, unless you give `surface.x_km`. A station may be outside it. A point or a station is blank just where a map point would be.

## Only what the event adds
A fault that the background alone overloads slides with no event at all, and that slip is mixed into the results, with a warning. `"event_only": true` leaves it out, with or without `surface`.

The command first finds the **resting state**, which is the answer for the same model with `slip_m` 0. It stands for the faults just before the event, so the event starts from its stresses. If it has no equilibrium, the exit code is 4.

- Every slip, stress change and displacement is what the event adds, in the summary and in all of the files. Their names and columns are the same.
- `initial_shear_mpa` is the patch's stress in the resting state. A patch is sliding only if it slides in the event.
- There's no warning that the background is above a fault's strength. If it overloads no fault at either patch length, the field changes nothing.
- There's twice as much to solve, so a run takes two or three times as long, if about as many patches slide in each.

The results are what you'd get by subtracting the run with `slip_m` 0, **unless the event unloads a patch that slid in the resting state.** Subtracting would have that patch slip backward, though nothing pushes it back. Here friction holds it, and its stress drops. Its neighbors' slips, the map and the ground then differ from subtracting too.

## The physics
- The solid is uniform and elastic. It's a half-space if the model has a `surface`, and otherwise unbounded. A patch has uniform slip, so it acts as a pair of screw dislocations, and its stress is taken at its center. A surface adds their mirror images, which are never shown or counted as patches.
- **Signs.** Looking along a trace from its first point, slip is positive if the left side moves toward +z relative to the right. A patch's shear stress is positive if it drives positive slip. So on a trace drawn toward +x, it's the yz stress.
- **Strength** is cohesion + friction × normal stress. Antiplane slip doesn't change the normal stress, so a patch's strength stays as it was. A sliding patch ends at its strength, and a stuck one at or below it, to within 1 Pa. Imposed patches ignore their strength.
- **The map's Coulomb change** is the change in shear stress on planes parallel to the imposed segment, in the sense of its slip. It includes the slip that was triggered. For a fault at another angle, read `shear_change_mpa` in patches.csv.
- **Resolution.** The error in slip shrinks with the patch length, and the command [checks whether it has settled](#has-the-answer-settled). Keep patches shorter than the gap between faults. Where they're much longer, or at a branch sharper than about 10°, you may get a warning, exit code 4, or a poor answer with neither. Shorter patches are the remedy, though a branch sharper than 6° keeps its warning. A trace's mirror image counts as a neighbor, so the same goes for a barely buried tip, or a dip of half those angles. Weak faults around a block or a wedge need short patches too, and so may a splay sharper than about 16° that ends just inside the imposed stretch.
- **A junction near the rupture's end.** A fault gets the warning of coarse patches if its trace ends on the imposed stretch, not at an end of that stretch, but nearer to one than the length of its own patch there. Such patches can move a wedge the wrong way. A junction further in gets no such warning, but can still need shorter patches.

Time grows as the cube of the number of sliding patches. On four cores, 1,800 take a quarter of a second, and 11,000 take a minute and 1 GB. Weak faults that slide all around a block are slower, at up to 20 seconds for 2,000. So are faults around a wedge: the section above takes most of a minute when it's cut so finely that 8,500 slide. In case the patch length is a typo, a model of more than 20,000 patches is refused unless you raise `--max-patches`. Each segment needs a patch, so a model that lists more segments than that is refused at once.

The map's memory and files grow as the square of its `points`, to about 500 MB and 300 MB for a square map of 2,001. So a model whose `points`, given or default, is above 2,001 is refused before it's solved. `--max-map-points N` sets another limit, of at least 2.

## Has the answer settled?
The command also solves the model with half of `patch_length_km`. That second answer is never written, and `--max-patches` doesn't apply to it. It can take eight times as long as the first.

A fault's total is the sum of |slip| × length over its patches that aren't imposed. The fault gets a warning, with both totals, if they differ by more than 10% of the larger, and also by more than 1% of the larger of the two answers' sums over all faults. Shorten `patch_length_km` until the warning goes.

If more than 1,000 patches slide in the first answer, there's no second. Then, or if the second finds no equilibrium, a warning says that the resolution is unchecked.

With `event_only`, the totals are the event's, and each patch length has its own resting state. The resolution is also unchecked if more than 1,000 patches slide in the first resting state, or if the second has no equilibrium.

No warning doesn't mean that the answer is right. The check can miss:
- Segments, or stretches between junctions, that are already no longer than half a patch. They're one patch in both answers. So for a trace with closely spaced points, make the patches shorter than that spacing.
- Slip that changes by under 10% at each halving, but goes on changing. The second answer may itself be far from settled.
- A fault whose change is small beside the slip on all the others.
- Slip that moves along a fault, or changes its sign or its peak, while the total stays the same.
- A stretch that should slide, but is too short for the patches of either answer.

## Known limits
- A peak slip can be a quarter too low with no warning, as on the section example's Splay.
- Where the patches around a wedge are warned of as coarse or unsettled, its slip can be many times too large, so shorten them before using the answer.
- `event_only` doesn't say when it differs from subtracting.
- A copy of a trace whose points are 1 m apart or less can escape the overlap rule.
- A zoomed map can lose a fault's name.
- Old surface files stay in the folder, and two runs at once can mix their files.
- If the summary can't be written, the exit code is 101.

## How sure it is
The proofs are about the patches as they're cut. They don't say that the patches are [short enough](#has-the-answer-settled), or that a valid model gets an answer. Exit code 4 means only that the search found no equilibrium, and there may still be one.

They also take three things on trust, which are only tested: where each patch lies and which way it faces, the formulas for the stress and displacement that its slip causes, and how a number is written as digits.

**Proved,** for any run that gives results
- **The model** has every fault and every point that the decoded JSON lists, to the nearest millimeter, and each fault's friction, cohesion, normal stress and rate. Slip is imposed on the fault and segment that it names. Decoding the JSON is only tested.
- **Joining** moves no trace by more than 2 mm. Each end stays within 2 mm of its rounded point, the other points don't move, and a segment only bends through points that are within 2 mm of it. Each piece keeps its segment's number. Which ends are joined, and where, is only tested.
- **Crossings.** The check for crossings sees every segment of every trace, once the ends are joined. It refuses the traces exactly when some spot is passed through twice, by two traces or by one, whether that's inside a segment or at a listed point. Ending at a spot isn't passing through it.
- **The surface.** Each joined trace is below it, but for ends that may lie on it, and no map point is above it. No slip changes the yz stress on it, wherever the formulas give a number, and the background has none. A model without `surface` has no rates, and is solved with no surface.
- **Patches.** Each belongs to a segment of a trace, and no segment is left without one. That they cover it just once, and are no longer than `patch_length_km`, is only tested.
- **Stresses.** Each patch's final stress is its initial stress, plus the change from every slip that's reported. The initial stress is the background's at its center's depth, or with `event_only`, the resting state's.
- **The event.** A resting state is used with `event_only`, and never without it. It has the same patches, with the imposed ones held at zero slip, and its stresses are the background's plus the change from its own slips. With `event_only` and a `slip_m` of 0, no patch slips, and so no stress changes. That the ground is then still is only tested.
- **patches.csv** reads back as one row for each patch, with its own fault, segment, center, label, slip, initial and final stresses, their difference, and strength. The label is one of three, and a stuck patch's slip is written as `0`. The columns for length and distance along the trace are only tested.
- **stress_map.csv** reads back as one row for each point of the grid, with its own coordinates. A point is blank exactly when it's nearer to an end of any patch than a quarter of that patch's length, as worked out in floating point. Any other has the xz and yz change from all of the reported slips. The grid's range and spacing, and the Coulomb column's value, are only tested.
- **surface.csv** reads back as `map.points` rows with no station, and then one for each station, with its name and x, in the model's order. A row is blank by the map's rule. Any other has the displacement from all of the reported slips, and from the sliding ones alone. The profile's range and spacing are only tested.
- **The pictures and the summary** are made from that same map and those same displacements, and from each fault's own patches, each once and in order. What they show is only tested.

**Proved** of every run
- Nothing is written until the model has been accepted and solved. All that's saved is those results, and a run that succeeds has saved all four, or all six with `surface`. That each goes to its own name in your folder, and that none overwrites the model, is only tested.
- No model is solved or mapped if its `points` is above `--max-map-points`. That the grid has no more than `points` along either side is only tested.
- No traces are joined, or checked for overlaps or crossings, if they list more segments than the limit on patches.
- The check of resolution can't refuse a model or leave it unsolved, and the files and the summary are made from the first answer.

**Checked on every run,** with a proof that no results can skip the check
- The patches of the named fault and segment are labeled imposed and have the given slip, and no others are. No other patch is above its own fault's strength at its center's depth. Each sliding patch is at that strength, and has slipped the way that it's pushed. Stresses are compared to within 1 Pa. The same goes for a resting state.

**Only tested,** besides what's named above
- That a valid model is accepted and gets an answer, with no panic. The solver is tested against closed forms for a crack, for one that breaks the surface and for slip that spreads along a fault, and against a slow model on random faults, with and without a surface, and on splays that end near an end of the imposed segment.
- How far a block or a wedge moves when faults slide all around it. That changes no stress, so the check above can't see it.
- That a stretch which is traced twice within 2 mm is refused, at random slants and in any order.
- That a patch which needs no slip is labeled stuck, even at its strength.
- The elastic formulas and their units, against the gradient of the displacement, and the ground's displacement against the closed form for a vertical fault.
- Which faults are called unsettled, against two runs of random faults, one with half the patch length.
- That `event_only` gives the difference of two runs wherever that obeys friction, and that it changes nothing if no fault is overloaded, both on random faults.
- How long a run takes. test/speed.py times `event_only` and a slip of 0 against a plain run, and the refusal of 200,000 points.
- The limits on numbers, the messages, the warnings and the exit codes.
- That each file is the old one or the new one, and whole, after a kill, a power loss or a failing disk.
- test/run.py recomputes the stresses in the built program's files with formulas of its own, and checks both pictures against the tables. test/section.py recomputes a section's stresses and displacements, and checks surface.svg. test/event.py checks a large section's event against subtracting.
