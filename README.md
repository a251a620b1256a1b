# faultslip

Solves which patches of neighboring faults stick or slide after an imposed slip, and how the stress is redistributed. The model is two-dimensional: traces lie in the x-y plane, and slip is out of that plane (antiplane shear).

    stet build
    tmp/main examples/stepover.json tmp/results

That prints a summary:

    fault     imposed  sliding  stuck  peak slip (m)
    Main           56       57     32              1
    Stepover        0       35     48        0.02761
    Splay           0       16     35         0.2603
    Shadowed        0        0     45              0

It also writes four files in the folder, replacing any from an earlier run:

| File | Contents |
|-|-|
| patches.csv | A row for each patch: its center, length, state, slip, shear stress before and after, and strength |
| slip_profiles.svg | Slip along each fault |
| stress_map.csv | A row for each map point: the change in the xz and yz shear stresses, and in Coulomb stress |
| stress_map.svg | The Coulomb stress change, with the faults on top |

A map point that's nearer to a patch's end than a quarter of that patch's length is blank. Its stress cells are empty, and it's white in the picture.

The exit code is 1 for a refused model, 2 for a wrong command line or an unreadable file, 3 if the results couldn't be written, and 4 if no stable equilibrium was found. Warnings go to standard error.

## The model
A model is a JSON file such as [examples/stepover.json](examples/stepover.json). Unknown fields are refused.

| Field | Meaning |
|-|-|
| `shear_modulus_gpa` | 30 if it's left out |
| `patch_length_km` | The greatest length of a patch. Each segment is divided evenly, between any junctions on it |
| `background` | `shear_xz_mpa`, `shear_yz_mpa` and `normal_mpa`, the effective normal stress, with compression positive |
| `faults` | Each has a `name`, a `trace_km` of two or more `[x, y]` points, and a `friction`. It may have a `cohesion_mpa`, and a `normal_mpa` of its own |
| `imposed` | A `fault` by name, a uniform `slip_m`, and a `segment`. Segment 1 joins the trace's first two points. Leave it out to slip the whole trace |
| `map` | Optional, as are its fields: `x_km` and `y_km` as `[low, high]`, and `points`, the number along the longer side (201) |

Traces that cross or overlap are refused, but one may end on another. For a branch, list the junction as a point of both traces. A trace whose last point is its first is a ring, which has no ends.

## The physics
- The solid is uniform, elastic and unbounded, with no free surface. A patch has uniform slip, so it acts as a pair of screw dislocations, and its stress is taken at its center.
- **Signs.** Looking along a trace from its first point, slip is positive if the left side moves toward +z relative to the right. A patch's shear stress is positive if it drives positive slip. So on a trace drawn toward +x, it's the yz stress.
- **Strength** is cohesion + friction × normal stress. Antiplane slip doesn't change the normal stress, so strength is constant. A sliding patch ends at its strength, and a stuck one at or below it, to within 1 Pa. Imposed patches ignore their strength.
- **The map's Coulomb change** is the change in shear stress on planes parallel to the imposed segment, in the sense of its slip. It includes the slip that was triggered. For a fault at another angle, read `shear_change_mpa` in patches.csv.
- **Resolution.** The error in slip shrinks with the patch length, so halve that to see whether an answer has settled. Keep patches shorter than the gap between faults. Where they're much longer, or at a branch sharper than about 10°, you may get a warning or exit code 4, and shorter patches are the remedy.

Time grows as the cube of the number of sliding patches. On four cores, 1,800 take a quarter of a second, and 11,000 take a minute and 1 GB. In case the patch length is a typo, a model of more than 20,000 patches is refused unless you raise `--max-patches`.

## How sure it is
**Proved**
- A stuck patch's slip is exactly zero. Its label is one of three by construction.
- In an accepted set of traces, no two segments pass through each other or run along each other. Refusing a crossing that falls exactly on a listed point is only tested.
- A map point is blank exactly when its computed distance from a patch's end is under the limit. The distances themselves are only tested.
- Nothing is written until the model has been accepted and solved.

**Checked on every run,** with a proof that the solver can't skip the check
- Each imposed patch has its given slip, and no other is labeled imposed. Each stuck patch is within its strength. Each sliding patch is at its strength, and has slipped the way that it's pushed. The check takes the computed stresses, strengths and choice of imposed patches as given.

**Only tested**
- The elastic formulas and their units, against the gradient of the displacement.
- The solver, against closed forms for a crack and for slip that spreads along a fault, and against a slow model on random faults. That it finds an answer isn't proved.
- Reading the model, dividing the traces, the warnings, and what's in the four files. test/run.py recomputes the stresses in the built program's files with formulas of its own.
