#!/usr/bin/env python3
"""Runs the built program, $PROGRAM, and checks its tables against formulas.py, and its pictures against its tables."""
import itertools
import math

import program
from formulas import check_patch, check_point, position, with_ends
from program import corners, shapes

FAULTS = {
    "本震 <A&B>": ([[-22, -2], [-8, 0], [6, 0], [14, 0]], 0.6),
    "stepover": ([[12, 3], [22, 4], [32, 7]], 0.56),
    "splay": ([[17, -6], [6, 0]], 0.55),
    "shadowed": ([[-8, 7], [3, 8]], 0.56),
}
PENS = {"#f0b400": "imposed", "#00a067": "sliding", "#222222": "stuck"}


def model_for(patch_length_km, points):
    return {
        "shear_modulus_gpa": 32,
        "patch_length_km": patch_length_km,
        "background": {"shear_xz_mpa": 0.5, "shear_yz_mpa": 11, "normal_mpa": 20},
        "faults": [{"name": name, "trace_km": trace, "friction": friction} for name, (trace, friction) in FAULTS.items()],
        "imposed": {"fault": "本震 <A&B>", "segment": 2, "slip_m": 1.5},
        "map": {"x_km": [-10, 20], "y_km": [-5, 5], "points": points},
    }


def run_and_check(model, stderr="", patch_stride=1, point_stride=1):
    """Returns the rows of the patches and of the map."""
    warnings = program.run(model)
    assert warnings == stderr, warnings
    for picture in ["slip_profiles.svg", "stress_map.svg"]:
        assert set(FAULTS) <= set(program.labels(picture)), picture

    patches = [with_ends(patch, model) for patch in program.table("patches.csv")]
    points = program.table("stress_map.csv")
    for patch in patches[::patch_stride]:
        check_patch(patch, patches, model)
    for point in points[::point_stride]:
        check_point(point, patches, model)
        assert point["coulomb_change_mpa"] == point["shear_yz_change_mpa"], point  # The imposed segment runs along x.
    return patches, points


def state_lines(lines):
    """Returns each line that's drawn in a state's pen, but for the three in the key."""
    return [(PENS[line.get("stroke")], corners(line)) for line in lines if line.get("stroke") in PENS][3:]


def runs_of(patches):
    return [list(run) for _, run in itertools.groupby(patches, lambda p: (p["fault"], p["state"]))]


def map_pixel(z):
    """The map is 30 km and 720 pixels wide, and its top left corner is (-10, 5)."""
    return complex(80, 90) + 24 * (z - complex(-10, 5)).conjugate()


def check_map_picture(patches, points):
    """Blank points show the white page, the rest have their sign's color, and each patch has its state's pen."""
    assert shapes("stress_map.svg", "rect")[0].get("fill") == "#ffffff"
    cells = [
        ([float(cell.get(name)) for name in ["x", "y", "width", "height"]], cell.get("fill"))
        for cell in shapes("stress_map.svg", "g[@shape-rendering]/{*}rect")
    ]
    for point in points:
        at = map_pixel(position(point))
        fills = [fill for (x, y, width, height), fill in cells if x < at.real < x + width and y < at.imag < y + height]
        if point["coulomb_change_mpa"] == "":
            assert fills == [], point
            continue
        assert len(fills) == 1 and fills[0] != "#ffffff", point
        change = float(point["coulomb_change_mpa"])
        red, _, blue = bytes.fromhex(fills[0][1:])
        assert abs(change) < 0.1 or (red - blue) * math.copysign(1, change) > 20, point

    drawn = state_lines(shapes("stress_map.svg", "polyline"))
    for (state, line), run in zip(drawn, runs_of(patches), strict=True):
        assert state == run[0]["state"], run[0]
        ends = [run[0]["ends"][0]] + [patch["ends"][1] for patch in run]
        assert all(abs(corner - map_pixel(end)) < 0.01 for corner, end in zip(line, ends, strict=True)), run[0]


def check_profiles(patches):
    """Each patch is one step, in its state's pen, inside its fault's frame, as far from the zero line as it slipped."""
    lines = shapes("slip_profiles.svg", "polyline")
    steps = [(state, line[at], line[at + 1]) for state, line in state_lines(lines) for at in range(0, len(line), 2)]
    zero_lines = [corners(line)[0].imag for line in lines if line.get("stroke") == "#cccccc"]
    frames = shapes("slip_profiles.svg", "rect[@fill='none']")
    for name, zero, frame in zip(FAULTS, zero_lines, frames, strict=True):
        own = [(patch, step) for patch, step in zip(patches, steps, strict=True) if patch["fault"] == name]
        left, top, width, height = (float(frame.get(side)) for side in ["x", "y", "width", "height"])
        per_km = width / sum(float(patch["length_km"]) for patch, _ in own)
        peak_m, peak_step = max(((float(patch["slip_m"]), step) for patch, step in own), key=lambda pair: abs(pair[0]))
        per_m = (zero - peak_step[1].imag) / peak_m if peak_m else 1
        assert per_m > 0, name
        for patch, (state, start, end) in own:
            center = complex(left + per_km * float(patch["along_km"]), zero - per_m * float(patch["slip_m"]))
            assert state == patch["state"] and abs((start + end) / 2 - center) < 0.03, patch
            assert top < start.imag == end.imag < top + height, patch


def potency(patches, fault):
    return sum(float(p["slip_m"]) * float(p["length_km"]) for p in patches if p["fault"] == fault)


coarse, points = run_and_check(model_for(0.27, 61))
assert {patch["state"] for patch in coarse} == {"imposed", "stuck", "sliding"}
assert any(point["coulomb_change_mpa"] == "" for point in points)
check_map_picture(coarse, points)
check_profiles(coarse)

# A large model, of which a sample is checked. Shorter patches should change the answer only a little.
unchecked = "faultslip: warning: the resolution is unchecked, since more than 1,000 patches slide\n"
fine, points = run_and_check(model_for(0.015, 601), unchecked, patch_stride=29, point_stride=997)
assert len(fine) > 5000 and len(points) == 601 * 201
for fault in FAULTS:
    assert math.isclose(potency(coarse, fault), potency(fine, fault), rel_tol=0.05), fault
assert potency(fine, "stepover") > 0 > potency(fine, "splay") and potency(fine, "shadowed") == 0

# The most map points that are allowed by default.
assert program.run(model_for(0.27, 2001)) == ""
with open("out/stress_map.csv", "rb") as file:
    assert sum(1 for _ in file) == 1 + 2001 * 668
