#!/usr/bin/env python3
"""Runs the built program, $PROGRAM, and checks its files against formulas that share no code with it."""
import csv
import itertools
import json
import math
import os
import subprocess
import xml.etree.ElementTree

MODULUS_GPA = 32
BACKGROUND = complex(11, 0.5)  # yz + i xz, in MPa.
FAULTS = {
    "本震 <A&B>": ([[-22, -2], [-8, 0], [6, 0], [14, 0]], 0.6),
    "stepover": ([[12, 3], [22, 4], [32, 7]], 0.56),
    "splay": ([[17, -6], [6, 0]], 0.55),
    "shadowed": ([[-8, 7], [3, 8]], 0.56),
}
PENS = {"#f0b400": "imposed", "#00a067": "sliding", "#222222": "stuck"}


def solve(patch_length_km, points, stderr=b""):
    model = {
        "shear_modulus_gpa": MODULUS_GPA,
        "patch_length_km": patch_length_km,
        "background": {"shear_xz_mpa": BACKGROUND.imag, "shear_yz_mpa": BACKGROUND.real, "normal_mpa": 20},
        "faults": [{"name": name, "trace_km": trace, "friction": friction} for name, (trace, friction) in FAULTS.items()],
        "imposed": {"fault": "本震 <A&B>", "segment": 2, "slip_m": 1.5},
        "map": {"x_km": [-10, 20], "y_km": [-5, 5], "points": points},
    }
    with open("model.json", "w") as file:
        json.dump(model, file)
    ran = subprocess.run([os.environ["PROGRAM"], "model.json", "out"], capture_output=True)
    assert (ran.returncode, ran.stderr) == (0, stderr), ran


def run(patch_length_km, points, stderr=b""):
    solve(patch_length_km, points, stderr)
    for picture in ["slip_profiles.svg", "stress_map.svg"]:
        labels = [element.text for element in xml.etree.ElementTree.parse("out/" + picture).iter()]
        assert all(name in labels for name in FAULTS), picture

    patches = read("patches.csv")
    for patch in patches:
        trace = FAULTS[patch["fault"]][0]
        segment = int(patch["segment"])
        along = complex(*trace[segment]) - complex(*trace[segment - 1])
        patch["strike"] = along / abs(along)
        half = patch["strike"] * float(patch["length_km"]) / 2
        patch["ends"] = (position(patch) - half, position(patch) + half)
    return patches, read("stress_map.csv")


def read(name):
    with open("out/" + name, encoding="utf-8", newline="") as file:
        return list(csv.DictReader(file))


def position(row):
    return complex(float(row["x_km"]), float(row["y_km"]))


def stress_change(patches, z):
    total = sum(float(p["slip_m"]) * (1 / (z - p["ends"][1]) - 1 / (z - p["ends"][0])) for p in patches)
    return MODULUS_GPA / math.tau * total


def check_patch(patch, patches):
    shear = ((BACKGROUND + stress_change(patches, position(patch))) * patch["strike"]).real
    strength = 20 * FAULTS[patch["fault"]][1]
    slip = float(patch["slip_m"])
    assert abs(shear - float(patch["final_shear_mpa"])) < 1e-7, patch
    if (patch["fault"], patch["segment"]) == ("本震 <A&B>", "2"):
        assert (patch["state"], slip) == ("imposed", 1.5), patch
    elif patch["state"] == "stuck":
        assert patch["slip_m"] == "0" and abs(shear) <= strength + 1e-6, patch
    else:
        assert patch["state"] == "sliding" and slip != 0, patch
        assert abs(shear - math.copysign(strength, slip)) <= 1e-6, patch


def check_point(point, patches):
    z = position(point)
    if any(abs(z - end) < float(p["length_km"]) / 4 for p in patches for end in p["ends"]):
        assert list(point.values())[2:] == ["", "", ""], point
    else:
        found = complex(float(point["shear_yz_change_mpa"]), float(point["shear_xz_change_mpa"]))
        assert abs(found - stress_change(patches, z)) < 1e-7, point
        assert float(point["coulomb_change_mpa"]) == found.real, point  # The imposed segment runs along x.


def shapes(picture, tag):
    return list(xml.etree.ElementTree.parse("out/" + picture).iterfind(".//{*}" + tag))


def corners(line):
    return [complex(*map(float, pair.split(","))) for pair in line.get("points").split()]


def state_lines(lines):
    """Returns each line that's drawn in a state's pen, but for the three in the key."""
    return [(PENS[line.get("stroke")], corners(line)) for line in lines if line.get("stroke") in PENS][3:]


def runs_of(patches):
    return [list(run) for _, run in itertools.groupby(patches, lambda p: (p["fault"], p["state"]))]


def map_pixel(z):
    """The map is 30 km and 720 pixels wide, and its top left corner is (-10, 5)."""
    return complex(80, 90) + 24 * (z - complex(-10, 5)).conjugate()


def check_map_picture(patches, points):
    """Blank points show the white page, the rest have their sign's color, and each patch has its state's pen."""
    assert shapes("stress_map.svg", "rect")[0].get("fill") == "#ffffff"
    cells = [
        ([float(cell.get(name)) for name in ["x", "y", "width", "height"]], cell.get("fill"))
        for cell in shapes("stress_map.svg", "g[@shape-rendering]/{*}rect")
    ]
    for point in points:
        at = map_pixel(position(point))
        fills = [fill for (x, y, width, height), fill in cells if x < at.real < x + width and y < at.imag < y + height]
        if point["coulomb_change_mpa"] == "":
            assert fills == [], point
            continue
        assert len(fills) == 1 and fills[0] != "#ffffff", point
        change = float(point["coulomb_change_mpa"])
        red, _, blue = bytes.fromhex(fills[0][1:])
        assert abs(change) < 0.1 or (red - blue) * math.copysign(1, change) > 20, point

    drawn = state_lines(shapes("stress_map.svg", "polyline"))
    for (state, line), run in zip(drawn, runs_of(patches), strict=True):
        assert state == run[0]["state"], run[0]
        ends = [run[0]["ends"][0]] + [patch["ends"][1] for patch in run]
        assert all(abs(corner - map_pixel(end)) < 0.01 for corner, end in zip(line, ends, strict=True)), run[0]


def check_profiles(patches):
    """Each patch is one step, in its state's pen, inside its fault's frame, as far from the zero line as it slipped."""
    lines = shapes("slip_profiles.svg", "polyline")
    steps = [(state, line[at], line[at + 1]) for state, line in state_lines(lines) for at in range(0, len(line), 2)]
    zero_lines = [corners(line)[0].imag for line in lines if line.get("stroke") == "#cccccc"]
    frames = shapes("slip_profiles.svg", "rect[@fill='none']")
    for name, zero, frame in zip(FAULTS, zero_lines, frames, strict=True):
        own = [(patch, step) for patch, step in zip(patches, steps, strict=True) if patch["fault"] == name]
        left, top, width, height = (float(frame.get(side)) for side in ["x", "y", "width", "height"])
        per_km = width / sum(float(patch["length_km"]) for patch, _ in own)
        peak_m, peak_step = max(((float(patch["slip_m"]), step) for patch, step in own), key=lambda pair: abs(pair[0]))
        per_m = (zero - peak_step[1].imag) / peak_m if peak_m else 1
        assert per_m > 0, name
        for patch, (state, start, end) in own:
            center = complex(left + per_km * float(patch["along_km"]), zero - per_m * float(patch["slip_m"]))
            assert state == patch["state"] and abs((start + end) / 2 - center) < 0.03, patch
            assert top < start.imag == end.imag < top + height, patch


def potency(patches, fault):
    return sum(float(p["slip_m"]) * float(p["length_km"]) for p in patches if p["fault"] == fault)


coarse, points = run(0.27, 61)
assert {patch["state"] for patch in coarse} == {"imposed", "stuck", "sliding"}
assert any(point["coulomb_change_mpa"] == "" for point in points)
for patch in coarse:
    check_patch(patch, coarse)
for point in points:
    check_point(point, coarse)
check_map_picture(coarse, points)
check_profiles(coarse)

# A large model, of which a sample is checked. Shorter patches should change the answer only a little.
fine, points = run(0.015, 601, b"faultslip: warning: the resolution is unchecked, since more than 1,000 patches slide\n")
assert len(fine) > 5000 and len(points) == 601 * 201
for patch in fine[::29]:
    check_patch(patch, fine)
for point in points[::997]:
    check_point(point, fine)
for fault in FAULTS:
    assert math.isclose(potency(coarse, fault), potency(fine, fault), rel_tol=0.05), fault
assert potency(fine, "stepover") > 0 > potency(fine, "splay") and potency(fine, "shadowed") == 0

# The most map points that are allowed by default.
solve(0.27, 2001)
with open("out/stress_map.csv", "rb") as file:
    assert sum(1 for _ in file) == 1 + 2001 * 668
