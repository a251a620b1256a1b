#!/usr/bin/env python3
"""Runs the built program, $PROGRAM, on a vertical section, and checks its files against formulas of its own."""
import cmath
import csv
import json
import math
import os
import subprocess
import xml.etree.ElementTree

# Each fault's trace, and the rate of its normal stress. The splay cuts off a wedge.
FAULTS = {
    "main": ([[0, 0], [0, -4], [0, -12], [0, -20]], 10),
    "splay": ([[0, -4], [3.1, 0]], 8),
    "locked": ([[-7.05, 0], [-9, -30]], 20),
}
STATIONS = {"東 <A&B>": 8, "wedge": 1.5, "trace": 0, "remote": -500}
CURVES = {"displacement_m": "#1c5a9e", "from_sliding_m": "#00a067"}


def run(patch_length_km, points):
    model = {
        "patch_length_km": patch_length_km,
        "background": {"shear_xz_mpa": 1, "shear_xz_mpa_per_km": 5.8, "shear_yz_mpa": 0, "normal_mpa": 2},
        "faults": [
            {"name": name, "trace_km": trace, "friction": 0.6, "normal_mpa_per_km": rate}
            for name, (trace, rate) in FAULTS.items()
        ],
        "imposed": {"fault": "main", "segment": 2, "slip_m": 1.5},
        "map": {"x_km": [-20, 20], "y_km": [-1, 0], "points": points},
        "surface": {"x_km": [-20, 20], "stations": [{"name": name, "x_km": x} for name, x in STATIONS.items()]},
    }
    with open("section.json", "w") as file:
        json.dump(model, file)
    subprocess.run([os.environ["PROGRAM"], "section.json", "section"], capture_output=True, check=True)

    patches = read("patches.csv")
    for patch in patches:
        trace, segment = FAULTS[patch["fault"]][0], int(patch["segment"])
        along = complex(*trace[segment]) - complex(*trace[segment - 1])
        patch["strike"] = along / abs(along)
        half = patch["strike"] * float(patch["length_km"]) / 2
        patch["ends"] = (position(patch) - half, position(patch) + half)
    return patches, read("stress_map.csv"), read("surface.csv")


def read(name):
    with open("section/" + name, encoding="utf-8", newline="") as file:
        return list(csv.DictReader(file))


def position(row):
    return complex(float(row["x_km"]), float(row.get("y_km", 0)))


def sources(patches):
    """Each patch, and its image, which runs the other way so that the same side is on its left."""
    for patch in patches:
        start, end = patch["ends"]
        yield float(patch["slip_m"]), start, end
        yield float(patch["slip_m"]), end.conjugate(), start.conjugate()


def stress_change(patches, z):
    """yz + i xz, in MPa."""
    return 30 / math.tau * sum(slip * (1 / (z - end) - 1 / (z - start)) for slip, start, end in sources(patches))


def displacement(patches, z):
    return sum(slip * cmath.phase((end - z) / (start - z)) for slip, start, end in sources(patches)) / math.tau


def is_blank(patches, z):
    return any(abs(z - end) < float(p["length_km"]) / 4 for p in patches for end in p["ends"])


def check_patch(patch, patches):
    depth, slip = -float(patch["y_km"]), float(patch["slip_m"])
    shear = ((1j * (1 + 5.8 * depth) + stress_change(patches, position(patch))) * patch["strike"]).real
    strength = 0.6 * (2 + FAULTS[patch["fault"]][1] * depth)
    assert depth > 0 and abs(shear - float(patch["final_shear_mpa"])) < 1e-7, patch
    if (patch["fault"], patch["segment"]) == ("main", "2"):
        assert (patch["state"], slip) == ("imposed", 1.5), patch
    elif patch["state"] == "stuck":
        assert patch["slip_m"] == "0" and abs(shear) <= strength + 1e-6, patch
    else:
        assert patch["state"] == "sliding" and slip != 0, patch
        assert abs(shear - math.copysign(strength, slip)) <= 1e-6, patch


def check_point(point, patches):
    z = position(point)
    assert z.imag <= 0, point
    if is_blank(patches, z):
        assert list(point.values())[2:] == ["", "", ""], point
    else:
        found = complex(float(point["shear_yz_change_mpa"]), float(point["shear_xz_change_mpa"]))
        assert abs(found - stress_change(patches, z)) < 1e-7, point
        assert z.imag < 0 or point["shear_yz_change_mpa"] == "0", point


def check_reading(reading, patches):
    z = position(reading)
    if is_blank(patches, z):
        assert list(reading.values())[2:] == ["", ""], reading
    else:
        sliding = [patch for patch in patches if patch["state"] == "sliding"]
        assert abs(float(reading["displacement_m"]) - displacement(patches, z)) < 1e-9, reading
        assert abs(float(reading["from_sliding_m"]) - displacement(sliding, z)) < 1e-9, reading


def check_picture(readings):
    """Each curve has a line between each pair of outcrops, and a dot for each station, all on one scale."""
    picture = xml.etree.ElementTree.parse("section/surface.svg")
    labels = [element.text for element in picture.iter()]
    assert [name in labels for name in STATIONS] == [True, True, True, False]

    def lines(color):
        found = picture.iterfind(f".//{{*}}polyline[@stroke='{color}']")
        return [[complex(*map(float, pair.split(","))) for pair in line.get("points").split()] for line in found]

    [[left, right]] = lines("#cccccc")  # The zero line.
    profile = [row for row in readings if row["displacement_m"] and not row["station"]]
    highest = min(corner.imag for line in lines(CURVES["displacement_m"])[1:] for corner in line)
    per_m = (left.imag - highest) / max(float(row["displacement_m"]) for row in profile)
    edges = [-21, -7.05, 0, 3.1, 21]
    stretches = [[row for row in profile if low < float(row["x_km"]) < high] for low, high in zip(edges, edges[1:])]
    for column, color in CURVES.items():
        circles = picture.iterfind(f".//{{*}}circle[@stroke='{color}']")
        dots = [complex(float(dot.get("cx")), float(dot.get("cy"))) for dot in circles]
        drawn = lines(color)[1:] + [dots]  # The first line is the key's.
        for pixels, rows in zip(drawn, stretches + [readings[-4:-2]], strict=True):
            for pixel, row in zip(pixels, rows, strict=True):
                expected = left + (right - left) * (float(row["x_km"]) + 20) / 40 - 1j * per_m * float(row[column])
                assert abs(pixel - expected) < 0.03, row


def check(patch_length_km, count, stride):
    patches, points, readings = run(patch_length_km, count)
    assert {patch["state"] for patch in patches} == {"imposed", "stuck", "sliding"}
    assert [row["station"] for row in readings] == [""] * count + list(STATIONS)
    assert [position(row) for row in readings[:count]] == [position(row) for row in points[-count:]]
    for patch in patches[::stride]:
        check_patch(patch, patches)
    for point in points[::-stride * stride]:
        check_point(point, patches)
    for reading in readings[::stride]:
        check_reading(reading, patches)
    check_picture(readings)


check(0.27, 101, stride=1)

# A large model with the longest profile that's allowed by default, of which a sample is checked.
# Over 1,000 patches slide, so it isn't solved a second time.
check(0.0099, 2001, stride=59)
