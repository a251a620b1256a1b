#!/usr/bin/env python3
"""Runs the built program, $PROGRAM, and checks its files against formulas that share no code with it."""
import csv
import json
import math
import os
import subprocess
import xml.etree.ElementTree

MODULUS_GPA = 32
BACKGROUND = complex(11, 0.5)  # yz + i xz, in MPa.
FAULTS = {
    "本震 <A&B>": ([[-22, -2], [-8, 0], [6, 0], [14, 0]], 0.6),
    "stepover": ([[12, 3], [22, 4], [32, 7]], 0.56),
    "splay": ([[17, -6], [6, 0]], 0.55),
    "shadowed": ([[-8, 7], [3, 8]], 0.56),
}


def run(patch_length_km, points):
    model = {
        "shear_modulus_gpa": MODULUS_GPA,
        "patch_length_km": patch_length_km,
        "background": {"shear_xz_mpa": BACKGROUND.imag, "shear_yz_mpa": BACKGROUND.real, "normal_mpa": 20},
        "faults": [{"name": name, "trace_km": trace, "friction": friction} for name, (trace, friction) in FAULTS.items()],
        "imposed": {"fault": "本震 <A&B>", "segment": 2, "slip_m": 1.5},
        "map": {"x_km": [-10, 20], "y_km": [-5, 5], "points": points},
    }
    with open("model.json", "w") as file:
        json.dump(model, file)
    ran = subprocess.run([os.environ["PROGRAM"], "model.json", "out"], capture_output=True)
    assert (ran.returncode, ran.stderr) == (0, b""), ran
    for picture in ["slip_profiles.svg", "stress_map.svg"]:
        labels = [element.text for element in xml.etree.ElementTree.parse("out/" + picture).iter()]
        assert all(name in labels for name in FAULTS), picture

    patches = read("patches.csv")
    for patch in patches:
        trace = FAULTS[patch["fault"]][0]
        segment = int(patch["segment"])
        along = complex(*trace[segment]) - complex(*trace[segment - 1])
        patch["strike"] = along / abs(along)
        half = patch["strike"] * float(patch["length_km"]) / 2
        patch["ends"] = (position(patch) - half, position(patch) + half)
    return patches, read("stress_map.csv")


def read(name):
    with open("out/" + name, encoding="utf-8", newline="") as file:
        return list(csv.DictReader(file))


def position(row):
    return complex(float(row["x_km"]), float(row["y_km"]))


def stress_change(patches, z):
    total = sum(float(p["slip_m"]) * (1 / (z - p["ends"][1]) - 1 / (z - p["ends"][0])) for p in patches)
    return MODULUS_GPA / math.tau * total


def check_patch(patch, patches):
    shear = ((BACKGROUND + stress_change(patches, position(patch))) * patch["strike"]).real
    strength = 20 * FAULTS[patch["fault"]][1]
    slip = float(patch["slip_m"])
    assert abs(shear - float(patch["final_shear_mpa"])) < 1e-7, patch
    if (patch["fault"], patch["segment"]) == ("本震 <A&B>", "2"):
        assert (patch["state"], slip) == ("imposed", 1.5), patch
    elif patch["state"] == "stuck":
        assert patch["slip_m"] == "0" and abs(shear) <= strength + 1e-6, patch
    else:
        assert patch["state"] == "sliding" and slip != 0, patch
        assert abs(shear - math.copysign(strength, slip)) <= 1e-6, patch


def check_point(point, patches):
    z = position(point)
    if any(abs(z - end) < float(p["length_km"]) / 4 for p in patches for end in p["ends"]):
        assert list(point.values())[2:] == ["", "", ""], point
    else:
        found = complex(float(point["shear_yz_change_mpa"]), float(point["shear_xz_change_mpa"]))
        assert abs(found - stress_change(patches, z)) < 1e-7, point


def potency(patches, fault):
    return sum(float(p["slip_m"]) * float(p["length_km"]) for p in patches if p["fault"] == fault)


coarse, points = run(0.27, 61)
assert {patch["state"] for patch in coarse} == {"imposed", "stuck", "sliding"}
assert any(point["coulomb_change_mpa"] == "" for point in points)
for patch in coarse:
    check_patch(patch, coarse)
for point in points:
    check_point(point, coarse)

# A large model, of which a sample is checked. Shorter patches should change the answer only a little.
fine, points = run(0.015, 601)
assert len(fine) > 5000 and len(points) == 601 * 201
for patch in fine[::29]:
    check_patch(patch, fine)
for point in points[::997]:
    check_point(point, fine)
for fault in FAULTS:
    assert math.isclose(potency(coarse, fault), potency(fine, fault), rel_tol=0.05), fault
assert potency(fine, "stepover") > 0 > potency(fine, "splay") and potency(fine, "shadowed") == 0
