"""Checks rows of the results against formulas that share no code with the program.

A position is x + iy, in km, and a shear stress is yz + i xz, in MPa.
"""
import cmath
import math


def position(row):
    return complex(float(row["x_km"]), float(row.get("y_km", 0)))


def fault_of(patch, model):
    [fault] = [fault for fault in model["faults"] if fault["name"] == patch["fault"]]
    return fault


def with_ends(patch, model):
    """Adds the patch's strike and its two ends to its row."""
    trace, segment = fault_of(patch, model)["trace_km"], int(patch["segment"])
    along = complex(*trace[segment]) - complex(*trace[segment - 1])
    strike = along / abs(along)
    half = strike * float(patch["length_km"]) / 2
    return patch | {"strike": strike, "ends": (position(patch) - half, position(patch) + half)}


def sources(patches, model):
    """Each patch, and under a surface its image, which runs the other way so that the same side is on its left."""
    for patch in patches:
        start, end = patch["ends"]
        yield float(patch["slip_m"]), start, end
        if "surface" in model:
            yield float(patch["slip_m"]), end.conjugate(), start.conjugate()


def stress_change(z, patches, model):
    total = sum(slip * (1 / (z - end) - 1 / (z - start)) for slip, start, end in sources(patches, model))
    return model.get("shear_modulus_gpa", 30) / math.tau * total


def displacement(z, patches, model):
    return sum(slip * cmath.phase((end - z) / (start - z)) for slip, start, end in sources(patches, model)) / math.tau


def is_blank(z, patches):
    return any(abs(z - end) < float(p["length_km"]) / 4 for p in patches for end in p["ends"])


def check_patch(patch, patches, model):
    given = model["background"] | fault_of(patch, model)  # A fault's own stress or rate replaces the background's.
    depth, slip, imposed = -float(patch["y_km"]), float(patch["slip_m"]), model["imposed"]
    initial = complex(given["shear_yz_mpa"], given["shear_xz_mpa"] + given.get("shear_xz_mpa_per_km", 0) * depth)
    shear = ((initial + stress_change(position(patch), patches, model)) * patch["strike"]).real
    normal = given["normal_mpa"] + given.get("normal_mpa_per_km", 0) * depth
    strength = given.get("cohesion_mpa", 0) + given["friction"] * normal
    assert abs(shear - float(patch["final_shear_mpa"])) < 1e-7, patch
    if (patch["fault"], patch["segment"]) == (imposed["fault"], str(imposed["segment"])):
        assert (patch["state"], slip) == ("imposed", imposed["slip_m"]), patch
    elif patch["state"] == "stuck":
        assert patch["slip_m"] == "0" and abs(shear) <= strength + 1e-6, patch
    else:
        assert patch["state"] == "sliding" and slip != 0, patch
        assert abs(shear - math.copysign(strength, slip)) <= 1e-6, patch


def check_point(point, patches, model):
    z = position(point)
    if is_blank(z, patches):
        assert list(point.values())[2:] == ["", "", ""], point
    else:
        found = complex(float(point["shear_yz_change_mpa"]), float(point["shear_xz_change_mpa"]))
        assert abs(found - stress_change(z, patches, model)) < 1e-7, point


def check_reading(reading, patches, model):
    z = position(reading)
    if is_blank(z, patches):
        assert list(reading.values())[2:] == ["", ""], reading
    else:
        sliding = [patch for patch in patches if patch["state"] == "sliding"]
        assert abs(float(reading["displacement_m"]) - displacement(z, patches, model)) < 1e-9, reading
        assert abs(float(reading["from_sliding_m"]) - displacement(z, sliding, model)) < 1e-9, reading
