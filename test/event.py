#!/usr/bin/env python3
"""Runs the built program, $PROGRAM, on a large section, and checks event_only against subtracting two runs."""
import program

CHANGES = {
    "patches.csv": ["slip_m", "shear_change_mpa"],
    "stress_map.csv": ["shear_xz_change_mpa", "shear_yz_change_mpa", "coulomb_change_mpa"],
    "surface.csv": ["displacement_m", "from_sliding_m"],
}


def tables(slip_m, event_only):
    """The background overloads the top 3 km, and the event only loads them further."""
    model = {
        "patch_length_km": 0.0035,
        "background": {
            "shear_xz_mpa": 3, "shear_xz_mpa_per_km": 5, "shear_yz_mpa": 0, "normal_mpa": 0, "normal_mpa_per_km": 10,
        },
        "faults": [{"name": "main", "trace_km": [[0, 0], [0, -4], [0, -12], [0, -20]], "friction": 0.6}],
        "imposed": {"fault": "main", "segment": 2, "slip_m": slip_m},
        "map": {"points": 41},
        "surface": {"stations": [{"name": "east", "x_km": 1.5}]},
        "event_only": event_only,
    }
    warnings = program.run(model)
    assert ("background" in warnings) != event_only, warnings
    assert "more than 1,000 patches slide" in warnings, warnings
    return {name: program.table(name) for name in CHANGES}


whole, resting, event, still = tables(1, False), tables(0, False), tables(1, True), tables(0, True)
for name, columns in CHANGES.items():
    for after, before, added, nothing in zip(whole[name], resting[name], event[name], still[name], strict=True):
        assert list(added) == list(after), added
        for column in columns:
            if after[column] == "":
                assert added[column] == nothing[column] == "", added
            else:
                assert abs(float(added[column]) - (float(after[column]) - float(before[column]))) < 1e-7, added
                assert nothing[column] == "0", nothing

for before, added in zip(resting["patches.csv"], event["patches.csv"], strict=True):
    assert added["initial_shear_mpa"] == before["final_shear_mpa"], added
