#!/usr/bin/env python3
"""Runs the built program, $PROGRAM, on a vertical section, and checks its files against formulas.py."""
import program
from formulas import check_patch, check_point, check_reading, is_blank, position, with_ends

# Each fault's trace, and the rate of its normal stress. The splay cuts off a wedge.
FAULTS = {
    "main": ([[0, 0], [0, -4], [0, -12], [0, -20]], 10),
    "splay": ([[0, -4], [3.1, 0]], 8),
    "locked": ([[-7.05, 0], [-9, -30]], 20),
}
STATIONS = {"東 <A&B>": 8, "wedge": 1.5, "trace": 0, "remote": -500}
CURVES = {"displacement_m": "#1c5a9e", "from_sliding_m": "#00a067"}


def model_for(patch_length_km, points):
    return {
        "patch_length_km": patch_length_km,
        "background": {"shear_xz_mpa": 1, "shear_xz_mpa_per_km": 5.8, "shear_yz_mpa": 0, "normal_mpa": 2},
        "faults": [
            {"name": name, "trace_km": trace, "friction": 0.6, "normal_mpa_per_km": rate}
            for name, (trace, rate) in FAULTS.items()
        ],
        "imposed": {"fault": "main", "segment": 2, "slip_m": 1.5},
        "map": {"x_km": [-20, 20], "y_km": [-1, 0], "points": points},
        "surface": {"x_km": [-20, 20], "stations": [{"name": name, "x_km": x} for name, x in STATIONS.items()]},
    }


def check_picture(readings):
    """Each curve has a line between each pair of outcrops, and a dot for each station, all on one scale."""
    labels = program.labels("surface.svg")
    assert [name in labels for name in STATIONS] == [True, True, True, False]

    def lines(color):
        return [program.corners(line) for line in program.shapes("surface.svg", f"polyline[@stroke='{color}']")]

    [[left, right]] = lines("#cccccc")  # The zero line.
    profile = [row for row in readings if row["displacement_m"] and not row["station"]]
    highest = min(corner.imag for line in lines(CURVES["displacement_m"])[1:] for corner in line)
    per_m = (left.imag - highest) / max(float(row["displacement_m"]) for row in profile)
    edges = [-21, -7.05, 0, 3.1, 21]
    stretches = [[row for row in profile if low < float(row["x_km"]) < high] for low, high in zip(edges, edges[1:])]
    for column, color in CURVES.items():
        circles = program.shapes("surface.svg", f"circle[@stroke='{color}']")
        dots = [complex(float(dot.get("cx")), float(dot.get("cy"))) for dot in circles]
        drawn = lines(color)[1:] + [dots]  # The first line is the key's.
        for pixels, rows in zip(drawn, stretches + [readings[-4:-2]], strict=True):
            for pixel, row in zip(pixels, rows, strict=True):
                expected = left + (right - left) * (float(row["x_km"]) + 20) / 40 - 1j * per_m * float(row[column])
                assert abs(pixel - expected) < 0.03, row


def check(patch_length_km, count, stride):
    model = model_for(patch_length_km, count)
    program.run(model)
    patches = [with_ends(patch, model) for patch in program.table("patches.csv")]
    points, readings = program.table("stress_map.csv"), program.table("surface.csv")
    assert {patch["state"] for patch in patches} == {"imposed", "stuck", "sliding"}
    assert [row["station"] for row in readings] == [""] * count + list(STATIONS)
    assert [position(row) for row in readings[:count]] == [position(row) for row in points[-count:]]
    for patch in patches[::stride]:
        check_patch(patch, patches, model)
        assert position(patch).imag < 0, patch
    for point in points[::-stride * stride]:
        check_point(point, patches, model)
        assert position(point).imag <= 0, point
        if position(point).imag == 0 and not is_blank(position(point), patches):
            assert point["shear_yz_change_mpa"] == "0", point
    for reading in readings[::stride]:
        check_reading(reading, patches, model)
    check_picture(readings)


check(0.27, 101, stride=1)

# A large model with the longest profile that's allowed by default, of which a sample is checked.
# Over 1,000 patches slide, so it isn't solved a second time.
check(0.0099, 2001, stride=59)
