#!/usr/bin/env python3
"""Checks how long the built program, $PROGRAM, takes. It counts processor time, since other scripts run beside it."""
import json
import math
import os
import random
import resource
import subprocess


def run(faults, slip_m=1, event_only=False):
    """Returns the finished process, and the seconds that it took."""
    main = {"name": "Main", "trace_km": [[0, 0], [10, 0], [11, 0], [22, 0]], "friction": 0.5}
    model = {
        "patch_length_km": 0.015,
        "background": {"shear_xz_mpa": 0, "shear_yz_mpa": 11, "normal_mpa": 20},
        "faults": [main] + faults,
        "imposed": {"fault": "Main", "segment": 2, "slip_m": slip_m},
        "map": {"points": 11},
        "event_only": event_only,
    }
    with open("speed.json", "w") as file:
        json.dump(model, file)
    before = resource.getrusage(resource.RUSAGE_CHILDREN).ru_utime
    ran = subprocess.run([os.environ["PROGRAM"], "speed.json", "speed"], capture_output=True, timeout=120)
    return ran, resource.getrusage(resource.RUSAGE_CHILDREN).ru_utime - before


straight = [[i / 1000, 30] for i in range(200_000)]
curved = [[30 * math.cos(i / 50_000), 70 + 30 * math.sin(i / 50_000)] for i in range(200_000)]
for traces in [straight], [curved], [straight[i:i + 2] for i in range(0, 200_000, 2)]:
    ran, seconds = run([{"name": str(at), "trace_km": trace, "friction": 0.7} for at, trace in enumerate(traces)])
    assert ran.returncode == 1 and b"fewer points" in ran.stderr and b"patch_length_km" not in ran.stderr, ran
    assert seconds < 3, seconds


def check_event_time(faults):
    """Nearly everything slides, and it takes many guesses to find the edge of a stretch that doesn't."""
    runs = [run(faults), run(faults, slip_m=0), run(faults, event_only=True)]
    assert all(ran.returncode == 0 for ran, _ in runs), runs
    plain, resting, event = [seconds for _, seconds in runs]
    assert resting < 3 * plain and event < 4 * plain, (plain, resting, event)  # This allows for a busy machine.


check_event_time([{"name": "Weak", "trace_km": [[18, 8], [31, 8]], "friction": 0.05}])

# The same goes wherever the weak fault's shadow falls, and however the traces are listed.
rng = random.Random(1)
for _ in range(3):
    x, y, side = rng.uniform(16, 19), rng.choice([-1, 1]) * rng.uniform(7, 9), rng.choice([-1, 1])
    trace = [[11 + side * (x - 11), y], [11 + side * (x + 2), y + rng.uniform(-1, 1)]][::rng.choice([-1, 1])]
    check_event_time([{"name": "Weak", "trace_km": trace, "friction": rng.uniform(0.02, 0.1)}])
