#!/usr/bin/env python3
"""Checks how long the built program, $PROGRAM, takes. It counts processor time, since other scripts run beside it."""
import math
import random
import resource

import program


def timed(faults, slip_m=1, event_only=False, exit_code=0):
    """Returns the run's standard error, and the seconds that it took."""
    main = {"name": "Main", "trace_km": [[0, 0], [10, 0], [11, 0], [22, 0]], "friction": 0.5}
    model = {
        "patch_length_km": 0.015,
        "background": {"shear_xz_mpa": 0, "shear_yz_mpa": 11, "normal_mpa": 20},
        "faults": [main] + faults,
        "imposed": {"fault": "Main", "segment": 2, "slip_m": slip_m},
        "map": {"points": 11},
        "event_only": event_only,
    }
    before = resource.getrusage(resource.RUSAGE_CHILDREN).ru_utime
    stderr = program.run(model, exit_code, timeout=120)
    return stderr, resource.getrusage(resource.RUSAGE_CHILDREN).ru_utime - before


straight = [[i / 1000, 30] for i in range(200_000)]
curved = [[30 * math.cos(i / 50_000), 70 + 30 * math.sin(i / 50_000)] for i in range(200_000)]
for traces in [straight], [curved], [straight[i:i + 2] for i in range(0, 200_000, 2)]:
    faults = [{"name": str(at), "trace_km": trace, "friction": 0.7} for at, trace in enumerate(traces)]
    refusal, seconds = timed(faults, exit_code=1)
    assert "fewer points" in refusal and "patch_length_km" not in refusal, refusal
    assert seconds < 3, seconds


def check_event_time(faults):
    """Nearly everything slides, and it takes many guesses to find the edge of a stretch that doesn't."""
    runs = [timed(faults), timed(faults, slip_m=0), timed(faults, event_only=True)]
    plain, resting, event = [seconds for _, seconds in runs]
    assert resting < 3 * plain and event < 4 * plain, (plain, resting, event)  # This allows for a busy machine.


check_event_time([{"name": "Weak", "trace_km": [[18, 8], [31, 8]], "friction": 0.05}])

# The same goes wherever the weak fault's shadow falls, and however the traces are listed.
rng = random.Random(1)
for _ in range(3):
    x, y, side = rng.uniform(16, 19), rng.choice([-1, 1]) * rng.uniform(7, 9), rng.choice([-1, 1])
    trace = [[11 + side * (x - 11), y], [11 + side * (x + 2), y + rng.uniform(-1, 1)]][::rng.choice([-1, 1])]
    check_event_time([{"name": "Weak", "trace_km": trace, "friction": rng.uniform(0.02, 0.1)}])
