#!/usr/bin/env python3
"""Checks that ordinary deposits get their best pit within a minute.

The gate's build is several times slower than a release, so it only gets a strip of a seam.
slow/timely_best_pits.sh runs whole deposits.
"""
import itertools
import os
import time

from serving import call, server, spot

IS_SLOW_RUN = "SLOW" in os.environ
STAGES = {"stages": [50, 60, 70, 80, 90]}
names = itertools.count()


def add_pit(counts, metres, value_of, degrees_of=lambda x, y, z: 45):
    grid = {f"{axis}_count": count for axis, count in zip("xyz", counts)}
    grid |= {f"{axis}_metres": side for axis, side in zip("xyz", metres)}
    pit = f"/pits/{call('POST', '/pits', {'name': str(next(names)), 'grid': grid}, 201)['id']}"
    blocks = [
        spot(*cell) | {"tonnes": 1000, "value": value_of(*cell), "slope": str(degrees_of(*cell))}
        for cell in itertools.product(*map(range, counts))
    ]
    for rule in {block["slope"] for block in blocks}:
        call("PUT", f"{pit}/slopes/{rule}", {"degrees": int(rule)}, 204)
    for first in range(0, len(blocks), 150_000):
        call("POST", f"{pit}/blocks", {"blocks": blocks[first : first + 150_000]})
    return pit


def best_in_time(pit, asked):
    """Returns the count of blocks at each stage's end, and the value of them all."""
    began = time.monotonic()
    best = call("POST", f"{pit}/best", asked)
    assert time.monotonic() - began < 60
    ends = itertools.accumulate(stage["totals"]["all"]["blocks"] for stage in best["stages"])
    return list(ends), best["totals"]["all"]["value"]


def check_fading_seam(rows):
    """The rich end has to pay for the wall that's 500 cells away."""
    pit = add_pit((1000, rows, 20), (10, 10, 10), lambda x, y, z: -100 if z else (10_000 - x) / 5)
    assert best_in_time(pit, {}) == ([10_190 * rows], 6_050 * rows)


def check_orebody():
    def value_of(x, y, z):
        return 2500 if 44 <= x <= 81 and 44 <= y <= 81 and z <= 15 else -100

    pit = add_pit((125, 125, 32), (5, 5, 15), value_of, lambda x, y, z: 66 - z)
    ends = [237_461, 239_717, 246_985, 247_542, 250_510, 254_778]
    assert best_in_time(pit, STAGES) == (ends, 33_677_400)


with server():
    check_fading_seam(25 if IS_SLOW_RUN else 12)
    if IS_SLOW_RUN:
        check_orebody()
