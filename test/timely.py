#!/usr/bin/env python3
"""Checks that ordinary deposits get their best pit within a minute.

The gate's build is several times slower than a release, so it only gets a strip of a seam.
slow/timely_best_pits.sh runs whole deposits.
"""
import itertools
import os
import random
import time

from pits import add_pit, block, cells_of
from serving import call, server

IS_SLOW_RUN = "SLOW" in os.environ
STAGES = {"stages": [50, 60, 70, 80, 90]}
names = itertools.count()


def add_deposit(counts, metres, value_of, degrees_of=lambda x, y, z: 45):
    """Each of its slope rules is named after its degrees."""
    blocks = [block(cell, value_of(*cell), degrees_of(*cell)) for cell in cells_of(counts)]
    slopes = {each["slope"]: int(each["slope"]) for each in blocks}
    return add_pit(str(next(names)), counts, slopes, blocks, metres)


def best_in_time(pit, asked):
    """Returns the count of blocks at each stage's end, and the value of them all."""
    began = time.monotonic()
    best = call("POST", f"{pit}/best", asked)
    assert time.monotonic() - began < 60
    ends = itertools.accumulate(stage["totals"]["all"]["blocks"] for stage in best["stages"])
    return list(ends), best["totals"]["all"]["value"]


def check_fading_seam(rows):
    """The rich end has to pay for the wall that's 500 cells away."""

    def value_of(x, y, z):
        return -100 if z else (10_000 - x) / 5

    pit = add_deposit((1000, rows, 20), (10, 10, 10), value_of)
    assert best_in_time(pit, {}) == ([10_190 * rows], 6_050 * rows)


def check_orebody():
    def value_of(x, y, z):
        return 2500 if 44 <= x <= 81 and 44 <= y <= 81 and z <= 15 else -100

    pit = add_deposit((125, 125, 32), (5, 5, 15), value_of, lambda x, y, z: 66 - z)
    ends = [237_461, 239_717, 246_985, 247_542, 250_510, 254_778]
    assert best_in_time(pit, STAGES) == (ends, 33_677_400)


def check_drawn_seam(rng):
    """It fades along either axis, in either direction, and breaks even about halfway."""
    benches, length = rng.randint(5, 25), rng.randint(300, 1000)
    axis, fade = rng.randrange(2), rng.choice([-1, 1]) * rng.uniform(0.1, 0.5)
    counts = [500_000 // benches // length] * 2 + [benches]
    counts[axis] = length

    def value_of(*cell):
        return -100 if cell[2] else round(100 * (benches - 1) + fade * (cell[axis] - length / 2), 2)

    print("seam", counts, fade)
    best_in_time(add_deposit(counts, (10, 10, 10), value_of), {})


def check_drawn_orebody(rng):
    """Its cells needn't be cubes, and its slopes flatten upward in a few steps or many."""
    side = rng.randint(100, 140)
    benches, across, rules = 500_000 // side**2, rng.choice([5, 7.5, 10]), rng.choice([4, 12, 32])
    radius, grade = rng.randint(12, 25), rng.randint(1500, 4000)

    def value_of(x, y, z):
        is_ore = max(abs(x - side // 2), abs(y - side // 2)) <= radius and z < benches / 2
        return grade if is_ore else -100

    def degrees_of(x, y, z):
        return 66 - z * rules // benches * 32 // rules

    print("orebody", side, across, rules, radius, grade)
    pit = add_deposit((side, side, benches), (across, across, 15), value_of, degrees_of)
    best_in_time(pit, STAGES)


with server():
    check_fading_seam(25 if IS_SLOW_RUN else 12)
    if IS_SLOW_RUN:
        check_orebody()
        rng = random.Random(int(os.environ.get("SEED", 1)))
        for _ in range(4):
            check_drawn_seam(rng)
            check_drawn_orebody(rng)
