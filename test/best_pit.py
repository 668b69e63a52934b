#!/usr/bin/env python3
"""Asks the built server for the best pit in a grid of the largest size."""
import math
import os
import random
import time
from concurrent.futures import ThreadPoolExecutor

from pits import ALL_45, FLATTENING, LARGEST, WEAK_TOP
from pits import add_pit, block, cells_of, put_road, rule_of_bench, set_slopes
from serving import call, server

ASKED = {"stages": [50], "if_moved": ["ramp"]}
LEASE = {"x_from": 10, "x_to": 79, "y_from": 15, "y_to": 84}


def add_deposit(name, value_of):
    """Adds a pit of the largest size, at 45 degrees and with a road along x 20."""
    blocks = [block(cell, value_of(*cell), rule_of_bench(cell[2])) for cell in cells_of(LARGEST)]
    pit = add_pit(name, LARGEST, ALL_45, blocks)
    put_road(pit, "ramp", [(20, y, 49) for y in range(100)])
    return pit


def tally(totals):
    return totals["all"]["blocks"], totals["all"]["value"]


def check_lease(pit):
    """The lease gives the pit that a road over all the ground beyond it would."""
    leased = call("POST", f"{pit}/best", ASKED | {"lease": LEASE})
    assert 0 < len(leased["blocks"]) < 37_664 and leased["gain"]["all"]["blocks"] > 0

    columns = [(x, y) for x in range(100) for y in range(100)]
    beyond = [(x, y, 49) for x, y in columns if not (10 <= x <= 79 and 15 <= y <= 84)]
    put_road(pit, "beyond", beyond)
    assert call("POST", f"{pit}/best", ASKED) == leased
    call("DELETE", f"{pit}/roads/beyond", status=204)


def check_column_of_ore():
    def value_of(x, y, z):
        return 1000 if 40 <= x < 60 and 40 <= y < 60 and z < 40 else -100

    pit = add_deposit("Column", value_of)

    # Other callers are answered while two planners ask at once.
    with ThreadPoolExecutor() as threads:
        asking = [threads.submit(call, "POST", f"{pit}/best", body) for body in (ASKED, {})]
        while not all(request.done() for request in asking):
            began = time.monotonic()
            call("GET", pit)
            assert time.monotonic() - began < 3
            time.sleep(1)
        best, plain = [request.result() for request in asking]

    assert tally(best["totals"]) == (37_664, 2_917_200) and len(best["blocks"]) == 37_664
    assert best["totals"]["ore"]["blocks"] == 6_076 and best["on_edge"] == 0
    assert [(stage["percent"], *tally(stage["totals"])) for stage in best["stages"]] == [
        (50, 21_816, 2_218_400),
        (100, 15_848, 698_800),
    ]
    assert tally(best["gain"]) == (17_532, 363_200)
    assert plain["totals"] == best["totals"] and "gain" not in plain
    check_lease(pit)

    for stage in best["blocks"][:21_816], best["blocks"][21_816:]:
        call("POST", f"{pit}/digs", {"blocks": stage}, 201)
    assert call("POST", f"{pit}/best", {})["blocks"] == []


def time_best(pit):
    plain = call("POST", f"{pit}/best", {})
    staged = call("POST", f"{pit}/best", ASKED | {"stages": [50, 60, 70, 80, 90]})
    print(tally(plain["totals"]), [tally(stage["totals"]) for stage in staged["stages"]])
    assert plain["totals"] == staged["totals"] and plain["blocks"]
    assert sum(stage["totals"]["all"]["blocks"] for stage in staged["stages"]) == len(plain["blocks"])
    leased = call("POST", f"{pit}/best", ASKED | {"stages": [50, 60, 70, 80, 90], "lease": LEASE})
    assert leased["totals"]["all"]["value"] <= plain["totals"]["all"]["value"]


def time_harder_pits():
    rng = random.Random(1)

    def orebody(x, y, z):
        """It dips, fades toward its rim, and varies from block to block."""
        distance = (x - 40 - 0.4 * z) ** 2 / 250 + (y - 50) ** 2 / 500 + (z - 20) ** 2 / 400
        grade = math.exp(-distance + rng.gauss(0, 0.6))
        return round(max(-100, 900 * grade - 250) - 0.4 * (50 - z), 2)

    pit = add_deposit("Orebody", orebody)
    for slopes in WEAK_TOP, FLATTENING:
        set_slopes(pit, slopes)
        time_best(pit)

    def scattered(x, y, z):
        return rng.randint(1, 1800) if rng.random() < 0.1 else -100

    pit = add_deposit("Scattered", scattered)
    assert call("POST", f"{pit}/best", {})["blocks"]
    assert call("POST", f"{pit}/best", {"lease": LEASE})["blocks"]


with server():
    check_column_of_ore()
    if "SLOW" in os.environ:
        time_harder_pits()
