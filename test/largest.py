#!/usr/bin/env python3
"""Runs the built server on a pit of the largest size, and checks it against plain geometry."""
import contextlib
import os
import random
from decimal import Decimal

from pits import ALL_45, FLATTENING, LARGEST, WEAK_TOP
from pits import add_pit, block, cells_of, put_road, rule_of_bench, set_slopes, spot
from serving import call, server

SIDE, _, BENCHES = LARGEST
CELLS = cells_of(LARGEST)
TONNES = 2700.125
ROAD = [(0, y, BENCHES - 1) for y in range(SIDE)]

# Each pocket is one block, on a lattice that keeps them apart.
LATTICE = [cell for cell in CELLS if not any(n % 2 for n in cell)]

# slow/most_pockets.sh asks for the most pockets, and for the slow cases as well.
POCKETS = int(os.environ.get("POCKETS", 200))
IS_SLOW_RUN = "SLOW" in os.environ


def draw_ore():
    """Returns each pocket's value. That's a small part of its cone, so most only pay together."""
    rng = random.Random(1)
    return {
        (x, y, z): rng.randint(1, 2 + (BENCHES - z) ** 2 * 1500 // POCKETS)
        for x, y, z in rng.sample(LATTICE, POCKETS)
    }


@contextlib.contextmanager
def road_on(pit):
    put_road(pit, "ramp", ROAD)
    yield
    call("DELETE", f"{pit}/roads/ramp", status=204)


def check_plan_against_cones(pit, ore):
    """With one slope, a plan is just the union of its targets' cones. Returns its blocks."""
    targets = [(50, 50, 0), (30, 40, 10)]
    expected = {
        (x, y, z)
        for x, y, z in CELLS
        for a, b, c in targets
        if z >= c and (x - a) ** 2 + (y - b) ** 2 <= (z - c) ** 2
    }
    plan = call("POST", f"{pit}/plan", {"targets": [{"block": spot(*t)} for t in targets]})
    assert sorted((b["x"], b["y"], b["z"]) for b in plan["blocks"]) == sorted(expected)
    assert plan["totals"]["all"]["tonnes"] == Decimal(str(TONNES)) * len(expected)
    assert plan["totals"]["all"]["value"] == sum(ore.get(cell, -1) for cell in expected)
    return plan["blocks"]


def check_plan_for_many(pit, ore):
    targets = [{"pocket": spot(*cell)} for cell in list(ore)[:1000]]
    plan = call("POST", f"{pit}/plan", {"targets": targets})
    assert plan["totals"]["ore"]["blocks"] >= len(targets)
    parts = [plan["shared"]] + [share["own"] for share in plan["targets"]]
    assert sum(part["all"]["tonnes"] for part in parts) == plan["totals"]["all"]["tonnes"]


def check_trap(pit):
    trap = call("POST", f"{pit}/plan", {"targets": [{"block": spot(40, 50, 0)}]}, 409)["trap"]
    assert trap["chain"][0] == spot(40, 50, 0) and trap["chain"][-1]["x"] == 0


def check_report(pit):
    report = call("GET", f"{pit}/pockets")
    verdicts = [pocket["verdict"] for pocket in report["pockets"]]
    print({verdict: verdicts.count(verdict) for verdict in set(verdicts)})
    assert len(verdicts) == POCKETS and {"trapped", "pays_together"} <= set(verdicts)
    assert all(group["together"]["value"] > 0 for group in report["groups"])


def check_too_many_pockets(pit, ore):
    """Adds pockets until there's one more than a report can compare."""
    extra = [cell for cell in LATTICE if cell not in ore][: 2001 - POCKETS]
    call("POST", f"{pit}/blocks", {"blocks": [block(cell, 1, 0, TONNES) for cell in extra]})
    assert call("GET", f"{pit}/pockets", status=422)["code"] == "too_many_pockets"


def check_digs(pit, too_steep):
    assert call("POST", f"{pit}/digs", {"blocks": too_steep}, 409)["code"] == "covered"
    top = [spot(*cell) for cell in CELLS if cell[2] >= BENCHES - 5]
    dig = call("POST", f"{pit}/digs", {"blocks": top}, 201)
    call("DELETE", f"{pit}/digs/{dig['id']}", status=204)


def check_scattered_pockets():
    ore = draw_ore()
    blocks = [block(cell, ore.get(cell, -1), rule_of_bench(cell[2]), TONNES) for cell in CELLS]
    pit = add_pit("Largest", LARGEST, ALL_45, blocks)
    planned_at_45 = check_plan_against_cones(pit, ore)

    # Slopes that flatten with each bench are slow, since no cone is inside an earlier one.
    if IS_SLOW_RUN:
        set_slopes(pit, FLATTENING)
        check_plan_for_many(pit, ore)
        with road_on(pit):
            check_report(pit)

    set_slopes(pit, WEAK_TOP)
    check_plan_for_many(pit, ore)
    with road_on(pit):
        check_trap(pit)
        check_report(pit)
        check_too_many_pockets(pit, ore)
    check_digs(pit, too_steep=planned_at_45)


def check_huge_saving():
    """2,000 columns of the richest ore each need all of 50,000 blocks of the dearest waste."""
    ore = [(x, y, z) for z in range(30) for y in range(0, 80, 2) for x in range(0, SIDE, 2)]
    waste = [cell for cell in CELLS if cell[2] >= 45]
    blocks = [block(cell, 10**9, "ore", tonnes=1) for cell in ore]
    blocks += [block(cell, -(10**9), "waste", tonnes=1) for cell in waste]
    pit = add_pit("Dearest", LARGEST, {"ore": 45, "waste": 90}, blocks, metres=(1, 1, 100))

    [group] = call("GET", f"{pit}/pockets")["groups"]
    assert len(group["pockets"]) == 2000 and "saving" not in group
    assert group["together"]["value"] == (len(ore) - len(waste)) * 10**9


with server():
    check_scattered_pockets()
    if IS_SLOW_RUN:
        check_huge_saving()
