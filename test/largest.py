#!/usr/bin/env python3
"""Runs the built server on a pit of the largest size, and checks it against plain geometry."""
import os
import random
from decimal import Decimal

from serving import call, server, spot

SIDE, BENCHES, RULES = 100, 50, 32

# slow/most_pockets.sh asks for the most pockets, and for the slow cases as well.
POCKETS = int(os.environ.get("POCKETS", 200))
IS_SLOW_RUN = "SLOW" in os.environ


def set_slopes(degrees_of_rule):
    for rule in range(RULES):
        call("PUT", f"/pits/1/slopes/{rule}", {"degrees": degrees_of_rule(rule)}, 204)


def check_plan_for(targets):
    plan = call("POST", "/pits/1/plan", {"targets": targets})
    assert plan["totals"]["ore"]["blocks"] >= len(targets)
    parts = [plan["shared"]] + [share["own"] for share in plan["targets"]]
    assert sum(part["all"]["tonnes"] for part in parts) == plan["totals"]["all"]["tonnes"]


def check_report():
    report = call("GET", "/pits/1/pockets")
    verdicts = [pocket["verdict"] for pocket in report["pockets"]]
    print({verdict: verdicts.count(verdict) for verdict in set(verdicts)})
    assert len(verdicts) == POCKETS and {"trapped", "pays_together"} <= set(verdicts)
    assert all(group["together"]["value"] > 0 for group in report["groups"])


def check(cells):
    grid = {"x_count": SIDE, "y_count": SIDE, "z_count": BENCHES}
    grid |= {"x_metres": 10, "y_metres": 10, "z_metres": 10}
    call("POST", "/pits", {"name": "Largest", "grid": grid}, 201)
    set_slopes(lambda rule: 45)

    # Each pocket is one block, on a lattice that keeps them apart. It's worth a small part of its
    # cone, so that most can only pay together.
    rng = random.Random(1)
    lattice = [cell for cell in cells if not any(n % 2 for n in cell)]
    ore = {
        (x, y, z): rng.randint(1, 2 + (BENCHES - z) ** 2 * 1500 // POCKETS)
        for x, y, z in rng.sample(lattice, POCKETS)
    }
    blocks = [
        spot(*cell)
        | {"tonnes": 2700.125, "value": ore.get(cell, -1)}
        | {"slope": str(cell[2] * RULES // BENCHES)}
        for cell in cells
    ]
    for first in range(0, len(blocks), 200_000):
        call("POST", "/pits/1/blocks", {"blocks": blocks[first : first + 200_000]})

    # With one slope, a plan is just the union of its targets' cones.
    targets = [(50, 50, 0), (30, 40, 10)]
    expected = {
        (x, y, z)
        for x, y, z in cells
        for a, b, c in targets
        if z >= c and (x - a) ** 2 + (y - b) ** 2 <= (z - c) ** 2
    }
    plan = call("POST", "/pits/1/plan", {"targets": [{"block": spot(*t)} for t in targets]})
    assert sorted((b["x"], b["y"], b["z"]) for b in plan["blocks"]) == sorted(expected)
    assert plan["totals"]["all"]["tonnes"] == Decimal("2700.125") * len(expected)
    assert plan["totals"]["all"]["value"] == sum(ore.get(cell, -1) for cell in expected)

    many = [{"pocket": spot(*cell)} for cell in list(ore)[:1000]]
    road = {"blocks": [spot(0, y, 49) for y in range(SIDE)]}

    # Slopes that flatten with each bench are slow, since no cone is inside an earlier one.
    if IS_SLOW_RUN:
        set_slopes(lambda rule: 66 - rule)
        check_plan_for(many)
        call("PUT", "/pits/1/roads/ramp", road, 204)
        check_report()
        call("DELETE", "/pits/1/roads/ramp", status=204)

    set_slopes(lambda rule: 30 if rule >= 28 else 45)
    check_plan_for(many)

    call("PUT", "/pits/1/roads/ramp", road, 204)
    trap = call("POST", "/pits/1/plan", {"targets": [{"block": spot(40, 50, 0)}]}, 409)["trap"]
    assert trap["chain"][0] == spot(40, 50, 0) and trap["chain"][-1]["x"] == 0

    check_report()

    extra = [cell for cell in lattice if cell not in ore][: 2001 - POCKETS]
    call("POST", "/pits/1/blocks", {"blocks": [blocks[0] | spot(*c) | {"value": 1} for c in extra]})
    assert call("GET", "/pits/1/pockets", status=422)["code"] == "too_many_pockets"

    call("DELETE", "/pits/1/roads/ramp", status=204)
    dig = call("POST", "/pits/1/digs", {"blocks": plan["blocks"]}, 409)
    assert dig["code"] == "covered"
    top = [spot(*cell) for cell in cells if cell[2] >= BENCHES - 5]
    dig = call("POST", "/pits/1/digs", {"blocks": top}, 201)
    call("DELETE", f"/pits/1/digs/{dig['id']}", status=204)


def check_huge_saving():
    """2,000 columns of the richest ore each need all of 50,000 blocks of the dearest waste."""
    grid = {"x_count": SIDE, "y_count": SIDE, "z_count": BENCHES}
    grid |= {"x_metres": 1, "y_metres": 1, "z_metres": 100}
    call("POST", "/pits", {"name": "Dearest", "grid": grid}, 201)
    call("PUT", "/pits/2/slopes/ore", {"degrees": 45}, 204)
    call("PUT", "/pits/2/slopes/waste", {"degrees": 90}, 204)
    ore = [(x, y, z) for z in range(30) for y in range(0, 80, 2) for x in range(0, SIDE, 2)]
    waste = [(x, y, z) for z in range(45, BENCHES) for y in range(SIDE) for x in range(SIDE)]
    for cells, value, slope in (ore, 10**9, "ore"), (waste, -(10**9), "waste"):
        blocks = [spot(*cell) | {"tonnes": 1, "value": value, "slope": slope} for cell in cells]
        call("POST", "/pits/2/blocks", {"blocks": blocks})

    [group] = call("GET", "/pits/2/pockets")["groups"]
    assert len(group["pockets"]) == 2000 and "saving" not in group
    assert group["together"]["value"] == (len(ore) - len(waste)) * 10**9


with server():
    check([(x, y, z) for z in range(BENCHES) for y in range(SIDE) for x in range(SIDE)])
    if IS_SLOW_RUN:
        check_huge_saving()
