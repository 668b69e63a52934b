#!/usr/bin/env python3
"""Checks that no route is much slower on a new pit, before Postgres has statistics on it."""
import os
import subprocess
import time

from pits import ALL_45, add_pit, block, cells_of, put_road, spot
from serving import call, server

TABLES = ["slope", "block", "road_block", "dig"]


def sql(statement):
    subprocess.run(["psql", os.environ["DATABASE_URL"], "-qc", statement], check=True)


def waste_at(cells):
    return [block(cell, -1, cell[0] % len(ALL_45), tonnes=1) for cell in cells]


def add_waste(name, side, benches):
    """Returns a pit whose bottom bench is all road, and its cells."""
    counts = (side, side, benches)
    cells = cells_of(counts)
    pit = add_pit(name, counts, ALL_45, waste_at(cells))
    put_road(pit, "floor", cells[: side * side])
    return pit, cells


def time_each_route(pit, cells):
    """Postgres plans by a list's length, so this tries several. It leaves the pit as it was."""
    seconds = {}

    def timed(name, method, path, body=None, status=200):
        began = time.monotonic()
        reply = call(method, pit + path, body, status)
        seconds[name] = time.monotonic() - began
        return reply

    for count in 1, 20, 200, 2000:
        top = [spot(*cell) for cell in cells[-count:]]
        timed(f"lay a road on {count}", "PUT", "/roads/ramp", {"blocks": top}, 204)
        timed(f"show a road on {count}", "GET", "/roads/ramp")
        timed(f"remove a road on {count}", "DELETE", "/roads/ramp", status=204)
        dig = timed(f"dig {count}", "POST", "/digs", {"blocks": top}, 201)
        timed(f"withdraw {count}", "DELETE", f"/digs/{dig['id']}", status=204)
        first = "/blocks/{x}/{y}/{z}".format(**top[0])
        timed(f"delete the first of {count}", "DELETE", first, status=204)
        timed(f"upload {count}", "POST", "/blocks", {"blocks": waste_at(cells[-count:])})

    for path in "/slopes", "/blocks", "/blocks?x=5", "/blocks?z=5", "/roads", "/digs", "/pockets":
        timed(path, "GET", path)
    timed("plan", "POST", "/plan", {"targets": [{"block": spot(*cells[-1])}]})
    return seconds


with server():
    for table in TABLES:
        sql(f"alter table {table} set (autovacuum_enabled = false)")
    add_waste("Old", 20, 10)
    sql(f"analyze {', '.join(TABLES)}")

    pit, cells = add_waste("New", 100, 15)
    before = time_each_route(pit, cells)
    sql(f"analyze {', '.join(TABLES)}")
    after = time_each_route(pit, cells)

    # The 2 s are for a busy machine.
    slow = {name: round(before[name], 1) for name in before if before[name] > 3 * after[name] + 2}
    assert not slow, slow
