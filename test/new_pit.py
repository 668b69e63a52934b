#!/usr/bin/env python3
"""Checks that no route is much slower on a new pit, before Postgres has statistics on it."""
import os
import subprocess
import time

from serving import call, server, spot

TABLES = ["slope", "block", "road_block", "dig"]
RULES = 32


def sql(statement):
    subprocess.run(["psql", os.environ["DATABASE_URL"], "-qc", statement], check=True)


def upload_of(spots):
    waste = {"tonnes": 1, "value": -1}
    return {"blocks": [at | waste | {"slope": str(at["x"] % RULES)} for at in spots]}


def add_pit(name, side, benches):
    grid = {"x_count": side, "y_count": side, "z_count": benches}
    grid |= {"x_metres": 10, "y_metres": 10, "z_metres": 10}
    pit = f"/pits/{call('POST', '/pits', {'name': name, 'grid': grid}, 201)['id']}"
    for rule in range(RULES):
        call("PUT", f"{pit}/slopes/{rule}", {"degrees": 45}, 204)
    spots = [spot(x, y, z) for z in range(benches) for y in range(side) for x in range(side)]
    call("POST", f"{pit}/blocks", upload_of(spots))
    call("PUT", f"{pit}/roads/floor", {"blocks": spots[: side * side]}, 204)
    return pit, spots


def time_each_route(pit, spots):
    """Postgres plans by a list's length, so this tries several. It leaves the pit as it was."""
    seconds = {}

    def timed(name, method, path, body=None, status=200):
        began = time.monotonic()
        reply = call(method, pit + path, body, status)
        seconds[name] = time.monotonic() - began
        return reply

    for count in 1, 20, 200, 2000:
        top = spots[-count:]
        timed(f"lay a road on {count}", "PUT", "/roads/ramp", {"blocks": top}, 204)
        timed(f"show a road on {count}", "GET", "/roads/ramp")
        timed(f"remove a road on {count}", "DELETE", "/roads/ramp", status=204)
        dig = timed(f"dig {count}", "POST", "/digs", {"blocks": top}, 201)
        timed(f"withdraw {count}", "DELETE", f"/digs/{dig['id']}", status=204)
        first = "/blocks/{x}/{y}/{z}".format(**top[0])
        timed(f"delete the first of {count}", "DELETE", first, status=204)
        timed(f"upload {count}", "POST", "/blocks", upload_of(top))

    for path in "/slopes", "/blocks", "/blocks?x=5", "/blocks?z=5", "/roads", "/digs", "/pockets":
        timed(path, "GET", path)
    timed("plan", "POST", "/plan", {"targets": [{"block": spots[-1]}]})
    return seconds


with server():
    for table in TABLES:
        sql(f"alter table {table} set (autovacuum_enabled = false)")
    add_pit("Old", 20, 10)
    sql(f"analyze {', '.join(TABLES)}")

    pit, spots = add_pit("New", 100, 15)
    before = time_each_route(pit, spots)
    sql(f"analyze {', '.join(TABLES)}")
    after = time_each_route(pit, spots)

    # The 2 s are for a busy machine.
    slow = {name: round(before[name], 1) for name in before if before[name] > 3 * after[name] + 2}
    assert not slow, slow
