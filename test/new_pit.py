#!/usr/bin/env python3
"""Checks that a new pit is quick to change before Postgres has gathered statistics on it."""
import os
import subprocess
import time

from serving import call, server, spot


def sql(statement):
    subprocess.run(["psql", os.environ["DATABASE_URL"], "-qc", statement], check=True)


def add_pit(name, side, benches):
    grid = {"x_count": side, "y_count": side, "z_count": benches}
    grid |= {"x_metres": 10, "y_metres": 10, "z_metres": 10}
    pit = f"/pits/{call('POST', '/pits', {'name': name, 'grid': grid}, 201)['id']}"
    call("PUT", f"{pit}/slopes/rock", {"degrees": 45}, 204)
    spots = [spot(x, y, z) for z in range(benches) for y in range(side) for x in range(side)]
    blocks = [each | {"tonnes": 1, "value": -1, "slope": "rock"} for each in spots]
    call("POST", f"{pit}/blocks", {"blocks": blocks})
    return pit, spots


def time_dig(pit, spots):
    began = time.monotonic()
    dig = call("POST", f"{pit}/digs", {"blocks": spots[-200:]}, 201)
    call("DELETE", f"{pit}/digs/{dig['id']}", status=204)
    return time.monotonic() - began


with server():
    sql("alter table block set (autovacuum_enabled = false)")
    add_pit("Old", 20, 10)
    sql("analyze block")
    pit, spots = add_pit("New", 100, 15)
    unknown = time_dig(pit, spots)
    sql("analyze block")
    known = time_dig(pit, spots)
    assert unknown < 3 * known + 3, (unknown, known)
