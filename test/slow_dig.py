#!/usr/bin/env python3
"""Sends a dig whose slopes take many seconds to check, alone and then with another dig."""
import time
from concurrent.futures import ThreadPoolExecutor

from serving import call, server, spot


def dig(spots):
    recorded = call("POST", "/pits/1/digs", {"blocks": spots}, 201)
    assert recorded["block_count"] == len(spots)
    return recorded["id"]


with server():
    # Each block's cone covers the whole grid. Every fourth block is weak, and widens the cones on
    # both sides of it, so no more than three side by side are alike.
    grid = {"x_count": 1000, "y_count": 250, "z_count": 2}
    grid |= {"x_metres": 0.01, "y_metres": 0.01, "z_metres": 100}
    call("POST", "/pits", {"name": "Needles", "grid": grid}, 201)
    for name, degrees in ("clay", 30), ("weak", 35), ("strong", 36):
        call("PUT", f"/pits/1/slopes/{name}", {"degrees": degrees}, 204)
    spots = [spot(x, y, 0) for y in range(1, 129) for x in range(1000)]
    clay = spot(0, 0, 0)
    rocks = [at | {"slope": "strong" if at["x"] % 4 else "weak"} for at in spots]
    rocks.append(clay | {"slope": "clay"})
    call("POST", "/pits/1/blocks", {"blocks": [at | {"tonnes": 1, "value": -1} for at in rocks]})

    # The dig grows until it's slow, whatever the build and the machine.
    count, seconds = 125, 0
    while seconds < 5:
        count *= 2
        assert count <= len(spots), "no dig here is slow, so this tests nothing"
        began = time.monotonic()
        dig_id = dig(spots[:count])
        seconds = time.monotonic() - began
        call("DELETE", f"/pits/1/digs/{dig_id}", status=204)

    # Digging the clay narrows the cone of that dig's first block. If that made the server check it
    # again under the lock, it would be unhealthy for as long as the check takes.
    with ThreadPoolExecutor() as threads:
        slow = threads.submit(dig, spots[:count])
        time.sleep(1)
        dig([clay])
        slow.result()
