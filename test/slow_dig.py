#!/usr/bin/env python3
"""Sends a dig whose slopes take many seconds to check."""
import time

from serving import call, server, spot

with server():
    # Each block's cone covers the whole grid, and no two side by side have the same slope.
    grid = {"x_count": 1000, "y_count": 250, "z_count": 2}
    grid |= {"x_metres": 0.01, "y_metres": 0.01, "z_metres": 100}
    call("POST", "/pits", {"name": "Needles", "grid": grid}, 201)
    for rule in range(2):
        call("PUT", f"/pits/1/slopes/{rule}", {"degrees": 35 + rule}, 204)
    spots = [spot(x, y, 0) for y in range(32) for x in range(1000)]
    blocks = [at | {"tonnes": 1, "value": -1, "slope": str(at["x"] % 2)} for at in spots]
    call("POST", "/pits/1/blocks", {"blocks": blocks})

    # The dig grows until it's slow, whatever the build and the machine.
    count, seconds = 125, 0
    while seconds < 5 and count <= len(spots):
        began = time.monotonic()
        dig = call("POST", "/pits/1/digs", {"blocks": spots[:count]}, 201)
        seconds = time.monotonic() - began
        assert dig["block_count"] == count
        call("DELETE", f"/pits/1/digs/{dig['id']}", status=204)
        count *= 2
