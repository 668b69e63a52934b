#!/usr/bin/env python3
"""Sends a dig whose slopes take many seconds to check."""
from serving import call, server, spot

with server():
    # Each block's cone covers the whole grid, and no two side by side have the same slope.
    grid = {"x_count": 1000, "y_count": 250, "z_count": 2}
    grid |= {"x_metres": 0.01, "y_metres": 0.01, "z_metres": 100}
    call("POST", "/pits", {"name": "Needles", "grid": grid}, 201)
    for rule in range(2):
        call("PUT", f"/pits/1/slopes/{rule}", {"degrees": 35 + rule}, 204)
    spots = [spot(x, y, 0) for y in range(15) for x in range(1000)]
    blocks = [at | {"tonnes": 1, "value": -1, "slope": str(at["x"] % 2)} for at in spots]
    call("POST", "/pits/1/blocks", {"blocks": blocks})

    assert call("POST", "/pits/1/digs", {"blocks": spots}, 201)["block_count"] == len(spots)
