#!/usr/bin/env python3
"""Sends a dig whose slopes take many seconds to check, alone and then with another dig."""
import time
from concurrent.futures import ThreadPoolExecutor

from pits import add_pit, block, spot
from serving import call, server


def dig(pit, cells):
    recorded = call("POST", f"{pit}/digs", {"blocks": [spot(*cell) for cell in cells]}, 201)
    assert recorded["block_count"] == len(cells)
    return recorded["id"]


with server():
    # Each block's cone covers the whole grid. Every fourth block is weak, and widens the cones on
    # both sides of it, so no more than three side by side are alike.
    cells = [(x, y, 0) for y in range(1, 129) for x in range(1000)]
    clay = (0, 0, 0)
    blocks = [block(cell, -1, "strong" if cell[0] % 4 else "weak", tonnes=1) for cell in cells]
    blocks.append(block(clay, -1, "clay", tonnes=1))
    slopes = {"clay": 30, "weak": 35, "strong": 36}
    pit = add_pit("Needles", (1000, 250, 2), slopes, blocks, metres=(0.01, 0.01, 100))

    # The dig grows until it's slow, whatever the build and the machine.
    count, seconds = 125, 0
    while seconds < 5:
        count *= 2
        assert count <= len(cells), "no dig here is slow, so this tests nothing"
        began = time.monotonic()
        dig_id = dig(pit, cells[:count])
        seconds = time.monotonic() - began
        call("DELETE", f"{pit}/digs/{dig_id}", status=204)

    # Digging the clay narrows the cone of that dig's first block. If that made the server check it
    # again under the lock, it would be unhealthy for as long as the check takes.
    with ThreadPoolExecutor() as threads:
        slow = threads.submit(dig, pit, cells[:count])
        time.sleep(1)
        dig(pit, [clay])
        slow.result()
