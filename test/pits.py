"""Builds the scripts' pits on the server. A cell is (x, y, z), and a pit is known by its path."""
from serving import call

# About the most that one request has room for.
UPLOAD_SIZE = 200_000

# The largest grid, and three ways to set the 32 slope rules that `rule_of_bench` divides it among.
LARGEST = (100, 100, 50)
ALL_45 = {str(rule): 45 for rule in range(32)}
WEAK_TOP = {str(rule): 30 if rule >= 28 else 45 for rule in range(32)}
FLATTENING = {str(rule): 66 - rule for rule in range(32)}


def rule_of_bench(z):
    return z * 32 // 50


def cells_of(counts):
    """Returns every cell of a grid, from the bottom bench up."""
    xs, ys, zs = counts
    return [(x, y, z) for z in range(zs) for y in range(ys) for x in range(xs)]


def spot(x, y, z):
    return {"x": x, "y": y, "z": z}


def block(cell, value, slope, tonnes=1000):
    return spot(*cell) | {"tonnes": tonnes, "value": value, "slope": str(slope)}


def add_pit(name, counts, slopes, blocks, metres=(10, 10, 10)):
    """Returns the new pit's path. `slopes` has the degrees of each rule, by its name."""
    grid = {f"{axis}_count": count for axis, count in zip("xyz", counts)}
    grid |= {f"{axis}_metres": side for axis, side in zip("xyz", metres)}
    pit = f"/pits/{call('POST', '/pits', {'name': name, 'grid': grid}, 201)['id']}"
    set_slopes(pit, slopes)
    for first in range(0, len(blocks), UPLOAD_SIZE):
        call("POST", f"{pit}/blocks", {"blocks": blocks[first : first + UPLOAD_SIZE]})
    return pit


def set_slopes(pit, slopes):
    for name, degrees in slopes.items():
        call("PUT", f"{pit}/slopes/{name}", {"degrees": degrees}, 204)


def put_road(pit, name, cells):
    call("PUT", f"{pit}/roads/{name}", {"blocks": [spot(*cell) for cell in cells]}, 204)
