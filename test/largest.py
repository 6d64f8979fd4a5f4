#!/usr/bin/env python3
"""Runs the built server on the largest grid, with the longest chain of streams, and kills it."""
from served import YEAR, block, call, hire_staff, kill_and_restart, start, stop

SIDE = 1000
STREAMS = 10_000


def set_up(council, ecologist):
    # Each stream has a block of 10 by 10 cells, and flows into the one before it.
    streams = [
        {"code": n, "name": f"s{n}", "flows_into": f"s{n - 1}" if n else None}
        for n in range(STREAMS)
    ]
    grid = [[row // 10 * 100 + column // 10 for column in range(SIDE)] for row in range(SIDE)]
    call(ecologist, "PUT", "/map", {"streams": streams, "grid": grid}, 204)
    assert call(council, "GET", "/map")["grid"] == grid

    regrowth = [max(100 - 2 * age, 0) for age in range(300)]
    harvest = [max(percent, 0.01) for percent in regrowth]  # so that every old one still counts
    call(ecologist, "PUT", "/regrowth", {"harvest": harvest, "road": [100], "fire": regrowth}, 204)
    for n in range(0, STREAMS, 50):
        call(council, "PUT", f"/caps/s{n}", {"percent": 30}, 204)

    # The same map is taken again, but not one in which the very last stream reaches the sea.
    call(ecologist, "PUT", "/map", {"streams": streams, "grid": grid}, 204)
    streams[-1]["flows_into"] = None
    refusal = call(ecologist, "PUT", "/map", {"streams": streams, "grid": grid}, 409)
    assert refusal["error"] == "rerouted" and refusal["message"].startswith(f"s{STREAMS - 1} ")

    # These stripes cross, so that no two of a stream's cells have the same history.
    for n in range(10):
        stripe, across = range(n, SIDE, 10), range(SIDE)
        for cells in block(stripe, across), block(across, stripe):
            past = {"kind": "harvest", "year": YEAR - 60 - n, "cells": cells}
            call(ecologist, "POST", "/history", past, 201)


def main():
    server = start()
    council, ecologist, forester = hire_staff()
    set_up(council, ecologist)

    # A plan in the last year makes every projection as long as it can be.
    call(forester, "POST", "/proposals", {"year": YEAR + 100, "cells": [[0, 0]]}, 201)
    everything = block(range(SIDE), range(SIDE))
    fire = call(forester, "POST", "/fires", {"year": YEAR, "cells": everything}, 201)["id"]

    # The fire is down to 30% after 35 years, and one year later there's room.
    stand = {"year": YEAR + 1, "cells": [[999, 999]]}
    assert call(forester, "POST", "/proposals", stand, 409)["first_year"] == YEAR + 36
    plan = call(forester, "POST", "/proposals", {**stand, "year": YEAR + 36}, 201)["id"]
    clearcut = {"year": YEAR + 1, "cells": everything}
    assert call(forester, "POST", "/checks", clearcut)["first_year"] is None
    assert call(forester, "POST", "/proposals", clearcut, 409)["first_year"] is None

    area = {"cells": everything, "reason": "r" * 10_000}
    area_id = call(council, "POST", "/protected-areas", area, 201)["id"]
    assert call(forester, "POST", "/proposals", clearcut, 409)["protected_cells"] == everything

    server = kill_and_restart(server)
    assert call(forester, "GET", f"/protected-areas/{area_id}")["cells"] == everything
    assert call(forester, "GET", f"/disturbances/{fire}")["cells"] == everything
    held = call(forester, "GET", "/disturbances?status=on_hold")["disturbances"]
    assert [each["hold"] for each in held] == ["protected"] * 2 and held[1]["id"] == plan
    basins = call(forester, "GET", "/basins")["basins"]
    assert len(basins) == STREAMS and basins[0]["room_cells"] == -700_000

    stop(server)


if __name__ == "__main__":
    main()
