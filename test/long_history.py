#!/usr/bin/env python3
"""Runs the built server on the largest grid, with more fires than it could project all at once."""
from served import YEAR, block, call, hire_staff, start

SIDE = 1000
FIRES = 36
EVERYTHING = block(range(SIDE), range(SIDE))


# The first 20 fires each burn a different half of the cells, so that no two have the same history.
def burned_by(fire):
    if fire >= 20:
        return EVERYTHING
    return [cell for index, cell in enumerate(EVERYTHING) if index >> fire & 1]


def supply_tables(ecologist, fire):
    call(ecologist, "PUT", "/regrowth", {"harvest": [100, 0], "road": [100], "fire": fire}, 204)


def set_up(council, ecologist):
    streams = [{"code": 1, "name": "River"}]
    call(ecologist, "PUT", "/map", {"streams": streams, "grid": [[1] * SIDE] * SIDE}, 204)
    call(council, "PUT", "/caps/River", {"percent": 30}, 204)
    for fire in range(FIRES):
        call(ecologist, "POST", "/fires", {"year": YEAR - 100 + fire, "cells": burned_by(fire)}, 201)


def regrown_fires_stop_nothing(ecologist, forester):
    supply_tables(ecologist, fire=[100, 50, 0])
    plan = call(forester, "POST", "/proposals", {"year": YEAR + 1, "cells": [[0, 0]]}, 201)
    assert plan["basins"][0]["room_cells"] == 299_999
    assert call(forester, "GET", f"/disturbances/{plan['id']}")["status"] == "approved"
    assert call(forester, "GET", "/basins")["basins"][0]["peak_cells"] == 1


def too_many_fires_can_be_withdrawn(ecologist, forester):
    supply_tables(ecologist, fire=[100, 1])
    fires = call(ecologist, "GET", "/disturbances?status=observed")["disturbances"]
    assert len(fires) == FIRES
    assert call(ecologist, "GET", f"/disturbances/{fires[0]['id']}")["cells"] == burned_by(0)
    for fire in fires[:-1]:
        call(ecologist, "POST", f"/disturbances/{fire['id']}/withdraw", status=204)

    # The last fire leaves 1% of each cell open, and the earlier plan has cleared this one.
    answer = call(forester, "POST", "/checks", {"year": YEAR + 1, "cells": [[0, 0]]})
    assert answer["basins"][0]["room_cells"] == 289_999.01


def main():
    start()
    council, ecologist, forester = hire_staff()
    set_up(council, ecologist)
    regrown_fires_stop_nothing(ecologist, forester)
    too_many_fires_can_be_withdrawn(ecologist, forester)


main()
