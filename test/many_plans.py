#!/usr/bin/env python3
"""Runs the built server with more plans than it can project, and finds and withdraws them."""
import random

from served import YEAR, block, call, hire_staff, start

SIDE = 1000
PLANS = 36


# The first row feeds Creek, and the rest feeds River, which has no cap.
def set_up(council, ecologist):
    streams = [{"code": 1, "name": "Creek"}, {"code": 2, "name": "River"}]
    grid = [[1] * SIDE] + [[2] * SIDE] * (SIDE - 1)
    call(ecologist, "PUT", "/map", {"streams": streams, "grid": grid}, 204)
    call(ecologist, "PUT", "/regrowth", {"harvest": [100, 0], "road": [100], "fire": [100, 0]}, 204)
    call(council, "PUT", "/caps/Creek", {"percent": 30}, 204)


def plan_random_halves(forester):
    river, chance = block(range(1, SIDE), range(SIDE)), random.Random(5)
    for n in range(PLANS):
        half = [cell for cell in river if chance.getrandbits(1)]
        yield call(forester, "POST", "/proposals", {"year": YEAR + 1 + 2 * n, "cells": half}, 201)


def main():
    start()
    council, ecologist, forester = hire_staff()
    set_up(council, ecologist)
    ids = [approval["id"] for approval in plan_random_halves(forester)]

    stand = {"year": YEAR, "cells": [[0, 0]]}
    call(forester, "GET", "/disturbances", status=507)
    call(forester, "POST", "/proposals", stand, 413)

    plans = call(forester, "GET", "/disturbances?status=planned")["disturbances"]
    assert [plan["id"] for plan in plans] == ids
    for plan in plans:
        call(forester, "POST", f"/disturbances/{plan['id']}/withdraw", status=204)

    [creek] = call(forester, "POST", "/proposals", stand, 201)["basins"]
    assert (creek["stream"], creek["room_cells"]) == ("Creek", 299)


main()
