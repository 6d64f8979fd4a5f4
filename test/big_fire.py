#!/usr/bin/env python3
"""Runs the built server through replanning, after a fire has put over 100 of 200 plans on hold."""
import random

from served import YEAR, block, call, hire_staff, start, within_ten_seconds

SIDE = 300
STREAMS = 63


# The streams form a tree in which each has two tributaries, and each has a block of the grid.
def set_up(council, ecologist):
    streams = [
        {"code": n, "name": f"s{n}", "flows_into": f"s{n // 2}" if n > 1 else None}
        for n in range(1, STREAMS + 1)
    ]
    grid = [
        [1 + row * 9 // SIDE * 7 + column * 7 // SIDE for column in range(SIDE)]
        for row in range(SIDE)
    ]
    call(ecologist, "PUT", "/map", {"streams": streams, "grid": grid}, 204)
    table = [100 - 2.5 * age for age in range(39)] + [0]
    call(ecologist, "PUT", "/regrowth", {"harvest": table, "road": [100], "fire": table}, 204)
    for n in range(1, STREAMS + 1):
        call(council, "PUT", f"/caps/s{n}", {"percent": 15 if n == 1 else 35}, 204)


def stand(chance):
    row, column = chance.randrange(SIDE - 6), chance.randrange(SIDE - 7)
    return block(range(row, row + 6), range(column, column + 7))


def harvest_and_plan(ecologist, forester):
    chance = random.Random(8)
    for _ in range(500):
        past = {"kind": "harvest", "year": YEAR - chance.randint(1, 40), "cells": stand(chance)}
        call(ecologist, "POST", "/history", past, 201)

    approved = 0
    while approved < 200:
        plan = {"year": YEAR + chance.randint(1, 10), "cells": stand(chance)}
        if call(forester, "POST", "/checks", plan)["verdict"] == "fits":
            call(forester, "POST", "/proposals", plan, 201)
            approved += 1


def on_hold(token):
    page = call(token, "GET", "/disturbances?status=on_hold&limit=1000")
    return [plan["id"] for plan in page["disturbances"]]


def main():
    start()
    council, ecologist, forester = hire_staff()
    set_up(council, ecologist)
    harvest_and_plan(ecologist, forester)

    # No suggestion can move this one, since its year has begun.
    begun = call(forester, "POST", "/proposals", {"year": YEAR, "cells": [[299, 0]]}, 201)["id"]
    fire = {"year": YEAR, "cells": block(range(240, 300), range(60))}
    call(forester, "POST", "/fires", fire, 201)
    assert len(on_hold(forester)) > 100

    suggestion = within_ten_seconds(council, "GET", "/replan")
    changes = suggestion["changes"]
    revised = within_ten_seconds(forester, "POST", "/revisions", {"changes": changes}, 201)
    assert on_hold(forester) == suggestion["still_on_hold"] == [begun]

    new_ids = [each["replaced_by"] for each in revised["changes"] if "replaced_by" in each]
    rows = call(forester, "GET", "/disturbances?status=approved&limit=1000")["disturbances"]
    assert len(new_ids) > 20 and [row["id"] for row in rows if "replaces" in row] == new_ids


main()
