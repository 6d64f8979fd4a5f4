#!/usr/bin/env python3
"""Fills the server's memory with records, and then finds and withdraws the largest plans.

The gate doesn't run this. Run it in an empty folder, with PROGRAM and PORT set.
"""
import os
import pathlib
import sys

sys.path.insert(0, str(pathlib.Path(__file__).resolve().parents[1] / "test"))
from served import YEAR, block, call, hire, log_in, start

SIDE = 1000
PLANS = 36


def plan_clearcuts(ecologist, forester):
    streams = [{"code": 1, "name": "River"}]
    call(ecologist, "PUT", "/map", {"streams": streams, "grid": [[1] * SIDE] * SIDE}, 204)
    call(ecologist, "PUT", "/regrowth", {"harvest": [100, 0], "road": [100], "fire": [100, 0]}, 204)
    cells = block(range(SIDE), range(SIDE))
    for n in range(PLANS):
        yield call(forester, "POST", "/proposals", {"year": YEAR + 1 + n, "cells": cells}, 201)


def fill_with_fires(forester):
    fire = {"year": YEAR - 100, "cells": block(range(SIDE), range(SIDE))}
    for _ in range(120):
        call(forester, "POST", "/fires", fire, 201)

    # The last fires are small, since a large request gets 503 a little before the store is full.
    fire["cells"] = block(range(5), range(SIDE))
    for _ in range(50_000):
        try:
            call(forester, "POST", "/fires", fire, 201)
        except AssertionError as refusal:
            (_method, _path, status, _text) = refusal.args[0]
            assert status == 507, refusal
            return
    raise AssertionError("the store never filled")


def main():
    os.environ["STET_MEMORY"] = "4G"
    start()
    ecologist, forester = hire("ecologist", "forester")
    ids = [approval["id"] for approval in plan_clearcuts(ecologist, forester)]
    fill_with_fires(forester)

    forester = log_in("forester")
    plans = call(forester, "GET", "/disturbances?status=planned")["disturbances"]
    assert [plan["id"] for plan in plans] == ids
    for plan in plans:
        call(forester, "POST", f"/disturbances/{plan['id']}/withdraw", status=204)
    assert call(forester, "GET", "/disturbances?status=planned")["disturbances"] == []


main()
