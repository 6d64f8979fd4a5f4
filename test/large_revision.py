#!/usr/bin/env python3
"""Has the built server accept a suggestion that writes more than the store's usual 64 MiB."""
from served import YEAR, block, call, hire_staff, kill_and_restart, start

SIDE = 1000
PLANS = 8


def main():
    server = start()
    council, ecologist, forester = hire_staff()
    streams = [{"code": 1, "name": "River"}]
    call(ecologist, "PUT", "/map", {"streams": streams, "grid": [[1] * SIDE] * SIDE}, 204)
    call(ecologist, "PUT", "/regrowth", {"harvest": [50, 0], "road": [100], "fire": [100]}, 204)
    thinning = {"year": YEAR + 1, "cells": block(range(SIDE), range(SIDE))}
    for _ in range(PLANS):
        call(forester, "POST", "/proposals", thinning, 201)

    # Now only one of them fits in a year.
    call(council, "PUT", "/caps/River", {"percent": 50}, 204)
    changes = call(forester, "GET", "/replan")["changes"]
    call(forester, "POST", "/revisions", {"changes": changes}, 201)

    kill_and_restart(server)
    plans = call(forester, "GET", "/disturbances?status=approved")["disturbances"]
    assert [plan["year"] - YEAR for plan in plans] == list(range(1, PLANS + 1))


main()
