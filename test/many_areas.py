#!/usr/bin/env python3
"""Runs the built server with 2,000 protected areas on the largest grid, and searches them."""
from served import block, call, hire, hire_staff, start, stop, within_ten_seconds

SIDE = 1000
STREAMS = 10_000
AREAS = 2000


# Each stream has a block of 10 by 10 cells, and a name that's as long as it can be.
def supply_map(ecologist):
    streams = [{"code": n, "name": f"Fork{n}".ljust(100, "-")} for n in range(STREAMS)]
    grid = [[row // 10 * 100 + column // 10 for column in range(SIDE)] for row in range(SIDE)]
    call(ecologist, "PUT", "/map", {"streams": streams, "grid": grid}, 204)


# Each area is the block of the stream with its number, and has the longest reason.
def protect_blocks(council):
    for n in range(AREAS):
        top, left = n // 100 * 10, n % 100 * 10
        reason = "Hero " * 1999 + ("Heron" if n == AREAS - 1 else "Eagle")
        area = {"cells": block(range(top, top + 10), range(left, left + 10)), "reason": reason}
        yield call(council, "POST", "/protected-areas", area, 201)["id"]


def found_by(person, text):
    page = within_ten_seconds(person, "GET", f"/protected-areas?q={text}")
    assert page["next"] is None
    return [area["id"] for area in page["protected_areas"]]


def main():
    server = start()
    council, ecologist, forester = hire_staff()
    [contractor] = hire("contractor")
    supply_map(ecologist)
    ids = list(protect_blocks(council))

    assert found_by(forester, "heron") == [ids[-1]]
    assert found_by(contractor, "heron") == []
    assert found_by(contractor, "fork199") == [ids[199]] + ids[1990:]

    # What staff search for may be a reason, so it mustn't reach the log.
    call(forester, "GET", "/protected-areas?q=heron&limit=0", status=400)
    stop(server)
    assert b"heron" not in (server.stdout.read() + open("log", "rb").read()).lower()


main()
