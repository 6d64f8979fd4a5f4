#!/usr/bin/env python3
"""Repeats a proposal whose reply is too large to be kept, and finds its id as README.md says to."""
import json
import urllib.parse

from served import YEAR, call, hire_staff, start

# The reply lists every capped stream below the cell, and each name here takes nearly 400 bytes.
NAMES = [f"{n:04}" + "\N{EVERGREEN TREE}" * 96 for n in range(2500)]


def main():
    start()
    council, ecologist, forester = hire_staff()
    streams = [
        {"code": n, "name": name, "flows_into": NAMES[n - 1] if n else None}
        for n, name in enumerate(NAMES)
    ]
    call(ecologist, "PUT", "/map", {"streams": streams, "grid": [[len(NAMES) - 1]]}, 204)
    for name in NAMES:
        call(council, "PUT", f"/caps/{urllib.parse.quote(name)}", {"percent": 100}, 204)

    plan = {"year": YEAR + 1, "cells": [[0, 0]]}
    first = call(forester, "POST", "/proposals", plan, 201, key="one")
    assert len(json.dumps(first, ensure_ascii=False, separators=",:").encode()) > 1 << 20
    assert call(forester, "POST", "/proposals", plan, 409, key="one")["error"] == "already_done"

    [row] = call(forester, "GET", "/disturbances?status=planned")["disturbances"]
    assert row["id"] == first["id"] and row["recorded"]["by"] == "forester"
    saved = call(forester, "GET", f"/disturbances/{row['id']}")
    assert saved["cells"] == plan["cells"] and saved["status"] == "approved"


main()
