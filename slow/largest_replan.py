#!/usr/bin/env python3
"""Replans on test/largest.py's grid, where every projection is as long as it can be.

The gate doesn't run this. Run it in an empty folder, with PROGRAM and PORT set.
"""
import pathlib
import sys

sys.path.insert(0, str(pathlib.Path(__file__).resolve().parents[1] / "test"))
from largest import SIDE, STREAMS, set_up
from served import YEAR, block, call, hire_staff, start


def main():
    start()
    council, ecologist, forester = hire_staff()
    set_up(council, ecologist)
    call(forester, "POST", "/proposals", {"year": YEAR + 100, "cells": [[0, 0]]}, 201)
    stand = {"year": YEAR + 1, "cells": [[999, 999]]}
    plan = call(forester, "POST", "/proposals", stand, 201)["id"]
    everything = block(range(SIDE), range(SIDE))
    call(forester, "POST", "/fires", {"year": YEAR, "cells": everything}, 201)
    assert len(call(forester, "GET", f"/disturbances/{plan}")["basins"]) == STREAMS // 50

    # The fire is down to 30% after 35 years, and one year later there's room.
    changes = call(forester, "GET", "/replan")["changes"]
    assert changes == [{"id": plan, "year": YEAR + 36}]
    clearcut = {"changes": [{"id": plan, "cells": everything}]}
    assert call(forester, "POST", "/revisions", clearcut, 409)["first_year"] is None
    call(forester, "POST", "/revisions", {"changes": changes}, 201)


main()
