#!/usr/bin/env python3
"""Runs the built server on a fire that was saved before years had to be 1800 or later.

The zip file is a data folder that the build of commit 9b74345 wrote. It has README.md's map and
tables, River capped at 30%, and an account for each staff role, with served.py's password. Its one
record is a fire on three cells in the year 27.
"""
from served import call, log_in, start_on_saved


def main():
    start_on_saved("saved_with_early_fire.zip")
    ecologist = log_in("ecologist")
    [fire] = call(ecologist, "GET", "/disturbances")["disturbances"]
    assert (fire["year"], fire["status"]) == (27, "observed")
    assert call(ecologist, "GET", "/basins?year=27")["basins"][0]["open_cells"] == 3

    call(ecologist, "POST", f"/disturbances/{fire['id']}/withdraw", status=204)
    assert call(ecologist, "GET", "/basins?year=27")["basins"][0]["open_cells"] == 0


main()
