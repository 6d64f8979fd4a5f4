#!/usr/bin/env python3
"""Runs the built server on data that was saved before tables in fractions were refused.

The zip file is a data folder that the build of commit 21b5a27 wrote. It has README.md's map, River
capped at 20%, the tables below, and an account for each staff role, with served.py's password.
"""
from served import YEAR, block, call, log_in, start_on_saved

FRACTIONS = {"harvest": [1, 0.6, 0], "road": [100], "fire": [100, 0]}


def room_after_clearcut(token):
    clearcut = {"year": YEAR + 1, "cells": block(range(2), range(5))}
    return call(token, "POST", "/checks", clearcut)["basins"][0]["room_cells"]


def main():
    start_on_saved("saved_in_fractions.zip")
    ecologist = log_in("ecologist")
    assert call(ecologist, "GET", "/regrowth") == FRACTIONS
    assert room_after_clearcut(ecologist) == 1.9
    call(ecologist, "POST", "/fires", {"year": YEAR - 5, "cells": [[0, 0]]}, 201)

    refusal = call(ecologist, "PUT", "/regrowth", FRACTIONS, 400)
    assert refusal["message"].startswith("the harvest table "), refusal
    call(ecologist, "PUT", "/regrowth", {**FRACTIONS, "harvest": [100, 60, 0]}, 204)
    assert room_after_clearcut(ecologist) == -8


main()
