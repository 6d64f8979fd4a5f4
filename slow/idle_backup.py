#!/usr/bin/env python3
"""Restores a cut copy of a server that had been idle for over a minute since a clean stop.

The gate doesn't run this. Run it in an empty folder, with PROGRAM and PORT set.
"""
import pathlib
import sys

sys.path.insert(0, str(pathlib.Path(__file__).resolve().parents[1] / "test"))
from backup import a_cut_copy_of_a_killed_server_is_rejected

for was_stopped in True, False:
    a_cut_copy_of_a_killed_server_is_rejected(was_stopped, idle_seconds=70)
