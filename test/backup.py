#!/usr/bin/env python3
"""Takes and restores a backup as README.md says to, and restores one that was cut short."""
import os
import pathlib
import shutil
import subprocess

from served import YEAR, call, join, log_in, start

PLANS = 20


def stop(server):
    server.terminate()
    assert server.wait(30) == 0, "the server didn't stop cleanly"


def take_backup():
    server = start()
    try:
        admin = log_in("admin")
        ecologist, forester = join(admin, "ecologist"), join(admin, "forester")
        streams = [{"code": 1, "name": "River"}]
        call(ecologist, "PUT", "/map", {"streams": streams, "grid": [[1]]}, 204)
        plans = [{"year": YEAR + 1 + n, "cells": [[0, 0]]} for n in range(PLANS)]
        ids = [call(forester, "POST", "/proposals", plan, 201)["id"] for plan in plans]
        stop(server)
    finally:
        server.kill()

    shutil.copytree("data", "backup")
    assert os.path.exists("backup/state.end")
    return ids


def restore():
    shutil.rmtree("data")
    shutil.copytree("backup", "data")


def plans_on_record():
    server = start()
    try:
        plans = call(log_in("forester"), "GET", "/disturbances?status=planned")["disturbances"]
        return [plan["id"] for plan in plans]
    finally:
        server.kill()
        server.wait()


def cut_journal_at(text):
    [journal] = [each for each in pathlib.Path("data").iterdir() if text in each.read_bytes()]
    os.truncate(journal, journal.read_bytes().index(text))


def main():
    ids = take_backup()
    restore()
    assert plans_on_record() == ids

    restore()
    cut_journal_at(ids[-5].encode())
    refused = subprocess.run([os.environ["PROGRAM"]], capture_output=True, timeout=30)
    assert refused.returncode == 4 and b"cut short" in refused.stderr, refused

    # This is what a copy of a running server's folder would be like.
    os.remove("data/state.end")
    assert plans_on_record() == ids[:-5]


main()
