#!/usr/bin/env python3
"""Takes and restores backups as README.md says to, and restores some that were cut short."""
import os
import pathlib
import shutil
import subprocess

from served import YEAR, call, join, log_in, start

PLANS = [{"year": YEAR + ahead, "cells": [[1, 0], [1, 1], [1, 2]]} for ahead in range(3, 61, 3)]


def stop(server):
    server.terminate()
    assert server.wait(30) == 0, "the server didn't stop cleanly"


def kill(server):
    server.kill()
    server.wait()


def set_up():
    """Starts a new server, with README.md's map, tables and cap."""
    shutil.rmtree("data", ignore_errors=True)
    server = start()
    admin = log_in("admin")
    council, ecologist, _ = [join(admin, role) for role in ("council", "ecologist", "forester")]
    streams = [{"code": 1, "name": "River"}, {"code": 2, "name": "Creek", "flows_into": "River"}]
    call(ecologist, "PUT", "/map", {"streams": streams, "grid": [[2] * 5, [1] * 5]}, 204)
    tables = {"harvest": [100, 60, 20, 0], "road": [100], "fire": [100, 100, 50, 0]}
    call(ecologist, "PUT", "/regrowth", tables, 204)
    call(council, "PUT", "/caps/River", {"percent": 30}, 204)
    return server


def approve(plans):
    forester = log_in("forester")
    return [call(forester, "POST", "/proposals", plan, 201)["id"] for plan in plans]


def copy_folder():
    subprocess.run("rm -rf backup && cp -a data backup", shell=True, check=True)


def take_backup():
    copy_folder()
    assert os.path.exists("backup/state.end")


def restore():
    """Returns whether the backup passed README.md's check."""
    shutil.rmtree("data")
    shutil.copytree("backup", "data")
    return os.path.exists("data/state.end")


def plans_on_record():
    server = start()
    plans = call(log_in("forester"), "GET", "/disturbances?status=planned")["disturbances"]
    kill(server)
    return [plan["id"] for plan in plans]


def cut_journal(folder, plan):
    text = plan.encode()
    [journal] = [each for each in pathlib.Path(folder).iterdir() if text in each.read_bytes()]
    os.truncate(journal, journal.read_bytes().index(text))


def a_backup_restores_and_the_server_refuses_it_if_its_cut():
    server = set_up()
    ids = approve(PLANS)
    stop(server)
    take_backup()
    assert restore() and plans_on_record() == ids

    assert restore()
    cut_journal("data", ids[8])
    refused = subprocess.run([os.environ["PROGRAM"]], capture_output=True, timeout=30)
    assert refused.returncode == 4 and b"cut short" in refused.stderr, refused

    # The server can't tell without `state.end`.
    os.remove("data/state.end")
    assert plans_on_record() == ids[:8]


def a_cut_copy_of_a_killed_server_is_rejected(was_stopped):
    server = set_up()
    if was_stopped:
        stop(server)
        server = start()
    ids = approve(PLANS)
    kill(server)
    copy_folder()
    cut_journal("backup", ids[8])
    assert not restore(), f"it was restored with {len(plans_on_record())} plans"


def main():
    a_backup_restores_and_the_server_refuses_it_if_its_cut()
    a_cut_copy_of_a_killed_server_is_rejected(was_stopped=False)
    a_cut_copy_of_a_killed_server_is_rejected(was_stopped=True)


if __name__ == "__main__":
    main()
