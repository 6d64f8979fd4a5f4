#!/usr/bin/env python3
"""Takes and restores backups by README.md's own commands, whole and cut short."""
import itertools
import os
import pathlib
import re
import shutil
import subprocess
import time

from served import YEAR, call, hire_staff, kill, log_in, start, stop

README = (pathlib.Path(__file__).parent.parent / "README.md").read_text()
TAKE, RESTORE = re.findall("```sh(.*?)```", README.split("### Backups")[1].split("\n## ")[0], re.S)
PLANS = [{"year": YEAR + ahead, "cells": [[1, 0], [1, 1], [1, 2]]} for ahead in range(3, 61, 3)]


def set_up():
    """Starts a new server, with README.md's map, tables and cap."""
    shutil.rmtree("data", ignore_errors=True)
    server = start()
    council, ecologist, _ = hire_staff()
    streams = [{"code": 1, "name": "River"}, {"code": 2, "name": "Creek", "flows_into": "River"}]
    call(ecologist, "PUT", "/map", {"streams": streams, "grid": [[2] * 5, [1] * 5]}, 204)
    tables = {"harvest": [100, 60, 20, 0], "road": [100], "fire": [100, 100, 50, 0]}
    call(ecologist, "PUT", "/regrowth", tables, 204)
    call(council, "PUT", "/caps/River", {"percent": 30}, 204)
    return server


def approve(plans):
    forester = log_in("forester")
    return [call(forester, "POST", "/proposals", plan, 201)["id"] for plan in plans]


def succeeds(commands):
    return subprocess.run(commands, shell=True, capture_output=True).returncode == 0


def copy_folder():
    assert succeeds("rm -rf backup; cp -a data backup")


def take_backup():
    assert succeeds("rm -rf backup*") and succeeds(TAKE)


def restore():
    """Returns whether the backup passed README.md's check."""
    shutil.rmtree("data", ignore_errors=True)
    passed = succeeds(RESTORE)
    assert passed == os.path.exists("data"), "a copy that was rejected could still be started"
    return passed


def plans_on_record():
    server = start()
    plans = call(log_in("forester"), "GET", "/disturbances?status=planned")["disturbances"]
    kill(server)
    return [plan["id"] for plan in plans]


def server_refuses():
    server = subprocess.Popen(
        [os.environ["PROGRAM"]], stdout=subprocess.PIPE, stderr=subprocess.DEVNULL
    )
    if server.stdout.readline():
        kill(server)
    return server.wait(30) == 4


def cut_journal(folder, plan):
    text = plan.encode()
    [journal] = [each for each in pathlib.Path(folder).iterdir() if text in each.read_bytes()]
    os.truncate(journal, journal.read_bytes().index(text))


def a_backup_restores_unless_its_cut():
    server = set_up()
    ids = approve(PLANS)
    stop(server)
    take_backup()
    assert restore() and plans_on_record() == ids

    assert restore()
    cut_journal("data", ids[8])
    refused = subprocess.run([os.environ["PROGRAM"]], capture_output=True, timeout=30)
    assert refused.returncode == 4 and b"cut short" in refused.stderr, refused

    # The server can't tell without `state.end`.
    os.remove("data/state.end")
    assert plans_on_record() == ids[:8]

    cut_journal("backup", ids[8])
    assert not restore()
    settings = {**os.environ, "DATA_THERE": "1"}
    refused = subprocess.run([os.environ["PROGRAM"]], env=settings, capture_output=True, timeout=30)
    assert refused.returncode == 2 and b"DATA_THERE" in refused.stderr, refused


def a_cut_copy_of_a_killed_server_is_rejected(was_stopped, idle_seconds=0):
    server = set_up()
    if was_stopped:
        stop(server)
        server = start()
    time.sleep(idle_seconds)
    ids = approve(PLANS)
    kill(server)
    copy_folder()
    cut_journal("backup", ids[8])
    assert not restore(), f"it was restored with {len(plans_on_record())} plans"


def each_cut(ids):
    """Cuts each of the backup's files short in turn, in several places, and then leaves it out."""
    for file in sorted(pathlib.Path().glob("backup*/*")) + sorted(pathlib.Path().glob("backup.*")):
        whole = file.read_bytes()
        in_plans = [whole.index(id.encode()) for id in ids if id.encode() in whole]
        for size in sorted({0, len(whole) // 2, len(whole) - 1, *in_plans}):
            if 0 <= size < len(whole):
                file.write_bytes(whole[:size])
                yield f"{file} cut to {size} bytes"
        file.unlink()
        yield f"no {file}"
        file.write_bytes(whole)


def no_cut_copy_is_ever_restored(endings):
    """The server approves plans in each run, and has a backup taken whenever it stops cleanly."""
    server, ids = set_up(), []
    assert succeeds("rm -rf backup*")
    for run, end in enumerate(endings):
        server = start() if run else server
        ids += approve(PLANS[3 * run : 3 * run + 3])
        end(server)

        # After a kill, someone replaces the last backup with a plain copy.
        take_backup() if end is stop else copy_folder()

    history = [end.__name__ for end in endings]
    used = [cut for cut in each_cut(ids) if restore() and not server_refuses()]
    assert not used, f"after {history}, the server started on a backup with: {used}"
    if endings[-1] is stop:
        assert restore() and plans_on_record() == ids


def main():
    for runs in (1, 2, 3):
        for endings in itertools.product([stop, kill], repeat=runs):
            no_cut_copy_is_ever_restored(endings)

    a_backup_restores_unless_its_cut()
    a_cut_copy_of_a_killed_server_is_rejected(was_stopped=False)
    a_cut_copy_of_a_killed_server_is_rejected(was_stopped=True)


if __name__ == "__main__":
    main()
