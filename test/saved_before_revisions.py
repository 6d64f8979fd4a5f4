#!/usr/bin/env python3
"""Runs the built server on plans that were saved before they could be revised.

The zip file is a data folder that the build of commit 699a755 wrote. It has README.md's map and
tables, River capped at 10%, and an account for each staff role, with served.py's password. Its
records are three plans of a cell each for 2100, of which the first is withdrawn, and a fire in 2020.
"""
from served import call, kill_and_restart, log_in, start_on_saved


def records(token):
    return call(token, "GET", "/disturbances")["disturbances"]


def main():
    server = start_on_saved("saved_before_revisions.zip")
    forester = log_in("forester")
    saved = records(forester)
    assert [row["status"] for row in saved] == ["withdrawn", "on_hold", "on_hold", "observed"]
    assert not any("replaces" in row or "replaced_by" in row for row in saved)

    changes = call(forester, "GET", "/replan")["changes"]
    assert changes == [{"id": saved[2]["id"], "year": 2103}]
    [changed] = call(forester, "POST", "/revisions", {"changes": changes}, 201)["changes"]

    kill_and_restart(server)
    rows = {row["id"]: row for row in records(forester)}
    old, new = rows[changed["id"]], rows[changed["replaced_by"]]
    assert (old["status"], old["replaced_by"]) == ("withdrawn", new["id"])
    assert (new["status"], new["replaces"]) == ("approved", old["id"])


main()
