#!/usr/bin/env python3
"""Runs the built server on admins who were added before a later one could remove them.

The zip file is a data folder that the build of commit 9b74345 wrote. It has the admins `admin` and
`deputy`, who were added in that order, and an account for each staff role, with served.py's
password.
"""
from served import PASSWORD, call, kill_and_restart, log_in, start_on_saved


def admins(token):
    people = call(token, "GET", "/people")["people"]
    return {each["name"]: f"/people/{each['id']}" for each in people if each["role"] == "admin"}


def main():
    server = start_on_saved("saved_admins.zip", "ada")
    first, deputy, ada = log_in("admin"), log_in("deputy"), log_in("ada")
    paths = admins(ada)
    assert list(paths) == ["admin", "deputy", "ada"]
    for token in first, deputy:
        for path in paths.values():
            call(token, "DELETE", path, status=403)
            call(token, "PUT", f"{path}/role", {"role": "contractor"}, 403)

    call(ada, "DELETE", paths["admin"], status=204)
    call(ada, "PUT", f"{paths['deputy']}/role", {"role": "contractor"}, 204)

    kill_and_restart(server, "admin")
    assert list(admins(ada)) == ["ada"]
    call(first, "GET", "/map", status=401)
    call(None, "POST", "/login", {"name": "admin", "password": PASSWORD}, 401)
    call(deputy, "GET", "/people", status=403)


main()
