"""What the scripts here share: starting the built server, and calling it."""
import atexit
import datetime
import http.client
import json
import os
import subprocess
import time

YEAR = datetime.datetime.now(datetime.timezone.utc).year
PASSWORD = "a long enough password"


def start(admin="admin"):
    settings = {**os.environ, "ADMIN_NAME": admin, "ADMIN_PASSWORD": PASSWORD}
    server = subprocess.Popen(
        [os.environ["PROGRAM"]], env=settings, stdout=subprocess.PIPE, stderr=open("log", "a")
    )
    atexit.register(server.kill)
    assert server.stdout.readline(), "the server didn't start"
    return server


def call(token, method, path, body=None, status=200, key=None):
    headers = {"content-type": "application/json"}
    if key:
        headers["idempotency-key"] = key
    if token:
        headers["authorization"] = f"Bearer {token}"
    sent = None if body is None else json.dumps(body).encode()
    connection = http.client.HTTPConnection("127.0.0.1", int(os.environ["PORT"]), timeout=60)
    began = time.monotonic()
    connection.request(method, path, sent, headers)
    reply = connection.getresponse()
    text = reply.read()
    took = time.monotonic() - began
    connection.close()
    if took > 0.1:
        print(f"{took:.2f} s  {method} {path}")
    assert reply.status == status, (method, path, reply.status, text[:300])
    return json.loads(text) if text else None


def log_in(name):
    return call(None, "POST", "/login", {"name": name, "password": PASSWORD})["token"]


def join(admin, role):
    code = call(admin, "POST", "/people", {"name": role, "role": role}, 201)["code"]
    call(None, "POST", "/join", {"code": code, "password": PASSWORD}, 204)
    return log_in(role)


def block(rows, columns):
    return [[row, column] for row in rows for column in columns]
