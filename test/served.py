"""What the scripts here and in slow/ share: running the built server, and calling it."""
import atexit
import datetime
import http.client
import json
import os
import pathlib
import subprocess
import time
import zipfile

YEAR = datetime.datetime.now(datetime.timezone.utc).year
PASSWORD = "a long enough password"


def start(admin="admin"):
    """Starts the server, which is killed when the script ends if it's still running."""
    settings = {**os.environ, "ADMIN_NAME": admin, "ADMIN_PASSWORD": PASSWORD}
    server = subprocess.Popen(
        [os.environ["PROGRAM"]], env=settings, stdout=subprocess.PIPE, stderr=open("log", "a")
    )
    atexit.register(server.kill)
    assert server.stdout.readline(), "the server didn't start"
    return server


def start_on_saved(zip_name, admin="admin"):
    """Starts the server on a data folder that an earlier build wrote, from a zip file in test/."""
    zipfile.ZipFile(pathlib.Path(__file__).with_name(zip_name)).extractall("data")
    return start(admin)


def stop(server):
    server.terminate()
    assert server.wait(30) == 0, "the server didn't stop cleanly"


def kill(server):
    server.kill()
    server.wait()


def kill_and_restart(server, admin="admin"):
    kill(server)
    return start(admin)


def call(token, method, path, body=None, status=200, key=None):
    headers = {"content-type": "application/json"}
    if key:
        headers["idempotency-key"] = key
    if token:
        headers["authorization"] = f"Bearer {token}"
    sent = None if body is None else json.dumps(body).encode()
    connection = http.client.HTTPConnection("127.0.0.1", int(os.environ["PORT"]), timeout=60)
    began = time.monotonic()
    connection.request(method, path, sent, headers)
    reply = connection.getresponse()
    text = reply.read()
    took = time.monotonic() - began
    connection.close()
    if took > 0.1:
        print(f"{took:.2f} s  {method} {path}")
    assert reply.status == status, (method, path, reply.status, text[:300])
    return json.loads(text) if text else None


def within_ten_seconds(*request):
    began = time.monotonic()
    reply = call(*request)
    assert time.monotonic() - began < 10, request[1:3]
    return reply


def log_in(name):
    return call(None, "POST", "/login", {"name": name, "password": PASSWORD})["token"]


def join(admin, role):
    code = call(admin, "POST", "/people", {"name": role, "role": role}, 201)["code"]
    call(None, "POST", "/join", {"code": code, "password": PASSWORD}, 204)
    return log_in(role)


def hire(*roles):
    """Makes an account that's named for each role, and returns their tokens."""
    admin = log_in("admin")
    return [join(admin, role) for role in roles]


def hire_staff():
    return hire("council", "ecologist", "forester")


def block(rows, columns):
    return [[row, column] for row in rows for column in columns]
