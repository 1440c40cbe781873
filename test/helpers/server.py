"""Starts the built server, and calls it as its admin."""
import contextlib
import json
import os
import subprocess
import time
import urllib.request
import uuid

URL = os.environ["URL"]
ADMIN = {"email": "admin@example.com", "password": "a-long-password"}

browser = urllib.request.build_opener(urllib.request.HTTPCookieProcessor())


def call(export, **arguments):
    headers = {"Content-Type": "application/json", "Idempotency-Key": str(uuid.uuid4())}
    request = urllib.request.Request(f"{URL}/_calls/{export}", json.dumps(arguments).encode(), headers)
    with browser.open(request, timeout=60) as reply:
        return json.loads(reply.read() or "null")


def wait_for_server():
    for _ in range(300):
        try:
            return browser.open(f"{URL}/healthz").close()
        except OSError:
            time.sleep(0.1)
    raise SystemExit("the server didn't start")


@contextlib.contextmanager
def running_server(**settings):
    """Starts the server in this folder, and signs the admin in."""
    settings |= {"ADMIN_EMAIL": ADMIN["email"], "ADMIN_PASSWORD": ADMIN["password"]}
    with open("server.log", "a") as log:
        server = subprocess.Popen([os.environ["PROGRAM"]], env=os.environ | settings, stdout=log, stderr=log)
        try:
            wait_for_server()
            call("account/sign_in", **ADMIN)
            yield server
        finally:
            server.terminate()
            server.wait()
