"""What the scripts share: starting the built server, and calling it."""
import json
import os
import subprocess
import time
import urllib.error
import urllib.request
import uuid
from contextlib import contextmanager

URL = os.environ["URL"]
EMAIL, PASSWORD = "admin@example.com", "a-long-password"
client = urllib.request.build_opener(
    urllib.request.ProxyHandler({}), urllib.request.HTTPCookieProcessor()
)


class Refused(Exception):
    """The server turned a call down, and this has the message that it gave."""


def call(route, **arguments):
    headers = {"content-type": "application/json", "origin": URL, "idempotency-key": uuid.uuid4().hex}
    request = urllib.request.Request(f"{URL}/_calls/{route}", json.dumps(arguments).encode(), headers)
    try:
        with client.open(request, timeout=60) as reply:
            return json.loads(reply.read() or "null")
    except urllib.error.HTTPError as error:
        raise Refused(json.load(error)["message"]) from error


def outcome(action, *arguments):
    """Returns the action's result, or else the message that it was refused with."""
    try:
        return action(*arguments)
    except Refused as refusal:
        return str(refusal)


@contextmanager
def server():
    settings = {**os.environ, "ADMIN_EMAIL": EMAIL, "ADMIN_PASSWORD": PASSWORD}
    process = subprocess.Popen([os.environ["PROGRAM"]], env=settings)
    try:
        wait_until_ready()
        call("account/sign_in", email=EMAIL, password=PASSWORD)
        yield
    finally:
        process.kill()
        process.wait()


def wait_until_ready():
    for _ in range(600):
        try:
            return client.open(f"{URL}/healthz", timeout=60).close()
        except OSError:
            time.sleep(0.1)
    raise TimeoutError("the server didn't start")


def promise(project):
    draft = call("forecast/get", id=project)
    tasks = [row["task"] for row in draft["tasks"]]
    proposal = {"calendar": draft["calendar"], "launch": draft["launch"], "tasks": tasks}
    call("projects/promise", id=project, seen=proposal)
