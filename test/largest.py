#!/usr/bin/env python3
"""Gives the built server the largest plan that it allows, revises many tasks at once, kills it,
and checks that the ledger still adds up."""
import json
import os
import subprocess
import time
import urllib.error
import urllib.request
import uuid
from concurrent.futures import ThreadPoolExecutor
from contextlib import contextmanager
from datetime import date

URL = os.environ["URL"]
EMAIL, PASSWORD = "admin@example.com", "a-long-password"
TASKS, DAYS = 300, 999
client = urllib.request.build_opener(
    urllib.request.ProxyHandler({}), urllib.request.HTTPCookieProcessor()
)


def call(route, **arguments):
    headers = {"content-type": "application/json", "origin": URL, "idempotency-key": uuid.uuid4().hex}
    request = urllib.request.Request(f"{URL}/_calls/{route}", json.dumps(arguments).encode(), headers)
    with client.open(request, timeout=60) as reply:
        return json.loads(reply.read() or "null")


@contextmanager
def server():
    settings = {**os.environ, "ADMIN_EMAIL": EMAIL, "ADMIN_PASSWORD": PASSWORD}
    process = subprocess.Popen([os.environ["PROGRAM"]], env=settings)
    try:
        wait_until_ready()
        call("account/sign_in", email=EMAIL, password=PASSWORD)
        yield
    finally:
        process.kill()
        process.wait()


def wait_until_ready():
    for _ in range(600):
        try:
            return client.open(f"{URL}/healthz", timeout=60).close()
        except OSError:
            time.sleep(0.1)
    raise TimeoutError("the server didn't start")


def add_task(project, prerequisites):
    title = f"Task {len(prerequisites)} ".ljust(100, "x")
    details = {"title": title, "owner": 0, "days": DAYS, "prerequisites": prerequisites}
    return call("planning/add", id=project, details=details)


def shorten(project, task):
    seen = {"task_id": task, "days": DAYS}
    return call("revisions/revise", id=project, seen=seen, days=DAYS - 2, reason="x" * 500)


with server():
    calendar = {"start": "2100-12-31", "workweek": "every_day"}
    project = call("projects/create", settings={"name": "Cathedral", "calendar": calendar})

    # Each task waits for all those before it, which is the most work that a schedule can take.
    tasks = []
    for _ in range(TASKS):
        tasks.append(add_task(project, tasks))
    try:
        add_task(project, tasks)
        raise AssertionError("one task too many was accepted")
    except urllib.error.HTTPError as refusal:
        assert json.load(refusal)["message"] == "A plan can have up to 300 tasks."

    draft = call("forecast/get", id=project)
    planned = [row["task"] for row in draft["tasks"]]
    proposal = {"calendar": calendar, "launch": draft["launch"], "tasks": planned}
    call("projects/promise", id=project, seen=proposal)
    with ThreadPoolExecutor(4) as pool:
        assert list(pool.map(lambda task: shorten(project, task), tasks[:40])) == [-2] * 40

with server():
    forecast, lines = call("overview/get", id=project)["forecast"], call("ledger/lines", id=project)
    distance = date.fromisoformat(forecast["launch"]) - date.fromisoformat(forecast["promised"])
    assert sum(line["moved"] for line in lines) == distance.days == -80
    assert len(forecast["chain"]) == TASKS

    # Half of the plan has to be routed around this one.
    middle = forecast["tasks"][TASKS // 2]["task"]
    call("planning/drop", id=project, seen=middle, reason="Cut")
    assert call("ledger/lines", id=project)[-1]["days_late"] == -80 - DAYS
